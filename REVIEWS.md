# Reviews

## 2027-01-09, of ee4bca5
**No bug found in the program.** README.md wrongly said that any bad object number is a failure. The
number 4294967295, in an Object or a pair, panics in the caller's own line, since its type rules it out.
README.md now says so.

### What was tried
- 100 random films against a separate ray caster, at 742,447 pixels. They had meshes that bend, mirror
  and grow, zooms, shuffled lists, up to two calls to `renumber` between frames, and sides from 1 to
  32,768. Surfaces, depths, motions and `:too_coarse` were right. No reused color was too old, too far
  off, from another object or on uncovered ground. Weights were only off on triangles that were over a
  million pixels across, as README.md allows.
- A rug exactly in a floor's plane, empty meshes and scenes, cameras that aren't finite, a frame that
  fails after a renumbering, a frame that's kept, and three frames at 32768x32768.
- Times for a million thin triangles, 300 surfaces that tie, 3,000 hidden ones, and renumbering up to a
  million objects, in one call or one each, with numbers in several patterns.
- The demo, and bench/walk.stet, which has the digest and the time that it had before `renumber`.

### For the owner to decide
These are gaps that README.md or NOTES.md names. The frame and camera are those of TICKET.md's cases.
1. **Should a pair be refused if its new number is still in use?** This is NOTES.md's open question.
   Accepting it hides an easy mistake. Draw two squares that are 6 wide, at z = 8 and x = -4 and 4, as 1
   and 2. Call `renumber` with (1, 2) and then with (2, 3), and draw them as 2 and 3. The left one has no
   history, and 72 pixels of the right one are `:reused` with the left one's color. The first call
   could have been refused, but then a caller couldn't hand on the number of an object that has gone.
2. **An unrelated mesh under an old number takes the old one's colors,** if it has as many vertices, as
   any two quads or boxes do. Replacing the panel by another square, in another place and color, left
   51 wrong pixels for a frame. An editor that reloads a scene and leaves out a pair could meet this.
3. **A shading function that colors by object number is a frame late after `renumber`.** In case 1, 128
   of the panel's 256 pixels keep the old number's color. A color tolerance of 0 mended them all.
4. **A close cover within one object leaves its color behind,** though SPEC.md says that uncovered ground
   is always shaded. A decal that's 0.01 in front of the wall, and slides by 8, left 32 wrong pixels. At
   0.02 it left none.
5. **A steady pan of exactly one pixel a frame saves half as much.** Every other frame is almost all
   `:too_old` (992 of 1,024). The picture is right.

### Slow, but not bugs
- Hidden objects cost more at some widths. 3,000 walls, one behind another, take 159 ms at 1920x1080,
  688 ms at 1921x1080 and 373 ms at 1366x768.
- With a million objects and none in view, a call that lists them all takes about half as long as a
  frame. But in a run of eight or nine such calls with no frame between, the slowest took one to three
  times as long as a frame.
