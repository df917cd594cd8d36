# Reviews

## 2027-01-09, of ee4bca5
**No bug found in the program.** README.md wrongly said that any bad object number is a failure. The
number 4294967295, in an Object or a pair, panics in the caller's own line, since its type rules it out.
README.md now says so.

### What was tried
- 100 random films against a separate ray caster, at 742,447 pixels. They had meshes that bend, mirror
  and grow, zooms, shuffled lists, up to two calls to `renumber` between frames, and sides from 1 to
  32,768. Surfaces, depths, motions and `:too_coarse` were right. No reused color was too old, too far
  off, from another object or on uncovered ground. Weights were only off on triangles that were over a
  million pixels across, as README.md allows.
- A rug exactly in a floor's plane, empty meshes and scenes, cameras that aren't finite, a frame that
  fails after a renumbering, a frame that's kept, and three frames at 32768x32768.
- Times for a million thin triangles, 300 surfaces that tie, 3,000 hidden ones, and renumbering up to a
  million objects, in one call or one each, with numbers in several patterns.
- The demo, and bench/walk.stet, which has the digest and the time that it had before `renumber`.

### For the owner to decide
These are gaps that README.md or NOTES.md names. The frame and camera are those of TICKET.md's cases.
1. **Should a pair be refused if its new number is still in use?** This is NOTES.md's open question.
   Accepting it hides an easy mistake. Draw two squares that are 6 wide, at z = 8 and x = -4 and 4, as 1
   and 2. Call `renumber` with (1, 2) and then with (2, 3), and draw them as 2 and 3. The left one has no
   history, and 72 pixels of the right one are `:reused` with the left one's color. The first call
   could have been refused, but then a caller couldn't hand on the number of an object that has gone.
2. **An unrelated mesh under an old number takes the old one's colors,** if it has as many vertices, as
   any two quads or boxes do. Replacing the panel by another square, in another place and color, left
   51 wrong pixels for a frame. An editor that reloads a scene and leaves out a pair could meet this.
3. **A shading function that colors by object number is a frame late after `renumber`.** In case 1, 128
   of the panel's 256 pixels keep the old number's color. A color tolerance of 0 mended them all.
4. **A close cover within one object leaves its color behind,** though SPEC.md says that uncovered ground
   is always shaded. A decal that's 0.01 in front of the wall, and slides by 8, left 32 wrong pixels. At
   0.02 it left none.
5. **A steady pan of exactly one pixel a frame saves half as much.** Every other frame is almost all
   `:too_old` (992 of 1,024). The picture is right.

### Slow, but not bugs
- Hidden objects cost more at some widths. 3,000 walls, one behind another, take 159 ms at 1920x1080,
  688 ms at 1921x1080 and 373 ms at 1366x768.
- With a million objects and none in view, a call that lists them all takes about half as long as a
  frame. But in a run of eight or nine such calls with no frame between, the slowest took one to three
  times as long as a frame.

## 2027-01-09, of b5914a5
The code is that of the review above, so this one looked where that didn't. **It found two small bugs.**

### Bugs
1. **A floor's seam shows through a rug that's in its plane, and comes first in the list.**
   - Input: a frame of 640x360, `Camera(vec3(0, 2, 19.1), vec3(0, 2, 0))`, and these three objects, in
     this order. Each is a quad at y = 0, with the triangles `[[0, 1, 2], [0, 2, 3]]` and the corners
     (-side, near), (side, near), (side, far) and (-side, far) in x and z.

     | Object | side | near | far |
     |-|-|-|-|
     | 1, the rug | 2 | 2 | -2 |
     | 2, the near floor | 10 | 10 | 0 |
     | 3, the far floor | 10 | 0 | -10 |
   - Right answer: object 1 at all 560 pixels that the rug covers. NOTES.md says that of two surfaces
     that are equally near, the one that comes first in the list is shown, and gives no exception.
   - What it did: 69 of them, in row 214 from x = 285 on, show object 2 and have its color. That's a line
     across the rug, and it stays in later frames while the camera rests.
   - It also happens where the floor is one mesh, and on walls. At 1920x1080, a walk over a floor of
     64x64 tiles had it in 6 of 200 frames, at up to 1,682 pixels. A walk past a poster on a tiled wall
     had it in 4 of 200. It wasn't seen on a floor of one quad, or with the rug or poster 0.0001 in front.
2. **The demo panics when it saves pictures of the largest size that it accepts.**
   - Input: `tmp/demo --width 32768 --height 32768 --frames 1 --out big`. It takes about 17 GB.
   - Right answer: the pictures, or a plain refusal. `--help` allows 1 to 32768 for each side.
   - What it did: it drew both frames, and then stopped with `Convert at demo/bmp.stet:11` and exit code
     101. It saved nothing, and printed no results. Few users will ask for this size.

### What was tried
- 2,500 views from inside closed meshes, at 4.8 billion pixels, in sizes up to 4K and 16384x40. They had
  mirrored and stretched placements, and fields of view from 0.0001 to 2.8. There was no crack, weights
  and rays agreed with the meshes, and a still second frame reused every unscheduled pixel. On triangles
  that were about a million times as long as wide, 53 pixels had normals that were 18 to 20 degrees off.
- 561 sessions of 60 frames, with renumberings, refused lists, frames that failed partway, copies of the
  renderer, edits to copies of a frame, and color tolerances that came and went. Each matched a twin that
  only had the tolerances, and a separate statement of the color check. No kept frame changed.
- A shading function that draws a frame of its own, and the package as another program imports it.
- Times for fans, tubes, planks, grass, a ball of 8 million triangles and a city of 250,000 objects, and
  for making meshes in awkward orders. None took over 3 s, even at 16384x8192. Memory was 28 MB after
  1,500 frames with a renumbering before each, and 30 MB after 15,000.
- The demo's options and odd `--out` paths. Its pictures are the same on one, three and four cores, and
  under valgrind, which has no AVX-512.

### For the owner to decide
The five gaps above still stand, and this is one more.

6. **A change that lasts one frame can be lost, even with the color check.** README.md says that one
   which no neighbor shares is "a frame late". On a still wall at 64x32 with a tolerance of 0, light the
   32 pixels where x = y for one frame. If it's the fourth frame, they never show. If it's the third, they
   show for two frames. A spark or a thin tracer that the shading function draws could meet this.
