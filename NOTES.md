# Notes

## Open questions
- What if a pair's new number still belongs to an object that history has, and that no pair gives
  another number? The ticket says that a renumbered object keeps its history, and that an unlisted one
  does too, but they can't both have the number, and it doesn't refuse such a list. For now the
  renumbered one wins, since that rule must hold, and the other's history is dropped. That suits a
  caller that has taken the other out of the scene. Should the list be refused instead?

## Rules that must always hold
1. No reused color is more than one frame old: the shading function returned it in the last frame.
2. A color is never reused from another object or another depth, so newly uncovered ground is always
   shaded. By default, depths have to agree to 0.1%. A renumbered object is still the same object, and
   the one that had its new number is another.
3. A still, unchanged scene exactly matches full shading by its second frame, whatever came before,
   and at any color tolerance.
4. Half of the pixels are shaded in each frame, in a checkerboard that alternates, and the others
   only where history is unusable. A reused color comes from where its motion leads.
5. The map tells the truth: the shading function is called for just the pixels that aren't marked as
   reused, once each in a frame that succeeds, and they hold what it returned.
6. Each pixel shows the nearest surface, with no cracks between triangles that share an edge.
7. A frame that fails leaves the history as it was.
8. No valid scene makes the renderer panic.
9. However thin a triangle is, a pixel's weights give a point of it that's within one pixel on the
   screen. The pixel's depth is one that the triangle has within that distance, but for rounding. On
   a triangle that's millions of pixels across, the weights need only be right but for their own
   rounding.
10. No color is reused where its surface, or the background, has grown over twice as large on the
    screen. That's where a step of one pixel, in any one direction, spans less than half a pixel of
    the last frame. Within 5% of that limit, either answer will do. Shrinking is never a reason.
11. A still scene reuses every pixel that isn't scheduled, and an ordinary walk nearly all of them.
    With a color tolerance, a scene that has just come to rest or changed does so from its third frame.
12. With a color tolerance, no reused color differs from a neighbor's, unless its pixel hasn't moved
    and that neighbor hasn't changed. Just the pixels that would break this are `:other_color`. Colors
    differ if any of their four bytes do, by more than the tolerance. A pixel's neighbors are the four
    beside, above and below it, as far as they're in the frame, whatever they show.
13. Colors are never blended or clamped. With no color tolerance, they're never compared either.
14. An object that's been renumbered is reused wherever it would have been under its old number.
15. A frame that's already been returned never changes.

## Other rules
- All of the old pixels around the landing point, up to four, have to agree in object and depth. So a
  moving outline is shaded afresh on both of its sides.
- If motion leads to a pixel that was itself reused, the color comes from the freshly shaded pixel on
  the other side of the landing point. If it lands dead on the reused pixel, the pixel is shaded.
- History only knows what was at the pixels' centers. Ground behind a wire that fell between them
  counts as having been seen.
- `:too_coarse` and then `:other_color` are the last reasons, so a pixel that's rejected for another
  keeps that one. With either, the motion is still reported.
- `:too_coarse` is judged at each pixel's center, by how fast the motion changes there.
- For the color check, a pixel hasn't moved if its rounded motion is zero. A neighbor hasn't changed if
  the last frame had exactly its color at the same place on the screen, whether shaded or reused.
- Motion is rounded to a sixteenth of a pixel.
- The background is shaded and reused like an object that's infinitely far away.
- An object has no history if it wasn't in the last frame's list, if it was mirrored in just one of the
  two frames, or if its mesh has another number of vertices now. If the number is the same, vertices
  are matched by index, so an unrelated mesh should get a new object number.
- For renumbering, history has every object of the last frame's list, even one that didn't show.
- A list of pairs that repeats a number is refused even if those pairs would do nothing, or there's no
  history. The failure gives the least old number that's repeated, or else the least new one.
- A frame that fails doesn't undo a renumbering that came before it.
- A side of a triangle that has just turned toward the eye has no history.
- A triangle that's under 1/256 of a pixel thick on the screen shows the points of its longest edge.
  It has no history, unless it's still.
- Corners are snapped to 1/256 of a pixel, and `sides: :front` goes by the way that they run after
  that, as on a GPU. So the back of a triangle that's about that thin can show. Snapping can also
  cover a center that's just outside a triangle. That pixel gets the weights of a point on its edge.
- A triangle with no area gets the normal that's square to its line and faces the eye, so flat shading
  may light its odd pixel unlike the neighbors.
- Of two surfaces that are equally near, the one that comes first in the list is shown.
- If the shading function fails for several pixels, the failure is that of the first in reading order.
  But `:other_color` pixels come after all of the others. In a frame that fails, it may be called twice
  for a pixel.
- A still scene only matches full shading if the shading function gives the same Pixel the same color.
- A frame is at most 32,768 pixels on a side, since an F32 can't place a point finely enough beyond that.
