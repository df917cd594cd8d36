# Notes

## Open questions
- **What if motion leads to a pixel that was itself reused?** Its color would be two frames old, and
  shading all such pixels would lose half of the saving while the camera moves. So the color comes
  from the freshly shaded pixel on the other side of the landing point, less than a pixel away. If
  the motion lands dead on the reused pixel, there's no such neighbor, and the pixel is shaded.
- **How closely must depths agree?** SPEC.md doesn't say. The default is 0.5% of the depth, and the
  caller can change it. Ground that was hidden by a part of the same object that's closer to it than
  that isn't seen to be newly uncovered, though SPEC.md says "always". So a door that slides 2 cm in
  front of its own wall, 5 m away, leaves its color behind for a frame. A tighter default would cost
  little: the benchmark's walk shades 51.6% of its pixels at 0.5%, 51.7% at 0.1% and 52.6% at 0.01%.
- **Is history wrong if its surface has grown a lot?** It's reused, if the object and depth agree.
  After a jump from 10 m to 1 m from a wall, half of the pixels are up to 4.5 pixels out of place for
  a frame. Rejecting those would need a limit on growth, and a sixth reason in the map.
- **What's the normal of a triangle with no area?** Such a stitch fills a pixel now and then, and gets
  the normal that's square to its line and faces the eye. Flat shading may light that pixel unlike its
  neighbors. Borrowing a neighbor's normal would need each mesh to know which triangles touch.
- **What about a cover that's thinner than a pixel?** History only knows what was at the pixels'
  centers. Ground behind a wire that fell between them counts as having been seen, as it was in the
  picture.

## Rules that must always hold
1. No reused color is more than one frame old: the shading function returned it in the last frame.
2. A color is never reused from another object or another depth, so newly uncovered ground is always
   shaded.
3. A still, unchanged scene exactly matches full shading by its second frame, whatever came before.
4. Half of the pixels are shaded in each frame, in a checkerboard that alternates, and the others
   only where history is unusable. A reused color comes from where its motion leads.
5. The map tells the truth: the shading function is called for just the pixels that aren't marked as
   reused, and they hold what it returned.
6. Each pixel shows the nearest surface, with no cracks between triangles that share an edge.
7. A frame that fails leaves the history as it was.
8. No valid scene makes the renderer panic.
9. However thin a triangle is, a pixel's weights give a point of it that's within one pixel on the
   screen. The pixel's depth is one that the triangle has within that distance, but for rounding.

## Other rules
- All of the old pixels around the landing point, up to four, have to agree in object and depth. So a
  moving outline is shaded afresh on both of its sides.
- Motion is rounded to a sixteenth of a pixel.
- The background is shaded and reused like an object that's infinitely far away.
- An object has no history if it wasn't in the last frame's list, if it was mirrored in just one of the
  two frames, or if its mesh has another number of vertices now. If the number is the same, vertices
  are matched by index, so an unrelated mesh should get a new object number.
- A side of a triangle that has just turned toward the eye has no history.
- A triangle that's under 1/256 of a pixel thick on the screen shows the points of its longest edge.
  It has no history, unless it's still.
- Corners are snapped to 1/256 of a pixel, and `sides: :front` goes by the way that they run after
  that, as on a GPU. So the back of a triangle that's about that thin can show. Snapping can also
  cover a center that's just outside a triangle.
- Of two surfaces that are equally near, the one that comes first in the list is shown.
- If the shading function fails for several pixels, the failure is that of the first in reading order.
  In a frame that fails, it may be called twice for a pixel.
- A still scene only matches full shading if the shading function gives the same Pixel the same color.
- A frame is at most 32,768 pixels on a side, since an F32 can't place a point finely enough beyond that.
