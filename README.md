# checkerboard

A software renderer, as a Stet package, that calls your shading function for half of the pixels in
each frame. It first rasterizes a depth, an object number and a motion for every pixel. Then it
shades one color of a checkerboard, and finds each other pixel in the frame before by following its
motion backward. Where that history is unusable it shades afresh, and a map says which happened.

## Use it
Add it with `stet add PATH/TO/THIS/FOLDER me/checkerboard`.

```stet
import me/checkerboard { Camera, Mesh, Object, Pixel, Renderer }
import shading { vec3 }

// A color is any 32 bits that you like.
fn shade(pixel: Pixel) -> u32 {
  surface = pixel.surface else return 0x87ceeb  // The sky
  if surface.position.x.floor_mod(2) < 1 { 0xffffff } else { 0x206020 }
}

fn main() {
  corners = [vec3(-50, 0, 50), vec3(50, 0, 50), vec3(50, 0, -50), vec3(-50, 0, -50)]
  objects = [Object { number: 0, mesh: Mesh(corners, [[0, 1, 2], [0, 2, 3]]) }]
  var renderer = Renderer(640, 360)
  for step in 0..3 {
    eye = vec3(0, 1.7, -0.05 * F32(step))
    frame = renderer.render(Camera(eye, eye + vec3(0, 0, -1)), objects, shade)
    Console.print("shaded {frame.shaded_count()} of {frame.colors.size} pixels")
  }
}
```

| Name | What it is |
|-|-|
| `Renderer(width, height, depth_tolerance, color_tolerance)` | Holds the history. It takes 14 bytes a pixel, and about 140 for each triangle that shows. To change size, make a new one. |
| `renderer.render(camera, objects, shade)` | Draws a frame. `shade` runs on all cores, so it has to be pure, but it may fail. |
| `renderer.forget_history()` | Has the next frame shaded in full, as for a cut or a light that's switched on. |
| `renderer.renumber(pairs)` | Says which objects have changed their numbers, so that they keep their history. See below. |
| `renderer.set_color_tolerance(tolerance)` | Turns on the color check, below, or with `none` turns it off. History is kept. |
| `Camera(eye, target, up, field_of_view, near)` | A perspective camera. The last three have defaults, and the angle is in radians. |
| `Mesh(vertices, triangles)` | Checks and bounds the triangles, so make it once and share it, unless it bends. |
| `Object { number, mesh, placement, sides }` | Keep each object's number from frame to frame, or tell `renumber`. Move it by its `placement`, an `Affine<F32>` from extra/space, or by moving its vertices. |
| `Pixel` | `x`, `y`, the `ray` through it, and a `surface` unless it's background. That has the `object`, `triangle`, corner `weights`, `position`, `normal` and `depth`. |
| `Frame` | `colors` and the map, `sources`, row by row from the top. For one pixel there's `color(x, y)`, `source`, `object`, `depth` and `motion`. |

In the map, a pixel is `:scheduled` if it was its turn, or `:reused`. Any other case says why history
was rejected and the pixel was shaded: `:no_history`, `:off_screen`, `:other_object`, `:other_depth`,
`:too_old`, `:too_coarse` or `:other_color`. `:too_coarse` is for a surface, or the background, that
has grown over twice as large there in some direction, as after a jump or a snap zoom.

While things move, a reused color can be out of place by up to one of the last frame's pixels, so
sharp edges within a texture get a fine comb. That's because it comes from the nearest old pixel that
was freshly shaded, and never from one that was itself reused. Where a surface has grown, it's at most
about two of this frame's pixels out of place. Outlines of objects stay sharp. Whatever changes color
without moving, such as a shadow or a highlight, is a frame late in half of its pixels. The color check
mends most of the comb, and most of what's late.

Give a part that moves very close over another, such as a decal, its own object number. Within one
object, ground is only seen to be uncovered if the depths differ by more than `depth_tolerance`. That's
0.1% by default, so a cover that's closer than 1 mm for each meter of depth isn't noticed.

History only knows what was at the pixels' centers, so a cover that's thinner than a pixel may not be
noticed either. A triangle with no area has no true normal, so flat shading may light its odd pixel
unlike the neighbors. Weights are F32s, so on a triangle that's millions of pixels across, they're only
right but for their own rounding, and may give a point that's more than a pixel away.

## Changing numbers
An object that comes with a new number is shaded in full. To keep its history, call `renumber` between
frames, with pairs of an old number and a new one:

    renderer.renumber([(2, 7)])          // The chair that was 2 is now 7.
    renderer.renumber([(1, 3), (3, 1)])  // These two trade numbers.

The next frame follows each one's motion and reuses its colors, just as if it had always had its new
number. Frames that you've kept still show the old ones.
- A list's pairs apply all at once, and a second call works on the numbers that the first one left.
- A number that's been given up is free, and an object that comes with it is new.
- A pair does nothing if history has no object with its old number.
- An object that isn't listed keeps its number and its history, unless a pair gives that number to
  another. Then its history is dropped, and none of its colors go to the other.
- A list that has the same old number twice, or the same new one, fails with a `RenumberError`. That's
  `:repeated_old(number)` or `:repeated_new(number)`, and nothing changes.

If your shading function picks a color by `surface.object`, have it give the new number the same one.
Otherwise that's a change of color, and is a frame late like any other.

A call's time goes by the length of its list, as does the memory that it holds until the next frame.
For all 492 objects of bench/walk.stet, it takes 0.03 ms. For a million, it takes about half as long as
a tiny frame in which none of them shows.

## The color check
It's off by default. To turn it on, give the renderer a tolerance from 0 to 255:

    var renderer = Renderer(640, 360, color_tolerance: 16)
    renderer.set_color_tolerance(8)     // Change it between frames,
    renderer.set_color_tolerance(none)  // or take it away.

Each pixel that would be reused is then compared with the four freshly shaded ones beside, above and
below it. If any byte of its color is further than the tolerance from a neighbor's, it's shaded, and
the map says `:other_color`. A pixel that hasn't moved isn't compared with neighbors that haven't
changed, so a still scene reuses every unscheduled pixel from its third frame. Colors are never
blended or clamped.

| Measured on four cores | No check | A tolerance of 16 |
|-|-|-|
| The demo's pixels that are off by over 24 of 255 | 0.63% | 0.004% |
| Those in its sixtieth frame | about 5,750 | 53 |
| Its pixels that are reused | 48% | 43% |
| How many times as fast as full shading it is | 1.85 | 1.65 |
| bench/walk.stet's pixels that are reused | 49% | 39% |
| Its time for a frame | 5 ms | 7 ms |

With a shading function that costs nothing, these are bench/main.stet's times for a moving frame at
1920x1080:

| Triangles | No check | Rejecting only along outlines | Rejecting every pixel |
|-|-|-|-|
| 2,000 | 2.2 ms | 2.6 ms | 4.5 ms |
| A million | 14 ms | 15 to 17 ms | 19 ms |

The check has limits:
- A change that's within the tolerance, or that no neighbor shares, is still a frame late.
- It only suits colors that have a byte for each channel. With packed floats or 10-bit channels, say,
  a byte's difference says little about how a color looks.
- It can't tell a sharp edge from a wrong color, so detail that moves is shaded even where history was
  right. A moving texture that's all noise is shaded in full.

## The demo
It walks through a courtyard with both a checkerboard and full shading, and saves the last frame of
each, and the map, as BMP files.

    stet build demo/main.stet -o tmp/demo
    tmp/demo --out tmp/pictures

It prints their times, and the share of pixels that are off from full shading by over 24 in any
channel. `--color-tolerance` is 16 by default, and at 255 the check rejects nothing.

In map.bmp, gray is scheduled and black is reused. Red is another object, yellow another depth, blue
off the screen, green too old, magenta too coarse, cyan another color, and white no history.

On four cores at 1280x720, the demo reuses 43% of its pixels, and is 1.6 to 1.7 times as fast as full
shading.

## Speed
These times are for a frame at 1920x1080, on four cores with AVX-512, and with no color check. Without
AVX-512, the walk takes about 40% longer.

| Program | What it draws | Time |
|-|-|-|
| bench/walk.stet | A walk among 492 objects with 396,000 triangles, textured and lit | 5 ms, in 64 MB |
| bench/main.stet | 2,000 triangles, with a shading function that costs nothing | 2.2 ms |
| bench/main.stet | A million triangles, likewise | 14 ms |
| test/vast_ground.stet | The same million in no order, in one mesh with a vast ground | 19 ms |

The frame is drawn in bands of rows, each of which stays in one core's cache. Objects, and clusters
of sixteen triangles, are skipped where they're out of view or hidden. A pixel only records which
triangle it shows, and its depth, object and motion are worked out from that. Triangles and pixels
are both taken sixteen at a time, so a few large meshes are quicker than very many tiny ones, and a
frame that's under 32 pixels wide costs about as much as one that's 32 wide.

A mesh whose triangles are in no useful order is sorted by place when it's made.

Looking up history costs a few nanoseconds of one core for each pixel, so a shading function that's
quicker than that gains nothing.

## What's proved and what's tested
### Proved
These hold for each call of `render` or `renumber` that comes to an end, with any scene, frame size and
shading function, at any color tolerance or none, and whatever came before. The claims are in
stages/renderer.stet and stages/films.stet.
- Just the pixels of one checkerboard are scheduled, and the next frame schedules the others.
- History is the last frame that succeeded. A frame that fails leaves it as it was, and nothing is
  reused in a first frame or after `forget_history`. Setting the color tolerance changes nothing else.
- A pixel that isn't marked as reused holds what the shading function returns for it, and
  `shaded_count` is the number of those pixels.
- No color is more than one frame old. A reused one was shaded in the last frame, less than a pixel
  from where its motion leads.
- Nothing is reused if any old pixel that close showed another object, or a depth that's further from
  the expected one than the tolerance allows. A renumbered object counts as the same one.
- Nothing is reused where the renderer finds that a surface has grown over twice as large.
- With a color tolerance, no reused color differs from a neighbor's, unless its pixel's reported motion
  is zero and that neighbor hasn't changed.
- A pixel that isn't scheduled is reused, whether or not it moved, unless one of the map's seven reasons
  applies. The map then gives the first that does. It's only `:too_old` if its motion lands dead on a
  pixel that was reused. It's only `:other_color` if there's a tolerance, and reusing the color that
  history offers would break the rule above.
- A still, unchanged scene exactly matches full shading by its second frame. From its third, no pixel
  is `:other_color`. A call to `renumber` counts as a change.
- `render` refuses a scene only if two objects share a number or a placement isn't finite.
- `renumber` refuses just the lists that repeat an old or a new number. It then gives such a number, and
  changes nothing. Otherwise history's numbers change as "Changing numbers" says, and the last frame,
  the turn and both tolerances stay as they are.
- A renumbered object only reuses colors that were drawn under its old number, and none from the object
  whose number it took.
- Where a pixel shows the same triangle at the same depth, a renumbered object is reused if it would
  have been under its old number, and gets the same color, unless the color check rejects that.

### Where the proofs stop
They take your numbers and pairs on trust. If those say that two objects are the same, one can get the
other's colors for a frame. For example, a call with (1, 2) and then one with (2, 3) make object 1 into
3. To shift both 1 and 2, put the two pairs in one call.

They also take the geometry as they find it. A pixel's triangle is whichever the rasterizer picked.
Its motion, its expected depth and what the shading function is told are proved to come from that
triangle's own corners, but by formulas that the claims share with the code. The same goes for whether
it has any history, and whether that's too coarse. So "newly uncovered ground is always shaded" is
proved only as far as those are right, and it isn't proved that anything is ever reused. This list is
only tested, mostly on random films and against a plain ray caster:
- Each pixel shows the nearest surface. Meshes have no cracks, even where they're stitched by
  triangles with no area.
- Depths, motions, positions, weights and normals are right, and newly uncovered ground is shaded.
- However thin a triangle is, a pixel's weights give a point of it within one pixel, and its depth is
  one that the triangle has that close, to 0.002%. Weights are F32s, so on a triangle that's millions of
  pixels across they're only that close but for their own rounding.
- History is too coarse just where a step of one pixel spans less than half of one in the last frame,
  and a reused color is at most about two pixels out of place.
- A vast ground in a shuffled mesh at most doubles a frame's time.
- A side of a triangle never takes the colors of its other side.
- A still scene reuses all of the pixels that aren't scheduled, from its third frame if there's a color
  tolerance, and a moving one most of them.
- With the color check, the demo's sixtieth frame has under 300 pixels that are off by over 24, and
  reuses over 40% of its pixels.
- Numbers have no part in which triangle a pixel shows, or in the color check. So a renumbered film has
  just the colors, sources and motions of one whose objects kept their numbers.
- A frame that you've kept never changes, which the language sees to as well.
- After a frame, one call that renumbers every object takes less time than the frame did.
- A bad mesh or camera is refused, and a good one isn't.
- The shading function isn't called for a reused pixel, and its failure is that of the first pixel, with
  `:other_color` pixels after all of the others.
- Every color, source, object, depth and motion is exactly that of the plain renderer in
  tests/plain.stet, which draws every triangle in order and takes one pixel at a time.

The tests of the rules use frames of several bands and stretches, and scripts try the main ones at 4K
and at the longest sides allowed.

### Panics
It's proved that a band never runs out of face ids, that each pixel's id leads to a face, and that
searching history never panics and always ends. Nor does sorting pixels for shading, describing them
or putting whole vectors of their colors in place.

`render` as a whole isn't proved not to panic. These are the main things that are checked as it
runs, and they're tested on scenes that mix numbers of every size:
- The rasterizer's tile and band indexes, which come from floats, and the object and triangle that a
  face names. The proofs rely on the check that a face has that object's number.
- The color check's indexes into its rows and motions.
- The indexes into a mesh's clusters, and the sizes of the slices that one stage hands to the next.
- That each band and strip of a frame that succeeded was painted. The proofs rely on this check.

A bad mesh, camera, scene or list of pairs is a failure, which you can catch. But these panic:
- An object number that isn't from 0 to 4,294,967,294, whether in an Object or in a pair.
- A width or height that isn't from 1 to 32,768, or a tolerance that's out of range.
- Asking a Frame for a pixel outside it.
