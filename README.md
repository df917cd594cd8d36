# checkerboard

A software renderer, as a Stet package, that calls your shading function for half of the pixels in
each frame. It first rasterizes a depth, an object number and a motion for every pixel. Then it
shades one color of a checkerboard, and finds each other pixel in the frame before by following its
motion backward. Where that history is unusable it shades afresh, and a map says which happened.

## Use it
Add it with `stet add PATH/TO/THIS/FOLDER me/checkerboard`.

```stet
import me/checkerboard { Camera, Mesh, Object, Pixel, Renderer }
import shading { vec3 }

// A color is any 32 bits that you like.
fn shade(pixel: Pixel) -> u32 {
  surface = pixel.surface else return 0x87ceeb  // The sky
  if surface.position.x.floor_mod(2) < 1 { 0xffffff } else { 0x206020 }
}

fn main() {
  corners = [vec3(-50, 0, 50), vec3(50, 0, 50), vec3(50, 0, -50), vec3(-50, 0, -50)]
  objects = [Object { number: 0, mesh: Mesh(corners, [[0, 1, 2], [0, 2, 3]]) }]
  var renderer = Renderer(640, 360)
  for step in 0..3 {
    eye = vec3(0, 1.7, -0.05 * F32(step))
    frame = renderer.render(Camera(eye, eye + vec3(0, 0, -1)), objects, shade)
    Console.print("shaded {frame.shaded_count()} of {frame.colors.size} pixels")
  }
}
```

| Name | What it is |
|-|-|
| `Renderer(width, height, depth_tolerance)` | Holds the history. It takes 50 bytes a pixel. To change size, make a new one. |
| `renderer.render(camera, objects, shade)` | Draws a frame. `shade` runs on all cores, so it has to be pure, but it may fail. |
| `renderer.forget_history()` | Has the next frame shaded in full, as for a cut or a light that's switched on. |
| `Camera(eye, target, up, field_of_view, near)` | A perspective camera. The last three have defaults, and the angle is in radians. |
| `Object { number, mesh, placement, sides }` | Keep each object's number from frame to frame. Move it by its `placement`, an `Affine<F32>` from extra/space, or by moving its vertices. |
| `Pixel` | `x`, `y`, the `ray` through it, and a `surface` unless it's background. That has the `object`, `triangle`, corner `weights`, `position`, `normal` and `depth`. |
| `Frame` | `colors` and the map, `sources`, row by row from the top. For one pixel there's `color(x, y)`, `source`, `object`, `depth` and `motion`. |

In the map, a pixel is `:scheduled` if it was its turn, or `:reused`. Any other case says why history
was rejected and the pixel was shaded: `:no_history`, `:off_screen`, `:other_object`, `:other_depth`
or `:too_old`.

While things move, a reused color can be up to a pixel out of place, so sharp edges within a texture
get a fine comb. Outlines of objects stay sharp. Whatever changes color without moving, such as a
shadow or a highlight, is a frame late in half of its pixels.

## The demo
It walks through a courtyard with both a checkerboard and full shading, and saves the last frame of
each, and the map, as BMP files.

    stet build demo/main.stet -o tmp/demo
    tmp/demo --out tmp/pictures

In map.bmp, gray is scheduled and black is reused. Red is another object, yellow another depth, blue
off the screen, green too old, and white no history.

On four cores at 1280x720, the demo reuses 48% of its pixels, and is 1.7 to 1.8 times as fast as full
shading. bench/main.stet times the package's own work. At 1920x1080 that's about 6 ms a frame with
2,000 triangles, and 43 ms with a million. Looking up history costs about 10 ns of one core for each
pixel that's looked up, so a shading function that's quicker than that gains nothing.

## What's proved and what's tested
These are proved of the code that decides a row of pixels, whatever the frame before holds:
- Just the pixels of one checkerboard are scheduled for shading, and none of those is reused.
- A reused color comes from a pixel that showed the same object in the frame before, and that was marked
  there as shaded.

These are proved of the search through history, for any motion and expected depth that it's given:
- The color comes from less than a pixel, across and down, from where the motion leads.
- Nothing is reused if any old pixel that close shows another object, or a depth that's further from
  the expected one than the tolerance allows.
- With no motion, a pixel gets its own old color exactly when that was shaded and its object and depth
  agree.

The rest is only tested, mostly on random films and against a plain ray caster:
- The depths, object numbers and motions are right, the search is given them, and meshes have no
  cracks. So it's tested, and not proved, that newly uncovered ground is shaded.
- The renderer alternates the checkerboard and hands on the right frame, and the shading function is
  called for just the pixels that aren't reused. So the same goes for the whole of "no reused color is
  more than one frame old".
- A still, unchanged scene exactly matches full shading by its second frame.
- A frame that fails leaves the history as it was.

Meshes, cameras and object numbers are checked as they come in, and a bad one is a failure. Many
indexes are checked as the code runs, and asking a Frame for a pixel outside it panics.
