// Times the package's own work, by flying over hills with a shading function that costs nothing.

import checkerboard { ColorTolerance, Object, Renderer, Side }
import ./hills { camera_at, hills }

const frames = 40

// Returns the quickest frame's time, in milliseconds.
fn time(
  width: Side,
  height: Side,
  objects: [Object],
  speed: F32,
  reuses: Bool,
  color_tolerance: ColorTolerance? = none,
  // How much every color changes from one frame to the next.
  flicker: u32 = 0,
) -> Text {
  var renderer = Renderer(width, height, color_tolerance: color_tolerance), best = 1h
  for number in 0..frames {
    camera = camera_at(speed * F32(number))
    if not reuses { renderer.forget_history() }

    light = flicker * u32(number)
    start = Clock.monotonic()
    _ = renderer.render(camera, objects, pixel => (pixel.surface?.object else 1) +% light)
    if number > 0 { best = min(best, Clock.monotonic() - start) }
  }

  (best.float_seconds() * 1000).to_fixed(1).pad_start(9)
}

fn main() {
  Console.print("ms a frame   triangles     full   moving    still  checked  flicker")
  for (width, height, cells) in [
    (1920, 1080, 32),
    (1920, 1080, 256),
    (1920, 1080, 720),
    (3840, 2160, 32),
  ] {
    objects = [hills(cells)]
    size = "{width}x{height}".pad_end(12) + (2 * cells * cells).with_commas().pad_start(10)
    full = time(width, height, objects, 1, false)
    moving = time(width, height, objects, 1, true)
    still = time(width, height, objects, 0, true)
    checked = time(width, height, objects, 1, true, color_tolerance: 0)
    flickering = time(width, height, objects, 1, true, color_tolerance: 0, flicker: 2)
    Console.print(size + full + moving + still + checked + flickering)
  }
}
