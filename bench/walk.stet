// Times a walk of 300 frames through the gallery at 1920x1080. What it prints on standard output
// depends on every color, so two builds can be compared by that.

import checkerboard { ColorTolerance, Renderer }
import cli
import ./gallery { Gallery, camera_at }

const frames = 300

// Times a walk through a gallery.
data Options { color_tolerance: ColorTolerance? }

Options is cli.Cli

fn main() {
  options = cli.read<Options>("walk")
  start = Clock.monotonic()
  gallery = Gallery()
  var renderer = Renderer(1920, 1080, color_tolerance: options.color_tolerance)
  var rendering = 0s, shaded = 0, digest: u32 = 0
  for number in 0..frames {
    objects = gallery.objects_at(number)
    before = Clock.monotonic()
    frame = renderer.render(camera_at(number), objects, pixel => gallery.shade(pixel))
    rendering += Clock.monotonic() - before
    shaded += frame.shaded_count()
    digest = digest *% 31 +% total(frame.colors)
  }

  Console.print("shaded {shaded} pixels, with the digest {digest}")
  Log.line("{per_frame(Clock.monotonic() - start)} ms a frame, {per_frame(rendering)} in render")
}

simd fn total(colors: [u32]) -> u32 {
  var sum: u32 = 0
  for color in colors { sum +%= color }
  sum
}

fn per_frame(time: Duration) -> F64 { (time.float_seconds() * 1000 / frames).round_to(2) }
