// Checks what the color check gains in the demo's sixtieth frame, at its real size.

import checkerboard { Frame, Renderer }
import ../demo/courtyard { Courtyard }
import ../demo/difference { Difference }

fn draw(edit renderer: Renderer, courtyard: Courtyard, number: Int) -> Frozen<Frame> {
  shot = courtyard.at(F32(number) / 60)
  renderer.render(shot.camera, shot.objects, pixel => courtyard.shade(shot, pixel))
}

fn main() -> u8 {
  courtyard = Courtyard()
  var half = Renderer(1280, 720, color_tolerance: 16), full = Renderer(1280, 720)
  for number in 0..59 { _ = draw(edit half, courtyard, number) }

  frame = draw(edit half, courtyard, 59)
  var difference = Difference {}
  difference.add(frame.value, draw(edit full, courtyard, 59).value)
  reused = frame.colors.size - frame.shaded_count()
  Log.line("{difference.far_pixels} pixels are far off, and {reused} are reused")
  if difference.far_pixels < 300 and reused * 100 > frame.colors.size * 40 { 0 } else { 1 }
}
