// Checks that a thin line that appears is caught by the color check in every row and column of a
// large frame, whichever bands and vectors it falls between.

import checkerboard { Camera, Frame, Renderer }
import shading { vec3 }

const width = 1920
const height = 1080

type Line = nowhere | row(Int) | column(Int)

fn Line.color(self, x: Int, y: Int) -> u32 {
  if self == :row(y) or self == :column(x) { 200 } else { 40 }
}

// How many pixels the line should have rejected.
fn Line.rejected(self) -> Int {
  match self {
    :nowhere => 0
    :row(y) => if y == 0 or y == height - 1 { 1920 } else { 2880 }
    :column(x) => if x == 0 or x == width - 1 { 1080 } else { 1620 }
  }
}

fn Line.draw(self, edit renderer: Renderer) -> Frozen<Frame> {
  renderer.render(Camera(vec3(0, 0, 0), vec3(0, 0, -1)), [], pixel => @color(pixel.x, pixel.y))
}

simd fn Line.is_caught_in(self, frame: Frame) -> Bool {
  var wrong = 0
  for y in 0..height {
    for x, color in frame.colors.chunk(y, width) { wrong += Int(color != @color(x, y)) }
  }

  wrong == 0 and frame.sources.count(source => source == :other_color) == @rejected()
}

fn main() -> u8 {
  var renderer = Renderer(width, height, color_tolerance: 16)
  for line in List.filled_by(height, y => Line.row(y))
      + List.filled_by(width, x => Line.column(x)) {
    renderer.forget_history()
    _ = Line.nowhere.draw(edit renderer)
    if not line.is_caught_in(line.draw(edit renderer).value) {
      Log.line("the line along {line} has the wrong colors or the wrong map")
      return 1
    }
  }

  0
}
