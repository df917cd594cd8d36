// Checks that a thin line that appears is caught by the color check in a large frame, whichever
// bands and vectors it falls between. With --every, as in slow/lines.sh, it tries every row and
// column.

import checkerboard { Camera, Frame, Renderer }
import shading { vec3 }

const width = 1920
const height = 1080

type Line = nowhere | row(Int) | column(Int)

fn Line.color(self, x: Int, y: Int) -> u32 {
  if self == :row(y) or self == :column(x) { 200 } else { 40 }
}

// How many pixels the line should have rejected.
fn Line.rejected(self) -> Int {
  match self {
    :nowhere => 0
    :row(y) => if y == 0 or y == height - 1 { 1920 } else { 2880 }
    :column(x) => if x == 0 or x == width - 1 { 1080 } else { 1620 }
  }
}

fn Line.draw(self, edit renderer: Renderer) -> Frozen<Frame> {
  renderer.render(Camera(vec3(0, 0, 0), vec3(0, 0, -1)), [], pixel => @color(pixel.x, pixel.y))
}

simd fn Line.is_caught_in(self, frame: Frame) -> Bool {
  var wrong = 0
  for y in 0..height {
    for x, color in frame.colors.chunk(y, width) { wrong += Int(color != @color(x, y)) }
  }

  wrong == 0 and frame.sources.count(source => source == :other_color) == @rejected()
}

// Bands and stretches repeat every 32 pixels, so the places near each side are of every kind.
fn places(side: Int, is_every: Bool) -> List<Int> {
  List.filled_by(side, at => at).filter(at => is_every or at < 34 or at >= side - 34)
}

fn main() -> u8 {
  is_every = Env.args().any(arg => arg == "--every")
  rows = places(height, is_every).map(y => Line.row(y))
  columns = places(width, is_every).map(x => Line.column(x))
  var renderer = Renderer(width, height, color_tolerance: 16)
  for line in rows + columns {
    renderer.forget_history()
    _ = Line.nowhere.draw(edit renderer)
    if not line.is_caught_in(line.draw(edit renderer).value) {
      Log.line("the line along {line} has the wrong colors or the wrong map")
      return 1
    }
  }

  0
}
