// The color check, which finds the reused pixels whose neighbors show that their colors are wrong.

import ./camera { Coordinate }
import ./frame { Frame }
import ./motion { no_motion }

// How far a byte of one color may be from the same byte of another, and the two not differ.
pub type ColorTolerance = Int where 0 <= it <= 255

inline fn differ(a: u32, b: u32, tolerance: ColorTolerance) -> Bool {
  (gap(a, b, 0) > tolerance)
    | (gap(a, b, 1) > tolerance)
    | (gap(a, b, 2) > tolerance)
    | (gap(a, b, 3) > tolerance)
}

inline fn gap(a: u32, b: u32, byte: Int) -> u32 {
  (ours, theirs) = ((a >> (8 * byte)) & 0xff, (b >> (8 * byte)) & 0xff)
  max(ours, theirs) - min(ours, theirs)
}

// `frame` has been painted as if there were no check, and `last` is the frame before it.
pub data ColorCheck { frame: read Frame, last: read Frame, tolerance: ColorTolerance }

// The pixels to shade after all, in reading order. They're numbered from the start of row `top`.
pub fn ColorCheck.rejected(self, top: Coordinate, rows: Size) -> List<u16> {
  width = @frame.width()
  var found = List<u16>()
  for i in 0..rows {
    for x in 0..width {
      if @rejects(x, top + i) { found.push(u16(i * width + x)) }
    }
  }

  found
}

fn ColorCheck.rejects(self, x: Coordinate, y: Coordinate) -> Bool {
  if @frame.source(x, y) != :reused { return false }

  for (column, row) in [(x - 1, y), (x + 1, y), (x, y - 1), (x, y + 1)] {
    if not (0 <= column < @frame.width() and 0 <= row < @frame.height()) { continue }

    color = @frame.color(column, row)
    if differ(@frame.color(x, y), color, @tolerance)
        and (color != @last.color(column, row) or @frame.visibility.motion(x, y) != no_motion) {
      return true
    }
  }

  false
}
