// The color check, which finds the reused pixels whose neighbors show that their colors are wrong.

import ./camera { Coordinate }
import ./canvas { FaceId, band_rows }
import ./frame { Frame }
import ./history { Source }
import ./lanes { Mask, Words, first_lanes, lanes, lanes_where, next_lane, stretch, stretch_at }
import ./motion { Warp, still_warp }
import ./resolve { Turn }

// How far a byte of one color may be from the same byte of another, and the two not differ.
pub type ColorTolerance = Int where 0 <= it <= 255

// `frame` has been painted as if there were no check, and `last` is the frame before it.
pub data ColorCheck { frame: read Frame, last: read Frame, turn: Turn, tolerance: ColorTolerance }

// The pixels of a band to shade after all, in reading order. They're numbered from its first.
pub fn ColorCheck.rejected(self, band: Size) -> List<u16> {
  (width, rows) = (@frame.width(), band_rows(@frame.width()))
  warps = @frame.visibility.warps[band][..]
  is_still = warps.all(warp => warp == still_warp)
  var found = List<u16>()
  for i in 0..min(rows, @frame.height() - band * rows) {
    y = band * rows + i
    row = Row {
      y,
      now: Rows(@frame, y),
      before: Rows(@last, y),
      sources: @frame.sources.chunk(y, width),
      ids: @frame.visibility.ids.chunk(y, width),
      warps,
      is_still,
      tolerance: @tolerance,
    }

    row.add_rejected((y + @turn + 1) % 2, i * width, edit found)
  }

  found
}

// The colors of a row, and of those on either side. At the edge of the frame, a pixel stands in for
// the neighbor that it lacks, since no color differs from itself.
data Rows { above: [u32], here: [u32], below: [u32] }

fn Rows.new(frame: Frame, y: Coordinate) -> Rows {
  width = frame.width()
  Rows {
    above: frame.colors.chunk(max(y - 1, 0), width),
    here: frame.colors.chunk(y, width),
    below: frame.colors.chunk(min(y + 1, frame.height() - 1), width),
  }
}

// The four neighbors of every other pixel, beginning at column x.
inline fn Rows.around(self, x: Size) -> [Words; 4] {
  [
    every_other(@here, x - 1),
    every_other(@here, x + 1),
    every_other(@above, x),
    every_other(@below, x),
  ]
}

// Beyond either end of the row, this repeats the item at that end.
inline fn every_other<T: Plain>(row: [T], x: Int) -> [T; lanes] {
  var found = [row[0]; lanes]
  if 0 <= x and x + stretch <= row.size {
    both = stretch_at(row, x)
    for k in 0..lanes { found[k] = both[2 * k] }
  } else {
    for k in 0..lanes { found[k] = row[(x + 2 * k).clamp(0, row.size - 1)] }
  }

  found
}

data Row {
  y: Coordinate,
  now: Rows,
  before: Rows,
  sources: [Source],
  ids: [FaceId],
  warps: [Warp],
  // Whether nothing in its band has moved, which saves working out each pixel's motion.
  is_still: Bool,
  tolerance: ColorTolerance,
}

// Checks every other pixel, beginning with column `first`. `start` is the number of column 0.
simd fn Row.add_rejected(self, first: Turn, start: Size, edit found: List<u16>) {
  for x in first..@sources.size by stretch {
    var pending = @rejected_lanes(x)
    while pending != 0 { found.push(u16(start + x + 2 * next_lane(edit pending))) }
  }
}

// Each test is only made if some lane still needs it.
inline fn Row.rejected_lanes(self, x: Size) -> Mask {
  sources = every_other(@sources, x)
  reused =
    lanes_where(k => sources[k] == :reused) & first_lanes(min((@sources.size - x + 1) / 2, lanes))
  if reused == 0 { return 0 }

  (own, around) = (every_other(@now.here, x), @now.around(x))
  var differs = [Mask(0); 4]
  for side in 0..4 {
    differs[side] = lanes_where(k => differ(own[k], around[side][k], @tolerance))
  }

  suspects = reused & (differs[0] | differs[1] | differs[2] | differs[3])
  if suspects == 0 { return 0 }

  before = @before.around(x)
  var changed: Mask = 0
  for side in 0..4 {
    changed |= differs[side] & lanes_where(k => around[side][k] != before[side][k])
  }

  if @is_still or suspects & ~changed == 0 { return suspects & changed }

  (suspects & changed) | @moved_lanes(x, suspects & ~changed)
}

// Which of these lanes have a motion that isn't zero. They usually show just one face.
inline fn Row.moved_lanes(self, x: Size, asked: Mask) -> Mask {
  ids = every_other(@ids, x)
  var pending = asked, moved: Mask = 0
  while pending != 0 {
    decreases pending

    id = ids[pending.trailing_zeros()]
    theirs = pending & lanes_where(k => ids[k] == id)
    warp = @warps[id]
    moved |= theirs & lanes_where(k => {
      motion = warp.motion(F32(i32(x) + i32(2 * k)), F32(@y))
      (motion.dx | motion.dy) != 0
    })

    pending &= ~theirs
  }

  moved
}

inline fn differ(a: u32, b: u32, tolerance: ColorTolerance) -> Bool {
  close_bytes(a, b, tolerance) & close_bytes(a >> 8, b >> 8, tolerance) != top_bits
}

const top_bits: u32 = 0x8000_8000

// Compares bytes 0 and 2 at once, each in its own half of a word. A half keeps its top bit just if
// neither byte is further than the tolerance above the other.
inline fn close_bytes(a: u32, b: u32, tolerance: ColorTolerance) -> u32 {
  (ours, theirs) = (a & 0xff_00ff, b & 0xff_00ff)
  room = top_bits + u32(tolerance) * 0x1_0001
  (room + ours - theirs) & (room - ours + theirs) & top_bits
}
