// The color check, which finds the reused pixels whose neighbors show that their colors are wrong.

part proofs/neighbors

import parallel
import ./camera { Coordinate }
import ./canvas { FaceId, band_rows, is_in_row }
import ./frame { Frame }
import ./history { Source }
import ./lanes { Mask, Words, first_lanes, has, lanes, lanes_where, next_lane, stretch, stretch_at }
import ./motion { Warp, still_warp }
import ./resolve { Turn }
import ./rules { colors_differ, has_moved, is_other_color }
import ./shade as shading { has_stray }

// How far a byte of one color may be from the same byte of another, and the two not differ.
pub type ColorTolerance = Int where 0 <= it <= 255

// `frame` has been painted as if there were no check, and `last` is the frame before it.
pub data ColorCheck { frame: read Frame, last: read Frame, turn: Turn, tolerance: ColorTolerance }

// Whether the frames are of one size, and only pixels that aren't scheduled are reused.
pub spec fn is_checkable(frame: Frame, last: Frame, turn: Turn) -> Bool {
  (width, height) = (frame.width(), frame.height())
  frame.has_size(width, height) and last.has_size(width, height) and every y in 0..height {
    every x in 0..width { frame.source_at(x, y) != :reused or (x + y + turn) % 2 == 1 }
  }
}

pub spec fn is_rejected(frame: Frame, last: Frame, tolerance: Int, x: Int, y: Int) -> Bool {
  opaque
  frame.source_at(x, y) == :reused
    and is_other_color(frame, last, tolerance, x, y, frame.color_at(x, y))
}

// Whether the list has just the rejected pixels of `count` rows, numbered from the start of `top`.
pub spec fn ColorCheck.lists(self, found: [u16], top: Int, count: Int) -> Bool {
  width = @frame.width()
  (every at in found { at < count * width }) and every at in 0..count * width {
    has_stray(found, at) == is_rejected(@frame, @last, @tolerance, at % width, top + at / width)
  }
}

// For each band, the pixels to shade after all, in reading order. They're numbered from its first.
internal fn ColorCheck.rejected(self) -> List<List<u16>> {
  spec rows = band_rows(@frame.width())
  proved require is_checkable(@frame, @last, @turn)
  claim result.size == @frame.height().ceil_div(rows)
  claim every band, found in result {
    @lists(found, band * rows, min(rows, @frame.height() - band * rows))
  }

  parallel.filled_by(
    @frame.height().ceil_div(band_rows(@frame.width())),
    band => @rejected_in(band),
  )
}

fn ColorCheck.rejected_in(self, band: Size) -> List<u16> {
  spec top = band * band_rows(@frame.width())
  proved require is_checkable(@frame, @last, @turn), top < @frame.height()
  claim @lists(result, top, min(band_rows(@frame.width()), @frame.height() - top))

  (width, rows) = (@frame.width(), band_rows(@frame.width()))
  warps = @frame.visibility.warps[band][..]
  is_still = warps.all(warp => warp == still_warp)
  var found = List<u16>()
  for i in 0..min(rows, @frame.height() - band * rows) {
    // The rows so far are listed, and nothing else is.
    invariant @lists(found, top, i)

    y = band * rows + i
    row = Row {
      y,
      now: Rows(@frame, y),
      before: Rows(@last, y),
      sources: @frame.sources.chunk(y, width),
      ids: @frame.visibility.ids.chunk(y, width),
      warps,
      is_still,
      tolerance: @tolerance,
    }

    spec was = found
    row.add_rejected((y + @turn + 1) % 2, i * width, edit found)
    proof is_in_row(y, rows, band)
    prove every x in 0..width {
      (x % 2 == (y + @turn + 1) % 2 and row.rejects(x))
        == is_rejected(@frame, @last, @tolerance, x, y)
    } by {
      row_is_the_frames(self, row, x)
    }

    proof lists_one_more_row(self, row, was, found, top, i)
  }

  found
}

// The colors of a row, and of those on either side. At the edge of the frame, a pixel stands in for
// the neighbor that it lacks, since no color differs from itself.
data Rows { above: [u32], here: [u32], below: [u32] }

fn Rows.new(frame: Frame, y: Coordinate) -> Rows {
  proved require frame.has_size(frame.width(), frame.height()), y < frame.height()
  claim result.is_of(frame, y)

  width = frame.width()
  Rows {
    above: frame.colors.chunk(max(y - 1, 0), width),
    here: frame.colors.chunk(y, width),
    below: frame.colors.chunk(min(y + 1, frame.height() - 1), width),
  }
}

// The four neighbors of every other pixel, beginning at column x.
inline fn Rows.around(self, x: Size) -> [Words; 4] {
  proved require @has_width(@here.size), x < @here.size
  claim every side in 0..4 {
    every k in 0..lanes {
      x + 2 * k >= @here.size or result[side][k] == @beside(x + 2 * k, side)
    }
  }

  [
    every_other(@here, x - 1),
    every_other(@here, x + 1),
    every_other(@above, x),
    every_other(@below, x),
  ]
}

// Beyond either end of the row, this repeats the item at that end.
inline fn every_other<T: Plain>(row: [T], x: Int) -> [T; lanes] {
  require row.size > 0
  claim every k in 0..lanes {
    identical(result[k], row[(x + 2 * k).clamp(0, row.size - 1)])
  }

  var found = [row[0]; lanes]
  if 0 <= x and x + stretch <= row.size {
    both = stretch_at(row, x)
    for k in 0..lanes { found[k] = both[2 * k] }
  } else {
    for k in 0..lanes { found[k] = row[(x + 2 * k).clamp(0, row.size - 1)] }
  }

  found
}

data Row {
  y: Coordinate,
  now: Rows,
  before: Rows,
  sources: [Source],
  ids: [FaceId],
  warps: [Warp],
  // Whether nothing in its band has moved, which saves working out each pixel's motion.
  is_still: Bool,
  tolerance: ColorTolerance,
}

// Checks every other pixel, beginning with column `first`. `start` is the number of column 0.
simd fn Row.add_rejected(self, first: Turn, start: Size, edit found: List<u16>) {
  proved require @is_sound(), start + @sources.size <= 1 << 16
  claim @adds(old found, found, first, start, @sources.size)

  for i in 0..(@sources.size - first).ceil_div(stretch) {
    invariant @adds(old found, found, first, start, i * stretch)

    x = first + i * stretch
    var pending = @rejected_lanes(x)
    spec (all, was) = (pending, found)
    while pending != 0 {
      invariant every k in 0..lanes { not has(pending, k) or has(all, k) }
      invariant every at in 0..1 << 16 {
        has_stray(found, at) == (has_stray(was, at) or has_column(all & ~pending, at - start - x))
      }

      k = next_lane(edit pending)
      found.push(u16(start + x + 2 * k))
    }
  }
}

// Each test is only made if some lane still needs it.
inline fn Row.rejected_lanes(self, x: Size) -> Mask {
  proved require @is_sound(), x < @sources.size
  claim every k in 0..lanes { has(result, k) == @rejects(x + 2 * k) }

  sources = every_other(@sources, x)
  reused =
    lanes_where(k => sources[k] == :reused) & first_lanes(min((@sources.size - x + 1) / 2, lanes))
  prove every k in 0..lanes { has(reused, k) == (@sources.get(x + 2 * k) == :reused) }
  if reused == 0 { return 0 }

  (own, around) = (every_other(@now.here, x), @now.around(x))
  var differs = [Mask(0); 4]
  for side in 0..4 {
    invariant every done in 0..side {
      every k in 0..lanes {
        not has(reused, k) or has(differs[done], k) == @differs(x + 2 * k, done)
      }
    }

    differs[side] = lanes_where(k => differ(own[k], around[side][k], @tolerance))
  }

  suspects = reused & (differs[0] | differs[1] | differs[2] | differs[3])
  prove every k in 0..lanes { has(suspects, k) == @is_suspect(x + 2 * k) }
  if suspects == 0 { return 0 }

  before = @before.around(x)
  var changed: Mask = 0
  for side in 0..4 {
    invariant every k in 0..lanes {
      not has(reused, k) or has(changed, k) == @has_changed(x + 2 * k, side)
    }

    changed |= differs[side] & lanes_where(k => around[side][k] != before[side][k])
  }

  prove every k in 0..lanes {
    @rejects(x + 2 * k) == (has(suspects, k) and (has(changed, k) or @has_moved(x + 2 * k)))
  }

  proof if @is_still {
    prove every k in 0..lanes { x + 2 * k >= @ids.size or not @has_moved(x + 2 * k) } by {
      if x + 2 * k < @ids.size {
        is_at_rest(@warps.get(@ids[x + 2 * k]) else still_warp, x + 2 * k, @y)
      }
    }
  }

  if @is_still or suspects & ~changed == 0 { return suspects & changed }

  (suspects & changed) | @moved_lanes(x, suspects & ~changed)
}

// Which of these lanes have a motion that isn't zero. They usually show just one face.
inline fn Row.moved_lanes(self, x: Size, asked: Mask) -> Mask {
  proved require @is_sound(), x < @sources.size
  proved require every k in 0..lanes { not has(asked, k) or x + 2 * k < @ids.size }
  claim every k in 0..lanes { has(result, k) == (has(asked, k) and @has_moved(x + 2 * k)) }

  ids = every_other(@ids, x)
  var pending = asked, moved: Mask = 0
  while pending != 0 {
    invariant every k in 0..lanes {
      (not has(pending, k) or has(asked, k))
        and has(moved, k) == (has(asked, k) and not has(pending, k) and @has_moved(x + 2 * k))
    }

    decreases pending

    id = ids[pending.trailing_zeros()]
    theirs = pending & lanes_where(k => ids[k] == id)
    warp = @warps[id]
    moved |= theirs & lanes_where(k => is_moving(warp, i32(x) + i32(2 * k), @y))
    pending &= ~theirs
  }

  moved
}

inline fn is_moving(warp: Warp, x: i32, y: Coordinate) -> Bool {
  claim result == has_moved(warp, x, y)

  motion = warp.motion(F32(x), F32(y))
  (motion.dx != 0) | (motion.dy != 0)
}

inline fn differ(a: u32, b: u32, tolerance: ColorTolerance) -> Bool {
  claim result == colors_differ(a, b, tolerance)

  close_bytes(a, b, tolerance) & close_bytes(a >> 8, b >> 8, tolerance) != top_bits
}

const top_bits: u32 = 0x8000_8000

// Compares bytes 0 and 2 at once, each in its own half of a word. A half keeps its top bit just if
// neither byte is further than the tolerance above the other.
inline fn close_bytes(a: u32, b: u32, tolerance: ColorTolerance) -> u32 {
  (ours, theirs) = (a & 0xff_00ff, b & 0xff_00ff)
  room = top_bits + u32(tolerance) * 0x1_0001
  (room + ours - theirs) & (room - ours + theirs) & top_bits
}
