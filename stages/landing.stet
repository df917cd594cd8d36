// Where a pixel's motion leads in the frame before, and which old pixel's color it would take.

import ./camera { Coordinate }
import ./lanes { Floats, Ints, Lane, Words, lanes }
import ./motion { Track, steps }

// A position in each lane, in steps. The old pixels around it are its *corners*, which are numbered
// 0 and 1 in the upper row, and 2 and 3 in the lower. On a center, they coincide.
pub data Landing { across: Ints = [0; lanes], down: Ints = [0; lanes] }

const lane_offsets: Floats = [0, 2, 4, 6, 8, 10, 12, 14, 16, 18, 20, 22, 24, 26, 28, 30]

// Follows the motion of every other pixel of a stretch, beginning at (x, y).
pub inline fn Landing.new(x: Coordinate, y: Coordinate, tracks: [Words; 16]) -> Landing {
  var landing = Landing {}
  for k in 0..lanes {
    motion = Track.unpack(j => tracks[j][k]).warp.motion(F32(x) + lane_offsets[k], F32(y))
    landing.across[k] = i32(x * steps) + i32(2 * k * steps) + motion.dx
    landing.down[k] = i32(y * steps) + motion.dy
  }

  landing
}

// The column or row on either side of a position.
pub inline fn before(position: i32) -> i32 { position >> 4 }
pub inline fn after(position: i32) -> i32 { before(position) + min(past(position), 1) }

pub inline fn past(position: i32) -> i32 { position & (steps - 1) }
inline fn gap(position: i32) -> i32 { min(past(position), steps - past(position)) }

pub inline fn Landing.column(self, k: Lane, corner: Int) -> i32 {
  if corner % 2 == 0 { before(@across[k]) } else { after(@across[k]) }
}

pub inline fn Landing.row(self, k: Lane, corner: Int) -> i32 {
  if corner < 2 { before(@down[k]) } else { after(@down[k]) }
}

// Sets of corners.
pub const right_corners: u32 = 0b1010
pub const lower_corners: u32 = 0b1100

// `fresh` has a bit for each corner that was shaded. Returns the bit of the one whose color is to
// be taken, or 0. That's the nearest. If it was reused then those beside it had their turn in the
// checkerboard, so the nearer of those is tried.
pub inline fn choose(across: i32, down: i32, fresh: u32) -> u32 {
  // The color is never one that was itself reused.
  claim result & fresh == result
  claim result == 0 or result == 0b0001 or result == 0b0010 or result == 0b0100 or result == 0b1000

  // It's less than a pixel away, so on a pixel's center only that pixel will do.
  claim if past(across) == 0 { result & right_corners == 0 }
  claim if past(down) == 0 { result & lower_corners == 0 }

  // A color is found whenever the corners that were shaded make a checkerboard, unless the position
  // is on a center.
  claim if (fresh == 0b0110 or fresh == 0b1001) and (past(across) != 0 or past(down) != 0) {
    result != 0
  }

  claim if past(across) == 0 and past(down) == 0 { result == fresh & 0b0001 }

  (is_right, is_lower) = (past(across) > steps / 2, past(down) > steps / 2)
  in_row: u32 = if is_right { 0b0010 } else { 0b0001 }
  nearest = if is_lower { in_row << 2 } else { in_row }
  beside = if is_right { nearest >> 1 } else { nearest << 1 }
  opposite = if is_lower { nearest >> 2 } else { nearest << 2 }
  second = if gap(across) < gap(down) {
    opposite
  } else if past(across) == 0 {
    nearest
  } else {
    beside
  }

  fresh & (if fresh & nearest != 0 { nearest } else { second })
}
