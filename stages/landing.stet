// Where a pixel's motion leads in the frame before, and which old pixel's color it would take.

import ./camera { Coordinate }
import ./lanes { Ints, Lane, Mask, Words, has, lanes, lanes_where }
import ./motion { Track, Warp, steps }

// A position in each lane, in steps. The old pixels around it are its *corners*, which are numbered
// 0 and 1 in the upper row, and 2 and 3 in the lower. On a center, they coincide.
pub data Landing { across: Ints = [0; lanes], down: Ints = [0; lanes] }

// One such position.
pub spec data Spot { across: Int, down: Int }

// Where the motion of the pixel at (x, y) leads.
pub spec fn Spot.of(warp: Warp, x: Int, y: Int) -> Spot {
  opaque
  motion = warp.motion(F32(x), F32(y))
  Spot { across: x * steps + motion.dx, down: y * steps + motion.dy }
}

// Whether the frame before is too coarse to give the pixel at (x, y) a color.
pub spec fn is_too_coarse(warp: Warp, x: Int, y: Int) -> Bool {
  opaque
  warp.is_too_coarse(F32(x), F32(y))
}

pub spec fn Spot.column(self, corner: Int) -> Int {
  if corner % 2 == 0 { @across.floor_div(steps) } else { (@across + steps - 1).floor_div(steps) }
}

pub spec fn Spot.row(self, corner: Int) -> Int {
  if corner < 2 { @down.floor_div(steps) } else { (@down + steps - 1).floor_div(steps) }
}

// Whether a pixel's center is less than a pixel away, both across and down.
pub spec fn Spot.is_by(self, x: Int, y: Int) -> Bool {
  (x * steps - @across).abs() < steps and (y * steps - @down).abs() < steps
}

pub spec fn Spot.is_on_center(self) -> Bool {
  @across.floor_mod(steps) == 0 and @down.floor_mod(steps) == 0
}

pub spec fn Landing.spot(self, k: Lane) -> Spot { Spot { across: @across[k], down: @down[k] } }

// Follows the motion of every other pixel of a stretch, beginning at (x, y).
pub inline fn Landing.new(x: Coordinate, y: Coordinate, tracks: [Words; 16]) -> Landing {
  claim every k in 0..lanes {
    result.spot(k) == Spot.of(Track.unpack(j => tracks[j][k]).warp, x + 2 * k, y)
  }

  var landing = Landing {}
  for k in 0..lanes {
    motion = Track.unpack(j => tracks[j][k]).warp.motion(F32(i32(x) + i32(2 * k)), F32(y))
    landing.across[k] = i32(x * steps) + i32(2 * k * steps) + motion.dx
    landing.down[k] = i32(y * steps) + motion.dy
  }

  landing
}

// The lanes of that stretch for which the frame before is too coarse.
pub inline fn coarse_lanes(x: Coordinate, y: Coordinate, tracks: [Words; 16]) -> Mask {
  claim every k in 0..lanes {
    has(result, k) == is_too_coarse(Track.unpack(j => tracks[j][k]).warp, x + 2 * k, y)
  }

  lanes_where(k => {
    Track.unpack(j => tracks[j][k]).warp.is_too_coarse(F32(i32(x) + i32(2 * k)), F32(y))
  })
}

// The column or row on either side of a position.
pub inline fn before(position: i32) -> i32 { position >> 4 }
pub inline fn after(position: i32) -> i32 { before(position) + min(past(position), 1) }

pub inline fn past(position: i32) -> i32 { position & (steps - 1) }
inline fn gap(position: i32) -> i32 { min(past(position), steps - past(position)) }

internal inline fn Landing.column(self, k: Lane, corner: Int) -> i32 {
  proved require 0 <= corner
  claim result == @spot(k).column(corner)

  if corner % 2 == 0 { before(@across[k]) } else { after(@across[k]) }
}

pub inline fn Landing.row(self, k: Lane, corner: Int) -> i32 {
  claim result == @spot(k).row(corner)

  if corner < 2 { before(@down[k]) } else { after(@down[k]) }
}

// Sets of corners.
pub const right_corners: u32 = 0b1010
pub const lower_corners: u32 = 0b1100

pub spec fn Spot.nearest(self) -> Int {
  claim 0 <= result < 4

  Int(@across.floor_mod(steps) > steps / 2) + 2 * Int(@down.floor_mod(steps) > steps / 2)
}

// The nearer of the two corners that are next to the nearest, which is that one again on a center.
pub spec fn Spot.second(self) -> Int {
  claim 0 <= result < 4

  (across, down) = (@across.floor_mod(steps), @down.floor_mod(steps))
  if min(across, steps - across) < min(down, steps - down) {
    (@nearest() + 2) % 4
  } else if across == 0 {
    @nearest()
  } else if @nearest() % 2 == 0 {
    @nearest() + 1
  } else {
    @nearest() - 1
  }
}

// `fresh` has a bit for each corner that was shaded. Returns the bit of the one whose color is to
// be taken, or 0. That's the nearest. If it was reused then those beside it had their turn in the
// checkerboard, so the nearer of those is tried.
pub inline fn choose(across: i32, down: i32, fresh: u32) -> u32 {
  // The color is never one that was itself reused.
  claim result & fresh == result
  claim result == 0 or result == 0b0001 or result == 0b0010 or result == 0b0100 or result == 0b1000

  // It's less than a pixel away, so on a pixel's center only that pixel will do.
  claim if past(across) == 0 { result & right_corners == 0 }
  claim if past(down) == 0 { result & lower_corners == 0 }

  // A color is found whenever the corners that were shaded make a checkerboard, unless the position
  // is on a center.
  claim if (fresh == 0b0110 or fresh == 0b1001) and (past(across) != 0 or past(down) != 0) {
    result != 0
  }

  claim if past(across) == 0 and past(down) == 0 { result == fresh & 0b0001 }

  spec spot = Spot { across, down }
  claim result
    == if has_bit(fresh, spot.nearest()) {
      1 << spot.nearest()
    } else if has_bit(fresh, spot.second()) {
      1 << spot.second()
    } else {
      0
    }

  (is_right, is_lower) = (past(across) > steps / 2, past(down) > steps / 2)
  in_row: u32 = if is_right { 0b0010 } else { 0b0001 }
  nearest = if is_lower { in_row << 2 } else { in_row }
  beside = if is_right { nearest >> 1 } else { nearest << 1 }
  opposite = if is_lower { nearest >> 2 } else { nearest << 2 }
  second = if gap(across) < gap(down) {
    opposite
  } else if past(across) == 0 {
    nearest
  } else {
    beside
  }

  fresh & (if fresh & nearest != 0 { nearest } else { second })
}
