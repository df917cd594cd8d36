// Where each point on the screen was in the frame before.

import extra/space { Mat3 }
import ./camera { Coordinate, View, ViewPoint }
import ./plane { Plane }

// Motion is measured in this many steps to a pixel, so that following it takes no rounding.
pub const steps = 16

// A move of this many steps leaves even the largest frame. Longer ones are cut to it.
const lost = 32_768 * steps

pub type Offset = i32 where -lost <= it <= lost

// The way from a pixel's center back to where the same point was in the frame before.
pub data Motion { dx: Offset, dy: Offset }

pub const no_motion = Motion { dx: 0, dy: 0 }
pub const unknown_motion = Motion { dx: -lost, dy: -lost }

pub fn Motion.is_known(self) -> Bool { -lost < @dx < lost and -lost < @dy < lost }

// How a face has moved on the screen since the frame before. `:still` is a case of its own so that
// no rounding error can disturb a still scene.
pub type Past = unseen | still | moved(Warp)

// A flat face's point at pixel p was at (x.at(p), y.at(p)) / w.at(p), or behind the eye if w isn't
// positive there.
pub data Warp {
  x: Plane,
  y: Plane,
  w: Plane,
  // The face's nearness over the screen of the frame before.
  nearness: Plane,
}

// `now` and `before` are a triangle's corners in the two frames.
pub fn Past.of_triangle(now: [ViewPoint; 3], before: [ViewPoint; 3]) -> Past {
  if now == before { return :still }

  across = (now[1] - now[0]).cross(now[2] - now[0])
  across_before = (before[1] - before[0]).cross(before[2] - before[0])
  volume = across.dot(now[0])
  volume_before = across_before.dot(before[0])

  // If the other side was showing then this one is newly uncovered, though its depth would agree.
  if volume.sign() != volume_before.sign() { return :unseen }

  // A pixel leads to the corners' weights, and those lead to the point between the old corners.
  to_weights = Mat3 { x: across, y: now[2].cross(now[0]), z: now[0].cross(now[1]) } / volume
  from_weights = Mat3 { x: before[0], y: before[1] - before[0], z: before[2] - before[0] }
  rows = to_weights.times(from_weights.transpose())
  :moved(Warp.of_rows(rows, Plane.of_row(across_before / volume_before)))
}

// The background is infinitely far away, so only a turn or a zoom moves it.
pub fn Past.of_background(now: View, before: View) -> Past {
  if now.to_view == before.to_view { return :still }

  :moved(Warp.of_rows(before.to_view.times(now.to_ray).transpose(), Plane.flat(0)))
}

fn Warp.of_rows(rows: Mat3<F64>, nearness: Plane) -> Warp {
  Warp { x: Plane.of_row(rows.x), y: Plane.of_row(rows.y), w: Plane.of_row(rows.z), nearness }
}

// Writes the motion of a run of pixels that all show this face, and begin at (left, y).
pub inline fn Past.fill(self, left: Size, y: Coordinate, edit motions: [Motion]) {
  require left + motions.size <= 32_768

  match self {
    :unseen => motions.fill(unknown_motion)
    :still => motions.fill(no_motion)
    :moved(warp) => for i in 0..motions.size {
      motions[i] = warp.motion(F32(i32(left + i)), F32(y))
    }
  }
}

inline fn Warp.motion(self, x: F32, y: F32) -> Motion {
  w = @w.at(x, y)
  scale = if w > 0 { 1 / w } else { F32.nan() }
  Motion { dx: offset(@x.at(x, y) * scale - x), dy: offset(@y.at(x, y) * scale - y) }
}

// NaN becomes -lost.
inline fn offset(pixels: F32) -> Offset {
  i32((pixels * steps).round_half_even().to_int_clamped(-lost, lost))
}
