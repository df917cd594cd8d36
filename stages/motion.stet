// Where each point on the screen was in the frame before.

import vectors { vec2 }
import extra/space { Mat3 }
import ./camera { Corners, View }
import ./face { Face, Nearness, backdrop }
import ./plane { Plane }

// Motion is measured in this many steps to a pixel, so that following it takes no rounding.
pub const steps = 16

// A move of this many steps leaves even the largest frame. Longer ones are cut to it.
const lost = 32_768 * steps

pub type Offset = i32 where -lost <= it <= lost

// The way from a pixel's center back to where the same point was in the frame before.
pub data Motion { dx: Offset, dy: Offset }

pub const no_motion = Motion { dx: 0, dy: 0 }

pub fn Motion.is_known(self) -> Bool { -lost < @dx < lost and -lost < @dy < lost }

// A flat face's point at pixel p was at (x.at(p), y.at(p)) / w.at(p), or behind the eye if w isn't
// positive there.
pub data Warp { x: Plane, y: Plane, w: Plane }

// This gives no motion at all, so that no rounding error can disturb a still scene.
pub const still_warp = Warp {
  x: Plane { per_x: 1, per_y: 0, at_origin: 0 },
  y: Plane { per_x: 0, per_y: 1, at_origin: 0 },
  w: Plane.flat(1),
}

inline fn Warp.of_rows(rows: Mat3<F64>) -> Warp {
  Warp { x: Plane.of_row(rows.x), y: Plane.of_row(rows.y), w: Plane.of_row(rows.z) }
}

pub inline fn Warp.motion(self, x: F32, y: F32) -> Motion {
  w = @w.at(x, y)
  scale = if w > 0 { 1 / w } else { F32.nan() }
  Motion { dx: offset(@x.at(x, y) * scale - x), dy: offset(@y.at(x, y) * scale - y) }
}

// Whether a step of one pixel from here, in some direction, spans less than half a pixel of the
// frame before.
pub inline fn Warp.is_too_coarse(self, x: F32, y: F32) -> Bool {
  w = @w.at(x, y)
  scale = if w > 0 { 1 / w } else { F32.nan() }
  (old_x, old_y) = (@x.at(x, y) * scale, @y.at(x, y) * scale)

  // What a step across and a step down span there.
  across = vec2(@x.per_x - old_x * @w.per_x, @y.per_x - old_y * @w.per_x) * scale
  down = vec2(@x.per_y - old_x * @w.per_y, @y.per_y - old_y * @w.per_y) * scale

  // These are the sum and the product of the squares of the shortest and the longest span. If the
  // sum isn't too small for both to reach 1/4, then one falls short just if they're on either side.
  sum = across.dot(across) + down.dot(down)
  product = across.cross(down) * across.cross(down)
  (sum < 0.5) | (product + 0.0625 < 0.25 * sum)
}

// What the frame before should show where a face was.
pub data Expectation {
  // The face's nearness over the screen of the frame before. Comparing each old pixel with the
  // plane, and not with one number, lets the tolerance be tight even on ground that's seen at a
  // grazing angle.
  nearness: Nearness,
  // The number that its object had in that frame.
  object: u32,
  is_still: Bool,
  // Whether this object, and this side of it, was in the frame before.
  was_there: Bool,
}

// The nearness of a still face is held to its range, so that it's sure to equal what it was.
pub inline fn Expectation.nearness_at(self, x: F32, y: F32) -> F32 {
  if @is_still { @nearness.at(x, y) } else { @nearness.plane.at(x, y) }
}

// How a face has moved on the screen since the frame before.
pub data Track { expects: Expectation, warp: Warp }

pub inline fn Track.unseen(face: Face) -> Track {
  Track {
    expects: Expectation {
      nearness: face.nearness,
      object: face.object,
      is_still: false,
      was_there: false,
    },
    warp: Warp { ..still_warp, w: Plane.flat(0) },
  }
}

pub inline fn Track.still(object: u32, face: Face) -> Track {
  Track {
    expects: Expectation { nearness: face.nearness, object, is_still: true, was_there: true },
    warp: still_warp,
  }
}

inline fn Track.moved(object: u32, rows: Mat3<F64>, plane: Plane) -> Track {
  nearness = Nearness { plane, least: 0, most: 0 }
  Track {
    expects: Expectation { nearness, object, is_still: false, was_there: true },
    warp: Warp.of_rows(rows),
  }
}

// `now` and `before` are the corners of a triangle in the two frames, which have to show
// the same side of it.
pub inline fn Track.of_triangle(object: u32, now: Corners, before: Corners) -> Track {
  // A pixel leads to the corners' weights, and those lead to the point between the old corners.
  to_weights = Mat3 { x: now.across(), y: now.c.cross(now.a), z: now.a.cross(now.b) } / now.volume()
  from_weights = Mat3 { x: before.a, y: before.b - before.a, z: before.c - before.a }
  rows = to_weights.times(from_weights.transpose())
  Track.moved(object, rows, Plane.of_row(before.across() / before.volume()))
}

// The background is infinitely far away, so only a turn or a zoom moves it.
pub fn Track.of_background(now: View, before: View) -> Track {
  if now.to_view == before.to_view { return Track.still(backdrop.object, backdrop) }

  Track.moved(backdrop.object, before.to_view.times(now.to_ray).transpose(), Plane.flat(0))
}

pub type PackedTrack = [u32; 16]

// A packed track begins with this many words for its Expectation.
pub const expectation_size = 7

pub inline fn Expectation.unpack(word: fn(Int) -> u32) -> Expectation {
  Expectation {
    nearness: Nearness.unpack(word),
    object: word(5),
    is_still: word(6) & 1 != 0,
    was_there: word(6) & 2 != 0,
  }
}

pub inline fn Track.unpack(word: fn(Int) -> u32) -> Track {
  Track {
    expects: Expectation.unpack(word),
    warp: Warp { x: Plane.unpack(word, 7), y: Plane.unpack(word, 10), w: Plane.unpack(word, 13) },
  }
}

pub inline fn Track.of(packed: PackedTrack) -> Track { Track.unpack(j => packed[j]) }

pub inline fn Track.pack(self, put: fn(Int, u32)) {
  @expects.nearness.pack(put)
  put(5, @expects.object)
  put(
    6,
    (if @expects.is_still { u32(1) } else { 0 }) | (if @expects.was_there { u32(2) } else { 0 }),
  )
  @warp.x.pack(put, 7)
  @warp.y.pack(put, 10)
  @warp.w.pack(put, 13)
}

pub inline fn Track.packed(self) -> PackedTrack {
  claim identical(Track.of(result), self)

  var packed = [u32(0); 16]
  @pack((j, word) => { packed[j] = word })
  packed
}

// NaN becomes -lost.
inline fn offset(pixels: F32) -> Offset {
  i32((pixels * steps).round_half_even().to_int_clamped(-lost, lost))
}
