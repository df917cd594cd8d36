// How much each of a triangle's corners counts at a pixel.
//
// A plane for each corner won't do. Snapping can cover a center that's just outside the triangle,
// and an F32's rounding shifts each plane a little. If the triangle is thin, either error is a
// large share of a weight, and would move the point far along it. So a point is first found on a
// long edge, and then moved straight across toward the pixel, as far as the triangle reaches.

import shading { Vec3, vec3 }
import vectors { Vec2, vec2 }
import ./camera { Corners, View, ViewPoint }
import ./lanes { higher, lower }
import ./plane { Plane }
import ./sliver { Base, edge_normals, is_sliver, span }

// The three planes give weights that have yet to be divided by their total.
pub data Weights {
  // The weights of the base's deeper end and its other, at the point on the base.
  deep: Plane,
  shallow: Plane,
  // The apex's weight at the pixel.
  apex: Plane,
  // What each end loses on the way across, as a share of what the apex gains.
  deep_share: F32,
  shallow_share: F32,
  // The apex's number, plus 4 if the shallow end is the corner after it.
  order: u32,
  // The planes count from the pixel where the base begins, since a long edge that passes close to
  // the eye would magnify the rounding of larger numbers. Its column is in the lower 16 bits.
  origin: u32,
}

// `most` is the face's greatest nearness. This has no branches, so that it can be run in each lane
// of a vector.
pub inline fn Weights.new(view: View, corners: Corners, most: F32) -> Weights {
  is_thin = is_sliver(corners, most)
  (of_sliver, long) = (Base.of_sliver(corners), long_edge(view, corners))

  // An edge is no use if it's behind the eye, or all but passes through it.
  is_useful = (higher(of_sliver.from.z, of_sliver.to.z) > 0)
    & (span(of_sliver.line().xy()) > 0.01 * span(long.line().xy()))
  base = if is_thin & is_useful { of_sliver } else { long }
  (square, slanted) = (base.line().xy(), way_across(corners))
  (from, to) = base.ends(if is_thin { square } else { slanted })
  is_reversed = base.to.z > base.from.z
  (deep, shallow) = (if is_reversed { to } else { from }, if is_reversed { from } else { to })
  apex = base.line() * (if is_thin { 0 } else { 1 / corners.volume() })

  // The total is then at most 1 in view, whatever the scene's scale.
  scale = 1 / F64(most)
  start = base.from.xy() * (1 / base.from.z)
  (x, y) = (place(start.x), place(start.y))
  origin = ViewPoint { x: F64(x), y: F64(y), z: 1 }
  Weights {
    deep: counted_from(origin, deep * scale),
    shallow: counted_from(origin, shallow * scale),
    apex: counted_from(origin, apex * scale),
    deep_share: F32(deep.dot(base.apex)),
    shallow_share: F32(shallow.dot(base.apex)),
    order: base.apex_number | (if is_reversed { 4 } else { 0 }),
    origin: u32(x) | (u32(y) << 16),
  }
}

inline fn place(position: F64) -> i32 { i32(F32(position).to_int_clamped(0, 32_767)) }

inline fn counted_from(origin: ViewPoint, row: ViewPoint) -> Plane {
  Plane.of_row(ViewPoint { ..row, z: row.dot(origin) })
}

// The longest edge on the screen that isn't behind the eye. A corner that's far outside the frame
// counts as being close to it, since planes that were based out there would lose their precision.
inline fn long_edge(view: View, corners: Corners) -> Base {
  Corners { a, b, c } = corners
  (bc, ca, ab) = edge_normals(corners)
  per_side = 1 / F64(max(view.width, view.height))
  Base.by_score(
    corners,
    if higher(b.z, c.z) > 0 { span(bc) * size(a, per_side) } else { -1 },
    if higher(c.z, a.z) > 0 { span(ca) * size(b, per_side) } else { -1 },
    if higher(a.z, b.z) > 0 { span(ab) * size(c, per_side) } else { -1 },
  )
}

// For a point that's in view, this is its depth.
inline fn size(point: ViewPoint, per_side: F64) -> F64 {
  higher(point.z.abs(), span(point.xy()) * per_side)
}

// A way on the screen that's well out of line with all three edges, so that a center that's just
// outside any of them is soon brought in. Each edge rules out at most one of the four.
inline fn way_across(corners: Corners) -> Vec2<F64> {
  (bc, ca, ab) = edge_normals(corners)
  var found = vec2(1.0, -1.0)
  for way in [vec2(1.0, 1.0), vec2(0.0, 1.0), vec2(1.0, 0.0)] {
    found = if crosses(way, bc) & crosses(way, ca) & crosses(way, ab) { way } else { found }
  }

  found
}

inline fn crosses(way: Vec2<F64>, normal: Vec2<F64>) -> Bool {
  4 * normal.dot(way).abs() >= normal.x.abs() + normal.y.abs()
}

pub inline fn Weights.at(self, x: F32, y: F32) -> Vec3 {
  (across, down) = (x - F32(i32(@origin & 0xffff)), y - F32(i32(@origin >> 16)))
  (on_deep, on_shallow) = (@deep.at(across, down), @shallow.at(across, down))

  // Past a corner, the way across misses the triangle, and this finds that corner. The deeper end
  // goes first, and never has quite no weight, so that it isn't a corner that's behind the eye.
  within_deep = held(higher(@apex.at(across, down), 0), on_deep, @deep_share)
  apex = at_least(0, held(within_deep, on_shallow, @shallow_share))
  deep = at_least(F32.smallest_normal(), on_deep - @deep_share * apex)
  shallow = at_least(0, on_shallow - @shallow_share * apex)

  (is_a, is_b, is_reversed) = (@order & 3 == 0, @order & 3 == 1, @order & 4 != 0)
  (from, to) = (if is_reversed { shallow } else { deep }, if is_reversed { deep } else { shallow })
  vec3(
    if is_a { apex } else if is_b { to } else { from },
    if is_a { from } else if is_b { apex } else { to },
    if is_a { to } else if is_b { from } else { apex },
  ) * (1 / (deep + shallow + apex))
}

// The apex's weight, or if that would leave an end with less than none, what leaves it just none.
inline fn held(apex: F32, end: F32, share: F32) -> F32 {
  limit = end / share
  if (end < share * apex) & (limit < F32.infinity()) { limit } else { apex }
}

// A plane can overflow in a scene that mixes numbers of every size, and the total mustn't.
inline fn at_least(least: F32, weight: F32) -> F32 { lower(higher(weight, least), 1e30) }

pub inline fn Weights.unpack(word: fn(Int) -> u32) -> Weights {
  Weights {
    deep: Plane.unpack(word, 0),
    shallow: Plane.unpack(word, 3),
    apex: Plane.unpack(word, 6),
    deep_share: F32.from_bits(word(9)),
    shallow_share: F32.from_bits(word(10)),
    order: word(11),
    origin: word(12),
  }
}

pub inline fn Weights.pack(self, put: fn(Int, u32)) {
  @deep.pack(put, 0)
  @shallow.pack(put, 3)
  @apex.pack(put, 6)
  put(9, @deep_share.bits())
  put(10, @shallow_share.bits())
  put(11, @order)
  put(12, @origin)
}
