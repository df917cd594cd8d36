// A *sliver* is a triangle that's thinner on the screen than a step of snapping. It may have no
// area, or be seen edge-on. A pixel that it covers can be far outside it, for its size, where its
// own plane means nothing. So that pixel shows a point on its longest edge.

import vectors { vec3 }
import ./camera { Corners, ViewPoint }
import ./lanes { higher, lower }
import ./raster { subpixels }

// The inline functions have no branches, so that they can be run in each lane of a vector.

// `most` is the nearness of the nearest point that's in view.
pub inline fn is_sliver(corners: Corners, most: F32) -> Bool {
  Corners { a, b, c } = corners
  (bc, ca, ab) = (span(b, c), span(c, a), span(a, b))
  volume = corners.volume().abs() * subpixels

  // No point is further from an edge than the volume, divided by the span and the point's depth.
  is_thin_in_view = volume * F64(most) <= higher(higher(bc, ca), ab)

  // The opposite corner is the furthest, but only if all three are in front. A triangle that
  // reaches behind the eye can fill the screen, though its corners seem in line.
  is_in_front = lower(lower(a.z, b.z), c.z) > 0
  is_thin_in_view | (is_in_front & (volume <= higher(higher(bc * a.z, ca * b.z), ab * c.z)))
}

// An edge's width or height on the screen, whichever is more, times the depths of its ends.
inline fn span(from: ViewPoint, to: ViewPoint) -> F64 {
  line = from.cross(to)
  higher(line.x.abs(), line.y.abs())
}

// The rows of a triangle's planes: each corner's weight divided by depth, and the sum of those.
pub data Rows { first: ViewPoint, second: ViewPoint, third: ViewPoint, nearness: ViewPoint }

pub inline fn Rows.new(corners: Corners, most: F32) -> Rows {
  Corners { a, b, c } = corners
  scale = 1 / corners.volume()
  own = Rows {
    first: b.cross(c) * scale,
    second: c.cross(a) * scale,
    third: a.cross(b) * scale,
    nearness: corners.across() * scale,
  }

  edge = Rows.of_longest_edge(corners)
  if is_sliver(corners, most) { edge } else { own }
}

// Whether the planes are finite, once the rows are rounded.
pub fn Rows.are_finite(self) -> Bool {
  [@first, @second, @third, @nearness].all(row => row.to_f32().is_finite())
}

inline fn Rows.of_longest_edge(corners: Corners) -> Rows {
  Corners { a, b, c } = corners

  // The two edges at the middle corner run the same way. That holds even behind the eye.
  (ab, bc, ca) = (a.cross(b).xy(), b.cross(c).xy(), c.cross(a).xy())
  (at_a, at_b, at_c) = (ca.dot(ab), ab.dot(bc), bc.dot(ca))
  skips_a = (at_a > at_b) & (at_a > at_c)
  skips_c = (not skips_a) & (at_c > at_b)
  from = if skips_a { b } else { a }
  to = if skips_c { b } else { c }

  // Nothing changes across the edge.
  line = from.cross(to).xy()
  aside = vec3(line.x, line.y, 0) * (1 / line.dot(line))
  (of_from, of_to, nothing) = (to.cross(aside), aside.cross(from), ViewPoint.zero())
  Rows {
    first: if skips_a { nothing } else { of_from },
    second: if skips_a { of_from } else if skips_c { of_to } else { nothing },
    third: if skips_c { nothing } else { of_to },
    nearness: of_from + of_to,
  }
}

// A row that's square to the triangle, and points away from the eye. One with no area has no normal
// of its own, so it's given the one that's square to its longest edge and faces the eye.
pub inline fn away_from_eye(corners: Corners, rows: Rows) -> ViewPoint {
  Corners { a, b, c } = corners
  across = corners.across()
  noise = (b - a).max_abs_component() * (c - a).max_abs_component() * rounding
  own = if corners.volume() < 0 { -across } else { across }
  if across.max_abs_component() > noise { own } else { rows.nearness }
}

// A cross product that's a smaller share than this of its factors is taken to be 0.
const rounding = 1e-10
