// A *sliver* is a triangle that's thinner on the screen than a step of snapping. It may have no
// area, or be seen edge-on. A pixel that it covers can be far outside it, for its size, where its
// own plane means nothing. So that pixel shows a point on its longest edge.

import vectors { Vec2 }
import ./camera { Corners, ViewPoint }
import ./lanes { higher, lower }
import ./raster { subpixels }

// The inline functions have no branches, so that they can be run in each lane of a vector.

// One of a triangle's edges. The *apex* is the opposite corner, and is number 0, 1 or 2.
pub data Base { from: ViewPoint, to: ViewPoint, apex: ViewPoint, apex_number: u32 }

// The edge whose apex has the highest of three scores.
pub inline fn Base.by_score(corners: Corners, at_a: F64, at_b: F64, at_c: F64) -> Base {
  Corners { a, b, c } = corners
  is_a = (at_a > at_b) & (at_a > at_c)
  is_c = (not is_a) & (at_c > at_b)
  Base {
    from: if is_a { b } else if is_c { a } else { c },
    to: if is_a { c } else if is_c { b } else { a },
    apex: if is_a { a } else if is_c { c } else { b },
    apex_number: if is_a { 0 } else if is_c { 2 } else { 1 },
  }
}

// The longest edge of a sliver.
pub inline fn Base.of_sliver(corners: Corners) -> Base {
  // The two edges at the middle corner run the same way. That holds even behind the eye.
  (bc, ca, ab) = edge_normals(corners)
  Base.by_score(corners, ca.dot(ab), ab.dot(bc), bc.dot(ca))
}

// Its dot product with (x, y, 1) is 0 along the edge.
pub inline fn Base.line(self) -> ViewPoint { @from.cross(@to) }

// The rows for the weight of each end, divided by depth, at the point of the edge that's reached by
// going from a pixel along `way`.
pub inline fn Base.ends(self, way: Vec2<F64>) -> (ViewPoint, ViewPoint) {
  aside = ViewPoint.of(way, 0) * (1 / @line().xy().dot(way))
  (@to.cross(aside), aside.cross(@from))
}

// The edge that's opposite each corner, turned a quarter and scaled by the depths of its ends.
pub inline fn edge_normals(corners: Corners) -> (Vec2<F64>, Vec2<F64>, Vec2<F64>) {
  Corners { a, b, c } = corners
  (b.cross(c).xy(), c.cross(a).xy(), a.cross(b).xy())
}

// The longer of a vector's two parts.
pub inline fn span(way: Vec2<F64>) -> F64 { higher(way.x.abs(), way.y.abs()) }

// `most` is the nearness of the nearest point that's in view.
pub inline fn is_sliver(corners: Corners, most: F32) -> Bool {
  base = Base.of_sliver(corners)
  length = span(base.line().xy())
  volume = corners.volume().abs() * subpixels

  // No point is further from the edge than the volume, divided by its length and the point's depth.
  is_thin_in_view = volume * F64(most) <= length

  // The apex is the furthest, but only if all three corners are in front. A triangle that reaches
  // behind the eye can fill the screen, though its corners seem in line.
  is_in_front = lower(lower(corners.a.z, corners.b.z), corners.c.z) > 0
  is_thin_in_view | (is_in_front & (volume <= length * base.apex.z))
}

// The row for the nearness of the points that a triangle shows.
pub inline fn nearness_row(corners: Corners, most: F32) -> ViewPoint {
  own = corners.across() * (1 / corners.volume())
  of_edge = nearness_of_longest_edge(corners)
  if is_sliver(corners, most) { of_edge } else { own }
}

// Nothing changes across the edge.
inline fn nearness_of_longest_edge(corners: Corners) -> ViewPoint {
  base = Base.of_sliver(corners)
  (from, to) = base.ends(base.line().xy())
  from + to
}

// A row that's square to the triangle, and points away from the eye. One with no area has no normal
// of its own, so it's given the one that's square to its longest edge and faces the eye.
pub inline fn away_from_eye(corners: Corners) -> ViewPoint {
  Corners { a, b, c } = corners
  across = corners.across()
  noise = (b - a).max_abs_component() * (c - a).max_abs_component() * rounding
  own = if corners.volume() < 0 { -across } else { across }
  of_edge = nearness_of_longest_edge(corners)
  if across.max_abs_component() > noise { own } else { of_edge }
}

// A cross product that's a smaller share than this of its factors is taken to be 0.
const rounding = 1e-10
