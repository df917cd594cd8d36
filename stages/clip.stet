// Cuts triangles down to what the camera can see, and snaps their corners to the screen.

import ./camera { Side, View, ViewPoint }
import ./lanes { Mask, Points, lanes_where }
import ./raster { Point, Snapped, subpixels }

type Boundary = near | left | right | top | bottom

// This is negative beyond the boundary, and is linear in the point.
inline fn clearance(view: View, boundary: Boundary, point: ViewPoint) -> F64 {
  match boundary {
    :near => point.z - view.near
    :left => point.x + 0.5 * point.z
    :right => (F64(view.width) - 0.5) * point.z - point.x
    :top => point.y + 0.5 * point.z
    :bottom => (F64(view.height) - 0.5) * point.z - point.y
  }
}

// Returns the lanes whose triangles reach beyond some boundary, and those that are wholly beyond
// one.
pub inline fn sort_out(view: View, a: Points, b: Points, c: Points) -> (Mask, Mask) {
  near = lanes_beyond(view, :near, a, b, c)
  (left, right) = (lanes_beyond(view, :left, a, b, c), lanes_beyond(view, :right, a, b, c))
  (top, bottom) = (lanes_beyond(view, :top, a, b, c), lanes_beyond(view, :bottom, a, b, c))
  (near.0 | left.0 | right.0 | top.0 | bottom.0, near.1 | left.1 | right.1 | top.1 | bottom.1)
}

inline fn lanes_beyond(
  view: View,
  boundary: Boundary,
  a: Points,
  b: Points,
  c: Points,
) -> (Mask, Mask) {
  first = lanes_where(k => clearance(view, boundary, a.at(k)) < 0)
  second = lanes_where(k => clearance(view, boundary, b.at(k)) < 0)
  third = lanes_where(k => clearance(view, boundary, c.at(k)) < 0)
  (first | second | third, first & second & third)
}

// Returns the corners of the part of a triangle that's in view, in order around it.
pub fn visible_part(view: View, triangle: [ViewPoint; 3]) -> List<ViewPoint> {
  var polygon = copy triangle[..], kept = List<ViewPoint>()
  for boundary in Boundary.all {
    if polygon.all(corner => clearance(view, boundary, corner) >= 0) { continue }

    kept.clear()
    for i, from in polygon {
      to = polygon[(i + 1) % polygon.size]
      from_is_inside = clearance(view, boundary, from) >= 0
      to_is_inside = clearance(view, boundary, to) >= 0
      if from_is_inside { kept.push(from) }
      if from_is_inside and not to_is_inside { kept.push(cut(view, boundary, from, to)) }
      if to_is_inside and not from_is_inside { kept.push(cut(view, boundary, to, from)) }
    }

    swap(edit polygon, edit kept)
  }

  polygon
}

// Always starts from the inner end, so two triangles that share an edge round it the same way.
fn cut(view: View, boundary: Boundary, inner: ViewPoint, outer: ViewPoint) -> ViewPoint {
  room = clearance(view, boundary, inner)
  point = inner + (outer - inner) * (room / (room - clearance(view, boundary, outer)))

  // On a very long edge, rounding could otherwise leave the point behind the eye.
  ViewPoint { ..point, z: max(point.z, view.near) }
}

// The least and the most nearness of a part that's in view, unless it's empty.
pub fn nearness_range(polygon: [ViewPoint]) -> (F32, F32)? {
  var nearest = (try polygon.first()).z, farthest = nearest
  for corner in polygon[1..] {
    (nearest, farthest) = (min(nearest, corner.z), max(farthest, corner.z))
  }

  (F32(1 / farthest), F32(1 / nearest))
}

// Where a point that's in view falls on the screen.
pub inline fn snap(view: View, point: ViewPoint) -> Point {
  scale = subpixels / point.z
  Point {
    x: snap_within(point.x * scale, view.width),
    y: snap_within(point.y * scale, view.height),
  }
}

// A point that was cut at the frame's edge may be past it by a rounding error.
inline fn snap_within(position: F64, side: Side) -> Snapped {
  half = subpixels / 2
  i32(position.round_half_even().to_int_clamped(-half, side * subpixels - half))
}
