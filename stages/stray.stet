// A *stray* is a pixel where a triangle's plane gives a depth that the triangle doesn't have within
// that pixel's square. Snapping can cover a center that's just outside the triangle, and an F32's
// rounding shifts the plane a little. A stray is drawn as a face of its own, whose nearness is held
// to what the triangle has there.

import ./camera { Corners, View, ViewPoint }
import ./clip
import ./face { Nearness }
import ./lanes { higher, lower }
import ./plane { Plane }
import ./raster { Cursor, Point, subpixels }

// A stray is always within this many steps of an edge, which is more than snapping and rounding add
// up to. That part of a triangle is its *rim*.
pub inline fn rim_width(view: View) -> F32 { 0.5 + F32(max(view.width, view.height)) / 8192 }

// A snapped corner.
pub data End { x: F32, y: F32, nearness: F32 }

fn End.new(corner: ViewPoint, snapped: Point) -> End {
  End { x: F32(snapped.x), y: F32(snapped.y), nearness: F32(1 / corner.z) }
}

// A depth that's off by less than this share is put down to rounding.
const rounding: F32 = 1.5e-5

// Whether an edge calls for a search of the rim, which few do. If every edge is steep, then any
// depth that the plane has on the rim is met within half a pixel along them, unless it's beyond the
// face's range. That range also takes care of an edge whose ends are level. This has no branches,
// so that it can be run in each lane of a vector.
pub inline fn edge_may_have_strays(view: View, plane: Plane, from: End, to: End) -> Bool {
  error = (plane.per_x.abs() + plane.per_y.abs()) * (rim_width(view) / subpixels)
  rise = (to.nearness - from.nearness).abs()
  half_pixels = higher((to.x - from.x).abs(), (to.y - from.y).abs()) * (2.0 / subpixels)
  (rise < error * half_pixels) & (lower(rise, error) > rounding * lower(from.nearness, to.nearness))
}

// The same, for any edge of the part of a triangle that's in view.
pub fn outline_may_have_strays(
  view: View,
  plane: Plane,
  part: [ViewPoint],
  snapped: [Point],
) -> Bool {
  for i in 0..part.size {
    j = if i == 0 { part.size - 1 } else { i - 1 }
    if edge_may_have_strays(view, plane, End(part[j], snapped[j]), End(part[i], snapped[i])) {
      return true
    }
  }

  false
}

// The nearness for the pixel's own face, or none if it isn't a stray.
pub fn nearness_at(view: View, corners: Corners, own: Nearness, at: Cursor) -> Nearness? {
  // The pixel's square is treated as a frame of its own.
  shift = ViewPoint { x: F64(at.x), y: F64(at.y), z: 0 }
  Corners { a, b, c } = corners
  square = View { ..view, width: 1, height: 1 }
  part = clip.visible_part(square, [a - shift * a.z, b - shift * b.z, c - shift * c.z])
  (least, most) = try clip.nearness_range(part)
  held = Nearness { ..own, least: own.held(least), most: own.held(most) }
  (x, y) = (F32(at.x), F32(at.y))
  if held.at(x, y) == own.at(x, y) { none } else { held }
}
