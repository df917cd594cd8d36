// Fills triangles into a band of rows, keeping the nearest at each pixel.
//
// Depth is kept as *nearness*, which is 1 / depth. That's linear across a triangle on the screen,
// and is 0 for the background.

import ./camera { Coordinate, Side }
import ./plane { Plane }

// Corners are snapped to this many steps in a pixel. Coverage is then worked out exactly, so two
// triangles that share an edge leave no crack.
pub const subpixels = 256

// The rows that one core rasterizes at a time. They stay in its cache until it's done with them.
pub const band_rows = 16

pub type Snapped = i32 where -subpixels <= it <= 32_768 * subpixels
pub data Point { x: Snapped, y: Snapped }

// A triangle's nearness. Snapping can cover a pixel that's just outside the true triangle, where
// the plane of one that's seen almost edge-on may be wildly off, so it's held to the corners'
// range.
pub data Nearness { plane: Plane, least: F32, most: F32 }

// A triangle on the screen, which is all or part of one face.
pub type Patch {
  top: Point,
  middle: Point,
  bottom: Point,
  nearness: Nearness,
  pub readonly face: u32,
} where top.y <= middle.y <= bottom.y

pub fn Patch.new(a: Point, b: Point, c: Point, nearness: Nearness, face: u32) -> Patch {
  (upper, lower) = if a.y <= b.y { (a, b) } else { (b, a) }
  if c.y < upper.y {
    Patch { top: c, middle: upper, bottom: lower, nearness, face }
  } else if c.y < lower.y {
    Patch { top: upper, middle: c, bottom: lower, nearness, face }
  } else {
    Patch { top: upper, middle: lower, bottom: c, nearness, face }
  }
}

// A patch may cover the rows from `first_row` up to, but not including, `end_row`.
pub fn Patch.first_row(self) -> Int { Int(@top.y).ceil_div(subpixels) }
pub fn Patch.end_row(self) -> Int { Int(@bottom.y).ceil_div(subpixels) }

pub inline fn Patch.is_between_centers(self) -> Bool {
  left = Int(min(@top.x, min(@middle.x, @bottom.x)))
  right = Int(max(@top.x, max(@middle.x, @bottom.x)))
  @first_row() == @end_row() or left.ceil_div(subpixels) == right.ceil_div(subpixels)
}

// The first column whose center is on or right of the edge, in row y.
inline fn crossing(upper: Point, lower: Point, y: Coordinate) -> Int {
  require upper.y < lower.y

  drop = Int(lower.y) - upper.y
  run = Int(lower.x) - upper.x
  (upper.x * drop + (y * subpixels - upper.y) * run).ceil_div(drop * subpixels)
}

// Draws the part of a patch that's in the band which begins at `band_top`. A center that's exactly
// on an edge belongs to the patch below it or to its right. Of two that are equally near, the one
// that was drawn first stays.
pub simd fn Patch.draw(
  self,
  band_top: Coordinate,
  width: Side,
  edit nearness: [F32],
  edit faces: [u32],
) {
  require faces.size == nearness.size

  for y in max(@first_row(), band_top)..min(@end_row(), band_top + nearness.size / width) {
    long_side = crossing(@top, @bottom, y)
    short_side = if y * subpixels < @middle.y {
      crossing(@top, @middle, y)
    } else {
      crossing(@middle, @bottom, y)
    }

    left = min(long_side, short_side)
    row = (y - band_top) * width
    (from, to) = (row + left, row + max(long_side, short_side))
    @draw_span(left, y, edit nearness[from..to], edit faces[from..to])
  }
}

inline fn Patch.draw_span(
  self,
  left: Size,
  y: Coordinate,
  edit nearness: [F32],
  edit faces: [u32],
) {
  require faces.size == nearness.size, left + nearness.size <= 32_768

  Nearness { plane, least, most } = @nearness
  face = @face
  for i in 0..nearness.size {
    on_plane = plane.at(F32(i32(left + i)), F32(y))
    capped = if on_plane < most { on_plane } else { most }
    here = if capped > least { capped } else { least }
    is_nearer = here > nearness[i]
    nearness[i] = if is_nearer { here } else { nearness[i] }
    faces[i] = if is_nearer { face } else { faces[i] }
  }
}
