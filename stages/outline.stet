// Works out where on the screen a part of a mesh might show, without looking at its triangles.

import vectors { Vec3 }
import extra/space { Affine, Mat3 }
import ./camera { Side, View }
import ./cluster { Bounds, BoundsRow }
import ./lanes { Floats, Ints, Lane, higher, lanes, lower }

// Nothing inside the bounds covers a pixel outside these columns and rows, which end just before
// `right` and `bottom`, or is nearer than `most`.
pub data Outline { left: i32, right: i32, top: i32, bottom: i32, most: F32 }

pub inline fn Outline.is_empty(self) -> Bool { (@left >= @right) | (@top >= @bottom) }

// Whether nothing inside the bounds needs clipping.
pub inline fn Outline.is_inside(self, view: View) -> Bool {
  (@left > 0) & (@top > 0) & (@right < view.width) & (@bottom < view.height)
}

// How one object's coordinates lead to the screen.
pub data Projection {
  to_view: Affine<F64>,
  // The rows of `to_view.linear`.
  rows: Mat3<F64>,
  // No coordinate of the mesh's ViewPoints is larger than this, nor any term that's summed in it.
  largest: Vec3<F64>,
}

// Rounding moves a ViewPoint by thousands of times less than this share of `largest`.
const rounding = 1e-12

// In pixels. This is more than snapping moves a corner.
const snapping = 0.01

pub fn Projection.new(to_view: Affine<F64>, whole: Bounds) -> Projection {
  rows = to_view.linear.transpose()
  far = whole.low.abs().max(whole.high.abs()).to_f64()
  sums = Vec3 { x: rows.x.abs().dot(far), y: rows.y.abs().dot(far), z: rows.z.abs().dot(far) }
  Projection { to_view, rows, largest: sums + to_view.at.abs() }
}

// This has no branches, so that it can be run in each lane of a vector.
pub inline fn Projection.outline(self, view: View, bounds: Bounds) -> Outline {
  half = (bounds.high.to_f64() - bounds.low.to_f64()) * 0.5
  center = @to_view.transform_point(bounds.low.to_f64() + half)
  thickness = @rows.z.abs().dot(half) + @largest.z * rounding
  box = Block {
    half,
    depth: center.z,
    depth_row: @rows.z,
    depth_error: @largest.z * rounding,
    nearest: center.z - thickness,
    is_in_front: center.z - thickness > view.near,
  }

  (left, right) = box.extent(center.x, @rows.x, @largest.x * rounding, view.width)
  (top, bottom) = box.extent(center.y, @rows.y, @largest.y * rounding, view.height)
  is_behind = center.z + thickness < view.near
  most = F32(1 / higher(box.nearest, view.near))
  Outline { left, right: if is_behind { 0 } else { right }, top, bottom, most }
}

// Bounds, with what's known of their depth.
data Block {
  half: Vec3<F64>,
  depth: F64,
  depth_row: Vec3<F64>,
  depth_error: F64,
  nearest: F64,
  is_in_front: Bool,
}

// The columns or rows that the box might cover. `center`, `row` and `error` are about the
// ViewPoint's x or y.
inline fn Block.extent(self, center: F64, row: Vec3<F64>, error: F64, side: Side) -> (i32, i32) {
  position = center / @depth
  spread = @reach(position, row, error) / @nearest + snapping
  (first_edge, last_edge) = (-0.5, F64(side) - 0.5)
  is_outside = (center - first_edge * @depth < -@reach(first_edge, row, error))
    | (center - last_edge * @depth > @reach(last_edge, row, error))

  // A box that reaches past the near distance could be anywhere.
  from = if @is_in_front { (position - spread).ceil() } else { 0 }
  to = if @is_in_front { (position + spread).floor() + 1 } else { F64(side) }
  (
    i32(lower(from, F64(side)).to_int_clamped(0, 32_768)),
    i32(lower(if is_outside { 0 } else { to }, F64(side)).to_int_clamped(0, 32_768)),
  )
}

// How far `x - position * z` can be from what it is at the center.
inline fn Block.reach(self, position: F64, row: Vec3<F64>, error: F64) -> F64 {
  (row - @depth_row * position).abs().dot(@half) + error + position.abs() * @depth_error
}

// The outlines of sixteen clusters.
pub data OutlineRow { left: Ints, right: Ints, top: Ints, bottom: Ints, most: Floats }

pub inline fn OutlineRow.at(self, k: Lane) -> Outline {
  Outline { left: @left[k], right: @right[k], top: @top[k], bottom: @bottom[k], most: @most[k] }
}

pub simd fn Projection.outlines(self, view: View, bounds: BoundsRow) -> OutlineRow {
  blank = [i32(0); lanes]
  var row = OutlineRow { left: blank, right: blank, top: blank, bottom: blank, most: [0; lanes] }
  for k in 0..lanes {
    outline = @outline(view, bounds.at(k))
    row.left[k] = outline.left
    row.right[k] = outline.right
    row.top[k] = outline.top
    row.bottom[k] = outline.bottom
    row.most[k] = outline.most
  }

  row
}
