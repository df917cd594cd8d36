// Turns triangles into patches to fill, and into faces, which say what a filled pixel shows.

import shading { Vec3, vec3 }
import ./camera { View, ViewPoint }
import ./clip
import ./motion { Past }
import ./plane { Plane }
import ./raster { Nearness, Patch, band_rows }
import ./scene { Object, background }

// A triangle that's at least partly in view.
pub data Face {
  object: u32,
  triangle: Size,
  normal: Vec3,
  // The weight of each corner, divided by depth.
  weights: [Plane; 3],
  past: Past,
}

pub fn Face.backdrop(past: Past) -> Face {
  Face { object: background, triangle: 0, normal: vec3(0, 0, 0), weights: [Plane.flat(0); 3], past }
}

// What one core made of its share of the triangles.
pub data Batch {
  // The id of `faces[0]`, which the others follow.
  first_id: Size,
  faces: List<Face> = [],
  // For each band, the patches that reach it, in the order that they're to be drawn.
  bands: List<List<Patch>>,
}

pub fn Batch.new(view: View, first_id: Size) -> Batch {
  Batch { first_id, bands: List.filled(view.height.ceil_div(band_rows), List<Patch>()) }
}

// Adds the object's triangles from `first` up to `end`. `points` are its vertices in this frame,
// and `earlier` those in the frame before, which are only of use if there are as many.
pub fn Batch.add(
  edit self,
  view: View,
  object: Object,
  first: Size,
  end: Size,
  points: [ViewPoint],
  earlier: [ViewPoint],
) {
  // A mirrored object's triangles wind the other way.
  is_mirrored = object.placement.linear.determinant() < 0
  for offset, triangle in object.mesh.triangles()[first..end] {
    (a, b, c) = (points[triangle[0]], points[triangle[1]], points[triangle[2]])
    crossed_a = clip.boundaries_crossed(view, a)
    crossed_b = clip.boundaries_crossed(view, b)
    crossed_c = clip.boundaries_crossed(view, c)
    if (crossed_a & crossed_b & crossed_c) != 0 { continue }

    // This is the determinant of the corners, and it's negative if they run counterclockwise.
    across = (b - a).cross(c - a)
    volume = across.dot(a)
    if object.sides is :front and (volume < 0) == is_mirrored { continue }

    // A triangle that has no area, or is seen exactly edge-on, has no planes and hides nothing.
    scale = 1 / volume
    nearness = Plane.of_row(across * scale)
    weights = [
      Plane.of_row(b.cross(c) * scale),
      Plane.of_row(c.cross(a) * scale),
      Plane.of_row(a.cross(b) * scale),
    ]
    if not (nearness.is_finite() and weights.all(plane => plane.is_finite())) { continue }

    may_show = if (crossed_a | crossed_b | crossed_c) == 0 {
      @add_patches(view, [a, b, c], nearness)
    } else {
      @add_patches(view, clip.visible_part(view, [a, b, c]), nearness)
    }

    if not may_show { continue }

    normal = view.to_view.transpose().apply(across * -scale).normalize_or_zero().to_f32()
    past = if earlier.size == points.size {
      Past.of_triangle(
        [a, b, c],
        [earlier[triangle[0]], earlier[triangle[1]], earlier[triangle[2]]],
      )
    } else {
      Past.unseen
    }

    @faces.push(Face { object: object.number, triangle: first + offset, normal, weights, past })
  }
}

// Adds a fan of patches for the face that's about to be added. Returns false if they all fall
// between the pixels' centers, as most do in a dense mesh.
inline fn Batch.add_patches(edit self, view: View, polygon: [ViewPoint], plane: Plane) -> Bool {
  if polygon.size < 3 { return false }

  var nearest = polygon[0].z, farthest = polygon[0].z
  for corner in polygon[1..] {
    (nearest, farthest) = (min(nearest, corner.z), max(farthest, corner.z))
  }

  nearness = Nearness { plane, least: F32(1 / farthest), most: F32(1 / nearest) }
  hub = clip.snap(view, polygon[0])
  var last = clip.snap(view, polygon[1]), may_show = false
  for corner in polygon[2..] {
    next = clip.snap(view, corner)
    patch = Patch(hub, last, next, nearness, u32(@first_id + @faces.size))
    last = next
    if patch.is_between_centers() { continue }

    may_show = true
    for band in patch.first_row() / band_rows..patch.end_row().ceil_div(band_rows) {
      @bands[band].push(patch)
    }
  }

  may_show
}
