// Turns objects into patches to fill, and into faces, which say what a filled pixel shows.

import arrays
import shading { Vec3, vec3 }
import ./camera { View, ViewPoint }
import ./clip
import ./motion { Past }
import ./plane { Plane }
import ./raster { Nearness, Patch }
import ./scene { Object, background }

// A triangle that's at least partly in view.
pub data Face {
  object: u32,
  triangle: Size,
  normal: Vec3,
  // The weight of each corner, divided by depth.
  weights: [Plane; 3],
  past: Past,
}

// Where the camera saw each object's vertices in one frame. The next frame's motion is measured
// from these, so it follows a mesh that bends as well as one that's carried about.
pub data Pose { view: View, points: Map<u32, List<ViewPoint>> }

// A patch's `face` is an index into `faces`.
pub data Geometry { faces: List<Face>, patches: List<Patch>, pose: Pose }

// The face that shows wherever no patch is drawn.
pub const background_face: u32 = 0

pub fn Geometry.new(view: View, objects: [Object], before: Pose?) -> Geometry {
  backdrop = Face {
    object: background,
    triangle: 0,
    normal: vec3(0, 0, 0),
    weights: [Plane.flat(0); 3],
    past: if before is some(pose) { Past.of_background(view, pose.view) } else { :unseen },
  }

  var geometry = Geometry { faces: [backdrop], patches: [], pose: Pose { view, points: Map() } }
  for object in objects {
    to_view = view.of_object(object.placement)
    points = object.mesh.vertices().map(vertex => to_view.transform_point(vertex.to_f64()))
    if before is some(pose) and pose.points.get(object.number) is some(earlier) {
      geometry.add_object(view, object, points, earlier)
    } else {
      geometry.add_object(view, object, points, [])
    }

    geometry.pose.points[object.number] = points
  }

  geometry
}

// `earlier` is the object's points in the frame before, which are only of use if there are as many.
fn Geometry.add_object(
  edit self,
  view: View,
  object: Object,
  points: [ViewPoint],
  earlier: [ViewPoint],
) {
  // A mirrored object's triangles wind the other way.
  is_mirrored = object.placement.linear.determinant() < 0
  for index, triangle in object.mesh.triangles() {
    (a, b, c) = (points[triangle[0]], points[triangle[1]], points[triangle[2]])
    crossed_a = clip.boundaries_crossed(view, a)
    crossed_b = clip.boundaries_crossed(view, b)
    crossed_c = clip.boundaries_crossed(view, c)
    if (crossed_a & crossed_b & crossed_c) != 0 { continue }

    // This is the determinant of the corners, and it's negative if they run counterclockwise.
    across = (b - a).cross(c - a)
    volume = across.dot(a)
    if object.sides is :front and (volume < 0) == is_mirrored { continue }

    // A triangle that has no area, or is seen exactly edge-on, has no planes and hides nothing.
    nearness = Plane.of_row(across / volume)
    weights = arrays.map([b.cross(c), c.cross(a), a.cross(b)], row => Plane.of_row(row / volume))
    if not (nearness.is_finite() and weights.all(plane => plane.is_finite())) { continue }

    if (crossed_a | crossed_b | crossed_c) == 0 {
      @add_patches(view, [a, b, c], nearness)
    } else {
      @add_patches(view, clip.visible_part(view, [a, b, c]), nearness)
    }

    normal = view.to_view.transpose().apply(across / -volume).normalize_or_zero().to_f32()
    past = if earlier.size == points.size {
      Past.of_triangle(
        [a, b, c],
        [earlier[triangle[0]], earlier[triangle[1]], earlier[triangle[2]]],
      )
    } else {
      Past.unseen
    }

    @faces.push(Face { object: object.number, triangle: index, normal, weights, past })
  }
}

// Adds a fan of patches for the face that's about to be added.
fn Geometry.add_patches(edit self, view: View, polygon: [ViewPoint], plane: Plane) {
  if polygon.size < 3 { return }

  var nearest = polygon[0].z, farthest = polygon[0].z
  for corner in polygon[1..] {
    (nearest, farthest) = (min(nearest, corner.z), max(farthest, corner.z))
  }

  nearness = Nearness { plane, least: F32(1 / farthest), most: F32(1 / nearest) }
  hub = clip.snap(view, polygon[0])
  var last = clip.snap(view, polygon[1])
  for corner in polygon[2..] {
    next = clip.snap(view, corner)
    @patches.push(Patch(hub, last, next, nearness, u32(@faces.size)))
    last = next
  }
}
