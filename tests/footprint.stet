// Checks that what a pixel is told belongs to the part of its triangle that's at that pixel. Only
// the camera's matrices are shared with the package.

import checkerboard { Camera, Mesh, Object, Pixel, Renderer, Side, Surface }
import shading { Vec3, vec3 }
import ../stages/camera { View, ViewPoint }

pub data Shot { camera: Camera, width: Side, height: Side, object: Object }

pub type Fault = weights(x: Int, y: Int)

// The fault of the first pixel that has one.
pub fn Shot.fault(self) -> Fault? {
  to_view = View(@camera, @width, @height).of_object(@object.placement)
  points = @object.mesh.vertices().map(vertex => to_view.transform_point(vertex.to_f64()))
  var renderer = Renderer(@width, @height)
  _ = renderer.render(@camera, [@object], pixel => {
    surface = pixel.surface else return 0
    [a, b, c] = @object.mesh.triangles()[surface.triangle]
    corners = [from(pixel, points[a]), from(pixel, points[b]), from(pixel, points[c])]
    if not has_true_weights(surface, corners) { fail Fault.weights(pixel.x, pixel.y) }
    1
  }) catch Fault(fault) {
    return fault
  }

  none
}

// The same point, with the pixel as the screen's origin.
fn from(pixel: Pixel, point: ViewPoint) -> ViewPoint {
  point - vec3(F32(pixel.x), F32(pixel.y), 0).to_f64() * point.z
}

// Whether they give a point of the triangle that's within one pixel.
fn has_true_weights(surface: Surface, corners: [ViewPoint; 3]) -> Bool {
  [a, b, c] = surface.weights
  point = corners[0] * F64(a) + corners[1] * F64(b) + corners[2] * F64(c)
  min(a, min(b, c)) >= 0 and (a + b + c - 1).abs() < 1e-6 and point.xy().length() <= point.z
}

// One half of this floor has a corner that's almost in the middle of the other's edge, and triangle
// 1 joins them.
pub fn stitched_floor(middle: Vec3, eye: Vec3) -> Shot {
  corners = [vec3(-9, 0, -9), vec3(-9, 0, 9), vec3(9, 0, 9), vec3(9, 0, -9), middle]
  mesh = Mesh(corners, [[0, 1, 2], [0, 2, 4], [0, 4, 3], [4, 2, 3]])
  camera = Camera(eye, vec3(-2, 0, -2))
  Shot { camera, width: 1920, height: 1080, object: Object { number: 0, mesh } }
}
