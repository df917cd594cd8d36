// What the caller's shading function is told.

import shading { Vec3 }
import ./batch { Face }
import ./camera { Coordinate, View }
import ./scene { background }

// Nothing here depends on earlier frames, so a still scene is shaded the same way each time.
pub data Pixel {
  x: Coordinate,
  y: Coordinate,
  // The direction from the eye through the pixel's center, in the world. Its length is at least 1.
  ray: Vec3,
  // This is none for the background.
  surface: Surface?,
}

pub data Surface {
  object: u32,
  // An index into the mesh's triangles.
  triangle: Size,
  // How much each of the triangle's corners counts here, for blending their normals or texture
  // coordinates. The weights are correct in perspective, lie from 0 to 1, and add up to 1.
  weights: [F32; 3],
  // In the world's coordinates.
  position: Vec3,
  // The triangle's unit normal in the world, on the side that faces the eye.
  normal: Vec3,
  // The distance from the eye, along the direction that the camera points in.
  depth: F32,
}

// The part of a View that's needed to describe pixels, in the precision that they're described in.
pub type Rays { eye: Vec3, per_x: Vec3, per_y: Vec3, at_origin: Vec3 }

pub fn Rays.new(view: View) -> Rays {
  to_ray = view.to_ray.to_f32()
  Rays { eye: view.eye.to_f32(), per_x: to_ray.x, per_y: to_ray.y, at_origin: to_ray.z }
}

pub inline fn Rays.pixel(self, x: Coordinate, y: Coordinate, face: Face, nearness: F32) -> Pixel {
  ray = @per_x * F32(x) + (@per_y * F32(y) + @at_origin)
  if face.object == background { return Pixel { x, y, ray, surface: none } }

  depth = 1 / nearness
  surface = Surface {
    object: face.object,
    triangle: face.triangle,
    weights: weights_at(face, F32(x), F32(y)),
    position: @eye + ray * depth,
    normal: face.normal,
    depth,
  }

  Pixel { x, y, ray, surface }
}

inline fn weights_at(face: Face, x: F32, y: F32) -> [F32; 3] {
  first = positive(face.weights[0].at(x, y))
  second = positive(face.weights[1].at(x, y))
  third = positive(face.weights[2].at(x, y))
  total = first + second + third
  [first / total, second / total, third / total]
}

// A covered center can be just outside the true triangle, since its corners were snapped.
inline fn positive(weight: F32) -> F32 {
  if weight > F32.smallest_normal() { weight } else { F32.smallest_normal() }
}
