// What the caller's shading function is told.

import shading { Vec3, vec3 }
import ./camera { Coordinate, Corners, View }
import ./face { Face }
import ./plane { Plane }
import ./scene { background }

// Nothing here depends on earlier frames, so a still scene is shaded the same way each time.
pub data Pixel {
  x: Coordinate,
  y: Coordinate,
  // The direction from the eye through the pixel's center, in the world. Its length is at least 1.
  ray: Vec3,
  // This is none for the background.
  surface: Surface?,
}

pub data Surface {
  object: u32,
  // An index into the mesh's triangles.
  triangle: Size,
  // How much each of the triangle's corners counts here, for blending their normals or texture
  // coordinates. The weights are correct in perspective, lie from 0 to 1, and add up to 1.
  weights: [F32; 3],
  // In the world's coordinates.
  position: Vec3,
  // The triangle's unit normal in the world, on the side that faces the eye.
  normal: Vec3,
  // The distance from the eye, along the direction that the camera points in.
  depth: F32,
}

// The part of a View that's needed to describe pixels, in the precision that they're described in.
pub type Rays { eye: Vec3, per_x: Vec3, per_y: Vec3, at_origin: Vec3 }

pub fn Rays.new(view: View) -> Rays {
  to_ray = view.to_ray.to_f32()
  Rays { eye: view.eye.to_f32(), per_x: to_ray.x, per_y: to_ray.y, at_origin: to_ray.z }
}

// What's needed of a face to describe its pixels, and for nothing else.
pub data Facet {
  // The weight of each corner, divided by depth.
  first: Plane,
  second: Plane,
  third: Plane,
  normal: Vec3,
}

pub inline fn Facet.new(view: View, corners: Corners) -> Facet {
  Corners { a, b, c } = corners
  across = (b - a).cross(c - a)
  scale = 1 / across.dot(a)
  Facet {
    first: Plane.of_row(b.cross(c) * scale),
    second: Plane.of_row(c.cross(a) * scale),
    third: Plane.of_row(a.cross(b) * scale),
    normal: view.to_view.transpose().apply(across * -scale).normalize_or_zero().to_f32(),
  }
}

pub type PackedFacet = [u32; 16]

pub inline fn Facet.unpack(word: fn(Int) -> u32) -> Facet {
  Facet {
    first: Plane.unpack(word, 0),
    second: Plane.unpack(word, 3),
    third: Plane.unpack(word, 6),
    normal: vec3(F32.from_bits(word(9)), F32.from_bits(word(10)), F32.from_bits(word(11))),
  }
}

pub inline fn Facet.of(packed: PackedFacet) -> Facet { Facet.unpack(j => packed[j]) }

pub inline fn Facet.pack(self, put: fn(Int, u32)) {
  @first.pack(put, 0)
  @second.pack(put, 3)
  @third.pack(put, 6)
  put(9, @normal.x.bits())
  put(10, @normal.y.bits())
  put(11, @normal.z.bits())
}

pub inline fn Rays.pixel(self, x: Coordinate, y: Coordinate, face: Face, facet: Facet) -> Pixel {
  ray = @per_x * F32(x) + (@per_y * F32(y) + @at_origin)
  if face.object == background { return Pixel { x, y, ray, surface: none } }

  depth = 1 / face.nearness.at(F32(x), F32(y))
  surface = Surface {
    object: face.object,
    triangle: face.triangle,
    weights: facet.weights_at(F32(x), F32(y)),
    position: @eye + ray * depth,
    normal: facet.normal,
    depth,
  }

  Pixel { x, y, ray, surface }
}

inline fn Facet.weights_at(self, x: F32, y: F32) -> [F32; 3] {
  first = positive(@first.at(x, y))
  second = positive(@second.at(x, y))
  third = positive(@third.at(x, y))
  total = first + second + third
  [first / total, second / total, third / total]
}

// A covered center can be just outside the true triangle, since its corners were snapped.
inline fn positive(weight: F32) -> F32 {
  if weight > F32.smallest_normal() { weight } else { F32.smallest_normal() }
}
