// A slow and plain way to find what a camera sees, which shares no code with the package.

import checkerboard { Camera, Object }
import shading
import vectors { vec3 }
import extra/space/shapes { Ray }

pub type Point = vectors.Vec3<F64>

// What a Camera is made from, which a Camera doesn't give back.
pub data Lens {
  eye: shading.Vec3,
  target: shading.Vec3,
  up: shading.Vec3 = vec3(0, 1, 0),
  field_of_view: F32 = 1,
  near: F32 = 1,
  width: Int,
  height: Int,
}

pub fn Lens.camera(self) -> Camera { Camera(@eye, @target, @up, @field_of_view, @near) }

fn Lens.forward(self) -> Point { (@target.to_f64() - @eye.to_f64()).normalize_or_zero() }
fn Lens.right(self) -> Point { @forward().cross(@up.to_f64()).normalize_or_zero() }
fn Lens.above(self) -> Point { @right().cross(@forward()) }
fn Lens.pixel_size(self) -> F64 { 2 * (F64(@field_of_view) / 2).tan() / F64(@height) }

// The way to look through a place on the screen, scaled to advance one unit of depth.
pub fn Lens.through(self, x: F64, y: F64) -> Point {
  across = (x + 0.5 - F64(@width) / 2) * @pixel_size()
  upward = (F64(@height) / 2 - y - 0.5) * @pixel_size()
  @forward() + @right() * across + @above() * upward
}

// Where a direction from the eye falls on the screen, or none if it points behind.
pub fn Lens.place_of(self, way: Point) -> (F64, F64)? {
  depth = way.dot(@forward())
  if depth <= 0 { return none }
  x = F64(@width) / 2 - 0.5 + way.dot(@right()) / depth / @pixel_size()
  y = F64(@height) / 2 - 0.5 - way.dot(@above()) / depth / @pixel_size()
  (x, y)
}

// The depth at which a pixel's ray meets the plane of a triangle, even outside the triangle.
pub fn Lens.depth_of_plane(self, points: [Point], x: Int, y: Int) -> F64 {
  normal = (points[1] - points[0]).cross(points[2] - points[0])
  normal.dot(points[0] - @eye.to_f64()) / normal.dot(@through(F64(x), F64(y)))
}

pub data Hit { object: u32, triangle: Int, corners: List<Point>, position: Point, depth: F64 }

pub fn corners(object: Object, triangle: Int) -> List<Point> {
  object.mesh.triangles()[triangle].map(index => {
    object.placement.transform_point(object.mesh.vertices()[index]).to_f64()
  })
}

pub fn Lens.cast(self, objects: [Object], x: F64, y: F64) -> Hit? {
  way = @through(x, y)
  ray = Ray.new(@eye.to_f64() + way * F64(@near), way) else panic("a ray has a direction")
  var hits = List<Hit>()
  for object in objects {
    for triangle in 0..object.mesh.triangles().size {
      points = corners(object, triangle)
      if ray.intersect_triangle(points[0], points[1], points[2]) is some(distance) {
        position = ray.at(distance)
        depth = (position - @eye.to_f64()).dot(@forward())
        hits.push(Hit { object: object.number, triangle, corners: points, position, depth })
      }
    }
  }

  hits.min_by(hit => hit.depth)
}

// What's seen at a pixel's center and a fiftieth of a pixel around it, which is more than snapping
// can move an edge.
pub fn Lens.cast_around(self, objects: [Object], x: Int, y: Int) -> List<Hit?> {
  nudges = [(0.0, 0.0), (-0.02, -0.02), (0.02, -0.02), (-0.02, 0.02), (0.02, 0.02)]
  nudges.map(((dx, dy)) => @cast(objects, F64(x) + dx, F64(y) + dy))
}
