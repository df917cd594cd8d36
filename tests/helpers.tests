// Scenes and shading functions that the tests share.

import checkerboard { Camera, Coordinate, Frame, Mesh, Object, ObjectNumber, Pixel, Side }
import random
import shading { Vec3, vec3 }
import extra/space { Affine, Quat }
import ./ray_caster { Lens, Point }

pub const width = 32
pub const height = 20

// Looks along -z, with a lens that makes one unit as wide as one pixel at a depth of 10.
pub fn camera_at(x: F32, y: F32 = 0, z: F32 = 0) -> Camera {
  Camera(vec3(x, y, z), vec3(x, y, z - 1), field_of_view: F32(90).to_radians())
}

// A square that faces +z.
pub fn square(number: ObjectNumber, center: Vec3, radius: F32) -> Object {
  corners = [vec3(-1, -1, 0), vec3(1, -1, 0), vec3(1, 1, 0), vec3(-1, 1, 0)]
  mesh = Mesh(corners.map(corner => corner * radius), [[0, 1, 2], [0, 2, 3]])
  Object { number, mesh, placement: Affine { ..Affine<F32>.identity(), at: center } }
}

pub fn wall(number: ObjectNumber = 0) -> Object { square(number, vec3(0, 0, -10), 100) }

pub fn ground(number: ObjectNumber, level: F32) -> Object {
  corners = [vec3(-1, 0, 1), vec3(1, 0, 1), vec3(1, 0, -1), vec3(-1, 0, -1)]
  mesh = Mesh(corners.map(corner => corner * 900 + vec3(0, level, 0)), [[0, 1, 2], [0, 2, 3]])
  Object { number, mesh }
}

// Its front is triangle 0, and its back is triangle 1.
pub fn card() -> Object {
  corners = [vec3(-9, -9, 0), vec3(9, -9, 0), vec3(0, 9, 0)]
  Object { number: 0, mesh: Mesh(corners, [[0, 1, 2], [0, 2, 1]]), sides: :front }
}

// Gives almost every point of every surface its own color.
pub fn speckle(pixel: Pixel) -> u32 {
  surface = pixel.surface else return pixel.ray.x.bits() ^ pixel.ray.y.bits().rotate_left(9)
  at = surface.position
  at.x.bits() ^ at.y.bits().rotate_left(9) ^ at.z.bits().rotate_left(18) ^ surface.object
}

pub data Scene { lens: Lens, objects: List<Object> }

// On an edge, or at a sliver that passes between the rays, they and the rasterizer may see
// different triangles. visibility.tests checks those pixels.
pub fn Scene.is_on_an_edge(self, frame: Frame, x: Coordinate, y: Coordinate) -> Bool {
  hits = @lens.cast_around(@objects, x, y)
  hits.any(hit => hit?.object != frame.object(x, y) or hit?.triangle != hits[0]?.triangle)
    or (hits[0] is some(hit) and (hit.depth / frame.depth(x, y) - 1).abs() > 0.001)
}

pub fn Scene.object(self, number: u32) -> Object {
  @objects.first_where(object => object.number == number) else panic("it's in the film")
}

// The direction from the eye, in this scene, of what a pixel of a later one shows.
pub fn Scene.way_before(self, later: Scene, x: Int, y: Int) -> Point {
  way = later.lens.through(F64(x), F64(y))
  hit = later.lens.cast(later.objects, F64(x), F64(y)) else return way
  (now, then) = (later.object(hit.object), @object(hit.object))
  to_mesh = now.placement.inverse() else panic("it has a volume")
  position = then.placement.transform_point(to_mesh.transform_point(hit.position.to_f32()))
  position.to_f64() - @lens.eye.to_f64()
}

pub fn scatter(edit rng: random.Rng, reach: F32) -> Vec3 {
  vec3(F32(rng.float()) - 0.5, F32(rng.float()) - 0.5, F32(rng.float()) - 0.5) * (2 * reach)
}

// Loose triangles that pierce each other, the ground and the near plane. A seed gives one film, in
// which the camera and some of the objects drift and turn as `time` passes.
pub fn jumble(seed: u32, time: F32, size: (Side, Side) = (width, height)) -> Scene {
  var rng = random.new(seed), objects: List<Object> = [ground(9, -3)]
  for number in 0..4 {
    mesh = Mesh(List.filled_by(6, _ => scatter(edit rng, 6)), [[0, 1, 2], [3, 4, 5]])
    speed = F32(rng.below(3)) * time
    turn = Quat.from_rotation_vector(scatter(edit rng, 0.1) * speed)
    at = vec3(0, 0, -7) + scatter(edit rng, 4) + scatter(edit rng, 0.4) * speed
    placement = Affine.from_scale_rotation_translation(vec3(1, 1, 1), turn, at)
    objects.push(Object { number: u32(number), mesh, placement })
  }

  pace = F32(rng.below(3)) * time
  eye = scatter(edit rng, 1) + scatter(edit rng, 0.3) * pace
  target = vec3(0, 0, -8) + scatter(edit rng, 2) + scatter(edit rng, 0.5) * pace
  up = vec3(0, 1, 0) + scatter(edit rng, 0.3)
  Scene { lens: Lens { eye, target, up, width: size.0, height: size.1 }, objects }
}
