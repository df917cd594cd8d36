// The scene that the package is tuned on: a gallery of about 500 objects and 400,000 triangles,
// with a shading function that does one texture lookup and one light.

import checkerboard { Camera, Mesh, Object, Pixel, Sides, Triangle }
import math { pi, tau }
import random
import shading { Vec3, vec3 }
import extra/space { Affine, Quat }

const texture_side = 256
const prop_count = 480
const mover_count = 36
const lamp: Vec3 = vec3(2, 4.5, -12)

pub type Gallery {
  // The props come first, and the first `mover_count` of those move. The last object bends.
  objects: List<Object>,
  texture: List<u32>,
}

pub fn Gallery.new() -> Gallery {
  var rng = random.new(7), objects = List<Object>()
  shapes = [
    (5, 5),
    (8, 5),
    (10, 6),
    (10, 8),
    (12, 8),
    (14, 10),
    (16, 10),
    (18, 12),
    (20, 14),
    (24, 16),
    (30, 20),
    (40, 25),
  ].map(((around, along)) => vase(around, along))

  for i in 0..prop_count {
    size = 0.25 + 0.35 * F32(rng.float())
    at = vec3(24 * F32(rng.float()) - 12, size, 4 - 50 * F32(rng.float()))
    aside = vec3(if at.x < 0 { -1 } else { 1 }, if i % 5 == 0 { 1.8 } else { 0 }, 0)
    sides: Sides = if i % 7 < 2 { :both } else { :front }
    objects.push(placed(i, shapes[i % shapes.size], at + aside, size, sides))
  }

  // The floor, the outer walls, and partitions that hide a part of each room from the one before.
  objects.push(panel(objects.size, vec3(-14, 0, 8), vec3(28, 0, 0), vec3(0, 0, -56)))
  objects.push(panel(objects.size, vec3(-14, 0, 8), vec3(0, 0, -56), vec3(0, 7, 0)))
  objects.push(panel(objects.size, vec3(14, 0, 8), vec3(0, 0, -56), vec3(0, 7, 0)))
  objects.push(panel(objects.size, vec3(-14, 0, 8), vec3(28, 0, 0), vec3(0, 7, 0)))
  objects.push(panel(objects.size, vec3(-14, 0, -48), vec3(28, 0, 0), vec3(0, 7, 0)))
  for z in [F32(-16), -32] {
    for x in [F32(-14), 6] {
      objects.push(panel(objects.size, vec3(x, 0, z), vec3(8, 0, 0), vec3(0, 5, 0)))
    }
  }

  for i, at in [vec3(-4, 1.6, -9), vec3(9, 1.6, -24), vec3(3.5, 1.6, -14)] {
    objects.push(placed(objects.size, vase(200, 125), at, 1.6, if i == 2 { :both } else { :front }))
  }

  texture = List.filled_by(texture_side * texture_side, i => {
    tile = (i / 32 + i / (32 * texture_side)) % 2
    u32(0x70_6050 + tile * 0x60_6060 + rng.below(32) * 0x01_0101)
  })

  Gallery { objects, texture }
}

fn placed(number: Int, take mesh: Mesh, at: Vec3, size: F32, sides: Sides) -> Object {
  turn = Quat.from_rotation_vector(vec3(0.1, F32(number), 0))
  placement = Affine.from_scale_rotation_translation(vec3(size, size, size), turn, at)
  Object { number: u32(number), mesh, placement, sides }
}

fn panel(number: Int, corner: Vec3, along: Vec3, up: Vec3) -> Object {
  corners = [corner, corner + along, corner + along + up, corner + up]
  Object { number: u32(number), mesh: Mesh(corners, [[0, 1, 2], [0, 2, 3]]) }
}

// A closed, lumpy ball of `2 * around * along` triangles.
fn vase(around: Int, along: Int) -> Mesh {
  var vertices = List<Vec3>(), triangles = List<Triangle>()
  for ring in 0..=along {
    rise = F32(pi) * F32(ring) / F32(along)
    for side in 0..around {
      angle = F32(tau) * F32(side) / F32(around)
      radius = rise.sin() * (0.75 + 0.15 * (3 * rise).cos() + 0.05 * (5 * angle).sin())
      vertices.push(vec3(radius * angle.cos(), -rise.cos(), -radius * angle.sin()))
      if ring == 0 { continue }

      (here, next) = (u32(ring * around + side), u32(ring * around + (side + 1) % around))
      triangles.extend([
        [here - u32(around), next - u32(around), next],
        [here - u32(around), next, here],
      ])
    }
  }

  Mesh(vertices, triangles)
}

// The camera walks and turns for 48 frames, and then stands still for 12.
pub fn camera_at(frame: Int) -> Camera {
  seconds = F32(frame / 60 * 48 + min(frame % 60, 47)) / 30
  eye = vec3(0.6 * (seconds * 0.9).sin(), 1.7, 2 - 1.5 * seconds)
  heading = 0.6 * (seconds * 0.8).sin()
  Camera(eye, eye + vec3(heading.sin(), -0.1, -heading.cos()))
}

pub fn Gallery.objects_at(self, frame: Int) -> List<Object> {
  seconds = F32(frame) / 30
  var objects = copy @objects
  for i, edit mover in objects[..mover_count] {
    phase = seconds + F32(i)
    turn = Affine.from_scale_rotation_translation(
      vec3(1, 1, 1),
      Quat.from_rotation_vector(vec3(0, seconds, 0)),
      vec3(phase.sin(), 0, phase.cos()),
    )

    mover.placement = mover.placement.times(turn)
  }

  edit bent = objects[objects.size - 1]
  lean = 0.1 * (2 * seconds).sin()
  vertices = bent.mesh.vertices().map(at => at + vec3(lean * (at.y + 1) * (at.y + 1), 0, 0))
  bent.mesh = Mesh(vertices, bent.mesh.triangles())
  objects
}

pub fn Gallery.shade(self, pixel: Pixel) -> u32 {
  surface = pixel.surface else return 0xeb_ce87
  at = surface.position
  u = ((at.x + at.y) * 64 + surface.weights[1] * 8).floor().to_int_clamped(-1 << 20, 1 << 20)
  v = ((at.z - at.y) * 64 + surface.weights[2] * 8).floor().to_int_clamped(-1 << 20, 1 << 20)
  texel = @texture[(v & (texture_side - 1)) * texture_side + (u & (texture_side - 1))]
  to_lamp = lamp - at
  light = 0.25 + 0.75 * max(surface.normal.dot(to_lamp), 0) / to_lamp.length()
  level = u32((light * 256).to_int_clamped(0, 256))
  ((((texel & 0xff_00ff) * level) >> 8) & 0xff_00ff) | ((((texel & 0xff00) * level) >> 8) & 0xff00)
}
