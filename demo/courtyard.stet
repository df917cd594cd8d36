// A pergola on a tiled floor, with a ball rolling through it, and a shading function that's as
// costly as a real one: layers of noise, and a soft shadow from every pole.

import checkerboard { Camera, Mesh, Object, Pixel, Surface, Triangle }
import math { pi, tau }
import shading { Rgb, Vec2, Vec3, gray, mix, noise, rgb, saturate, smoothstep, vec2, vec3 }
import extra/space { Affine, Quat }

// Object numbers. The poles have the ones from `first_pole` on.
const floor_number: u32 = 0
const ball_number: u32 = 1
const first_pole: u32 = 2

const ball_radius: F32 = 0.7
const sun: Vec3 = vec3(0.62, 0.7, 0.35).normalize_or_zero()
const haze: Rgb = rgb(0.72, 0.8, 0.88)

data Pole { foot: Vec3, axis: Vec3, length: F32, radius: F32 }

pub type Courtyard { poles: List<Pole>, fixtures: List<Object>, ball: Mesh }

pub fn Courtyard.new() -> Courtyard {
  var poles = List<Pole>()
  for bay in 0..9 {
    z = F32(bay) * -3
    for x in [F32(-3), 3] {
      poles.push(Pole { foot: vec3(x, 0, z), axis: vec3(0, 1, 0), length: 3.4, radius: 0.3 })
    }

    poles.push(Pole { foot: vec3(-4, 3.85, z), axis: vec3(1, 0, 0), length: 8, radius: 0.13 })
  }

  for x in [F32(-3), 3] {
    poles.push(Pole { foot: vec3(x, 3.55, 1), axis: vec3(0, 0, -1), length: 26, radius: 0.19 })
  }

  cylinder = lathe([vec2(0, 0), vec2(1, 0), vec2(1, 1), vec2(0, 1)], 48)
  var fixtures: List<Object> = [
    Object { number: floor_number, mesh: lathe([vec2(900, 0), vec2(0, 0)], 8) },
  ]
  for i, pole in poles {
    turn = Quat.rotation_between(vec3(0, 1, 0), pole.axis) else panic("an axis has a length")
    scale = vec3(pole.radius, pole.length, pole.radius)
    placement = Affine.from_scale_rotation_translation(scale, turn, pole.foot)
    fixtures.push(Object { number: first_pole + u32(i), mesh: cylinder, placement, sides: :front })
  }

  meridian = List.filled_by(33, i => shading.direction(F32(pi) * (F32(i) / 32 - 0.5)) * ball_radius)
  Courtyard { poles, fixtures, ball: lathe(meridian, 64) }
}

// Spins an outline of (radius, height) points around the y axis.
fn lathe(outline: [Vec2], sides: Int) -> Mesh {
  var vertices = List<Vec3>(), triangles = List<Triangle>()
  for ring, point in outline {
    for side in 0..sides {
      around = shading.direction(F32(tau) * F32(side) / F32(sides)) * point.x
      vertices.push(vec3(around.x, point.y, -around.y))
      if ring == 0 { continue }

      (here, next) = (u32(ring * sides + side), u32(ring * sides + (side + 1) % sides))
      triangles.extend([
        [here - u32(sides), next - u32(sides), next],
        [here - u32(sides), next, here],
      ])
    }
  }

  Mesh(vertices, triangles)
}

// The courtyard at one moment.
pub data Shot { camera: Camera, objects: List<Object>, ball_center: Vec3, ball_turn: Quat<F32> }

pub fn Courtyard.at(self, seconds: F32) -> Shot {
  eye = vec3(1.2 * (seconds * 0.6).sin() - 1, 1.6, 4 - 1.4 * seconds)
  camera = Camera(eye, eye + vec3(0.15 + 0.3 * (seconds * 0.5).sin(), -0.02, -1))
  ball_center = vec3(1.7 * (seconds * 1.3).cos(), ball_radius, -1.5 - 1.4 * seconds)
  ball_turn = Quat.from_rotation_vector(vec3(ball_center.z, 0, -ball_center.x) / ball_radius)
  placement = Affine.from_scale_rotation_translation(vec3(1, 1, 1), ball_turn, ball_center)
  ball = Object { number: ball_number, mesh: @ball, placement, sides: :front }
  Shot { camera, objects: @fixtures + [ball], ball_center, ball_turn }
}

// Returns sRGB bytes, with red in the lowest.
pub fn Courtyard.shade(self, shot: Shot, pixel: Pixel) -> u32 {
  surface = pixel.surface else return sky(pixel.ray).opaque().to_packed()
  (paint, normal) = @material(shot, surface)
  direct = saturate(normal.dot(sun)) * @sunlight(shot, surface)
  ambient = rgb(0.3, 0.24, 0.18).mix(rgb(0.22, 0.29, 0.42), 0.5 + 0.5 * normal.y)
  lit = paint * (rgb(1.25, 1.1, 0.88) * direct + ambient)
  lit.mix(haze, 1 - (surface.depth / -140).exp()).opaque().to_packed()
}

// A surface's color, and its normal on the smooth shape that the mesh stands for.
fn Courtyard.material(self, shot: Shot, surface: Surface) -> (Rgb, Vec3) {
  at = surface.position
  if surface.object == floor_number { return (tiles(at.xz(), surface.depth), surface.normal) }

  if surface.object == ball_number {
    normal = (at - shot.ball_center).normalize_or_zero()
    band = shot.ball_turn.inverse().rotate(normal).dot(vec3(5, 7, 3)).sin()
    return (rgb(0.02, 0.2, 0.32).mix(rgb(0.85, 0.62, 0.15), smoothstep(0.3, 0.4, band)), normal)
  }

  pole = @poles[surface.object - first_pole]
  along = (at - pole.foot).dot(pole.axis)
  is_cap = surface.normal.dot(pole.axis).abs() > 0.5
  normal = if is_cap {
    surface.normal
  } else {
    (at - pole.foot - pole.axis * along).normalize_or_zero()
  }

  grain = layers(vec2(along + at.z, (at.x + at.y + at.z) * 3))
  if pole.axis.y == 0 {
    return (rgb(0.16, 0.07, 0.03).mix(rgb(0.45, 0.24, 0.1), grain), normal)
  }

  vein = smoothstep(0, 0.06, (grain - 0.5).abs())
  (rgb(0.45, 0.44, 0.44).mix(rgb(0.8, 0.76, 0.68), vein), normal)
}

fn tiles(at: Vec2, depth: F32) -> Rgb {
  cell = at.map(shading.floor)
  clay = rgb(0.42, 0.16, 0.08).mix(rgb(0.66, 0.45, 0.27), noise(cell * 7.3))
  joint = smoothstep(0.47, 0.49, (at - cell - 0.5).max_abs_component())
  close = clay.mix(gray(0.16), joint) * mix(0.7, 1.25, layers(at * 3))

  // Far tiles fade to their average, or they'd shimmer.
  close.mix(rgb(0.5, 0.29, 0.17), smoothstep(8, 40, depth))
}

fn sky(ray: Vec3) -> Rgb {
  rise = saturate(ray.y / ray.length())
  cloud =
    smoothstep(0.5, 0.75, layers(ray.xz() * (2 / (ray.y.abs() + 0.2)))) * smoothstep(0, 0.15, rise)
  haze.mix(rgb(0.1, 0.28, 0.7), rise.sqrt()).mix(gray(0.95), cloud)
}

fn layers(at: Vec2) -> F32 {
  var total: F32 = 0, scale: F32 = 1
  for _ in 0..5 {
    total += noise(at * scale) / (2 * scale)
    scale *= 2
  }

  total
}

// How much of the sun a point sees, from 0 to 1.
fn Courtyard.sunlight(self, shot: Shot, surface: Surface) -> F32 {
  at = surface.position
  var light: F32 = 1
  if surface.object != ball_number { light = clearance(shot.ball_center - at, ball_radius) }

  for i, pole in @poles {
    if surface.object == first_pole + u32(i) { continue }

    // This is the point on the pole's axis that's nearest to the ray toward the sun.
    offset = at - pole.foot
    slant = pole.axis.dot(sun)
    along = (offset.dot(pole.axis) - slant * offset.dot(sun)) / (1 - slant * slant)
    light *= clearance(pole.axis * along.clamp(0, pole.length) - offset, pole.radius)
  }

  light
}

// How much of the sun shows past a sphere at this offset. The shadow softens with distance.
fn clearance(offset: Vec3, radius: F32) -> F32 {
  distance = offset.dot(sun)
  if distance <= 0 { return 1 }

  blur = 0.01 + 0.015 * distance
  smoothstep(radius - blur, radius + blur, (offset - sun * distance).length())
}
