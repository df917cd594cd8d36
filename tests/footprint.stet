// Checks that what a pixel is told belongs to the part of its triangle that's at that pixel. Only
// the camera's matrices are shared with the package.

import checkerboard { Camera, Mesh, Object, Pixel, Renderer, Side, Surface }
import math { pi, tau }
import random
import shading { Vec3, vec3 }
import ../stages/camera { View, ViewPoint }

pub data Shot { camera: Camera, width: Side, height: Side, object: Object }

pub type Fault = weights(x: Int, y: Int) | depth(x: Int, y: Int)

// The fault of the first pixel that has one.
pub fn Shot.fault(self) -> Fault? {
  to_view = View(@camera, @width, @height).of_object(@object.placement)
  points = @object.mesh.vertices().map(vertex => to_view.transform_point(vertex.to_f64()))
  var renderer = Renderer(@width, @height)
  _ = renderer.render(@camera, [@object], pixel => {
    surface = pixel.surface else return 0
    [a, b, c] = @object.mesh.triangles()[surface.triangle]
    corners = [from(pixel, points[a]), from(pixel, points[b]), from(pixel, points[c])]
    if not has_true_weights(surface, corners) { fail Fault.weights(pixel.x, pixel.y) }
    if not has_true_depth(surface, corners) { fail Fault.depth(pixel.x, pixel.y) }
    1
  }) catch Fault(fault) {
    return fault
  }

  none
}

// The same point, with the pixel as the screen's origin.
fn from(pixel: Pixel, point: ViewPoint) -> ViewPoint {
  point - vec3(F32(pixel.x), F32(pixel.y), 0).to_f64() * point.z
}

// Whether they give a point of the triangle that's within one pixel. If the corners are millions of
// times further off than a pixel is wide there, F32s can't do that, and it's within their rounding.
fn has_true_weights(surface: Surface, corners: [ViewPoint; 3]) -> Bool {
  [a, b, c] = surface.weights
  parts = [corners[0] * F64(a), corners[1] * F64(b), corners[2] * F64(c)]
  point = parts[0] + parts[1] + parts[2]
  rounding = parts.sum(part => part.xy().length()) * 4 * F64(F32.epsilon())
  min(a, min(b, c)) >= 0
    and (a + b + c - 1).abs() < 1e-6
    and point.xy().length() <= max(point.z, rounding)
}

// Whether the triangle has this depth within one pixel, but for rounding.
fn has_true_depth(surface: Surface, corners: [ViewPoint; 3]) -> Bool {
  // The weights usually lead to such a point, which is much quicker than a search.
  [a, b, c] = surface.weights
  guess = corners[0] * F64(a) + corners[1] * F64(b) + corners[2] * F64(c)
  if guess.xy().length() <= guess.z and (guess.z / F64(surface.depth) - 1).abs() <= depth_rounding {
    return true
  }

  var part = copy corners[..]
  for (x, y) in [(1.0, 0.0), (-1.0, 0.0), (0.0, 1.0), (0.0, -1.0)] {
    // These four sides make a square that fits in a circle of one pixel.
    part = within(ViewPoint { x, y, z: 0.7 }, part)
  }

  part.any(point => point.z <= F64(surface.depth) * (1 + depth_rounding))
    and part.any(point => point.z >= F64(surface.depth) * (1 - depth_rounding))
}

// As a share of the depth.
const depth_rounding = 2e-5

// The part of a polygon whose dot product with `side` isn't negative.
fn within(side: ViewPoint, polygon: [ViewPoint]) -> List<ViewPoint> {
  var kept = List<ViewPoint>()
  for i, start in polygon {
    end = polygon[(i + 1) % polygon.size]
    (here, there) = (side.dot(start), side.dot(end))
    if here >= 0 { kept.push(start) }
    if (here >= 0) != (there >= 0) { kept.push(start.mix(end, here / (here - there))) }
  }

  kept
}

// One half of this floor has a corner that's almost in the middle of the other's edge, and triangle
// 1 joins them.
pub fn stitched_floor(middle: Vec3, eye: Vec3) -> Shot {
  corners = [vec3(-9, 0, -9), vec3(-9, 0, 9), vec3(9, 0, 9), vec3(9, 0, -9), middle]
  mesh = Mesh(corners, [[0, 1, 2], [0, 2, 4], [0, 4, 3], [4, 2, 3]])
  camera = Camera(eye, vec3(-2, 0, -2))
  Shot { camera, width: 1920, height: 1080, object: Object { number: 0, mesh } }
}

fn whole_point(edit rng: random.Rng, reach: Int) -> Vec3 {
  side = 2 * reach + 1
  vec3(F32(rng.below(side) - reach), F32(rng.below(side) - reach), F32(rng.below(side) - reach))
}

fn blend(edit rng: random.Rng, u: Vec3, v: Vec3) -> Vec3 {
  u * F32(rng.below(9) - 4) + v * F32(rng.below(9) - 4)
}

// A triangle whose plane passes through the eye, or almost. Its corners are on a coarse grid, so
// the eye is often inside it, on an edge or at a corner.
pub fn edge_on_triangle(seed: Int) -> Shot {
  var rng = random.new(seed)
  (u, v) = (whole_point(edit rng, 3), whole_point(edit rng, 3))
  unit = [F32(1), 0.37, 10][rng.below(3)]
  jitter = [F32(0), 1e-7, 1e-6, 1e-5, 1e-4, 1e-3, 1e-2][rng.below(7)]
  corners = List.filled_by(3, _ => blend(edit rng, u, v) * unit + whole_point(edit rng, 2) * jitter)
  target = blend(edit rng, u, v) + whole_point(edit rng, 1) * [F32(0), 1e-4, 1][rng.below(3)]
  (field_of_view, near) = ([F32(1), 0.1, 2.5][rng.below(3)], [F32(0.05), 1][rng.below(2)])
  camera = Camera(
    vec3(0, 0, 0),
    target,
    field_of_view: field_of_view,
    near: near,
  ) catch :no_direction {
    Camera(vec3(0, 0, 0), vec3(0, 0, -1))
  }

  Shot {
    camera,
    width: 41,
    height: 21,
    object: Object { number: 0, mesh: Mesh(corners, [[0, 1, 2]]) },
  }
}

// Each order of magnitude is as likely as the next.
fn any_size(edit rng: random.Rng, low: F64, high: F64) -> F64 {
  low * (high / low).pow(rng.float())
}

fn any_sign(edit rng: random.Rng) -> F64 { F64(2 * rng.below(2) - 1) }

// A triangle of any length and thickness, with an edge that passes so close to a pixel's center
// that snapping may move it across. It may be a needle or have a blunt corner, be thin in the world
// or only seen edge-on, and run out of view or behind the eye.
pub fn grazing_triangle(seed: Int) -> Shot {
  var rng = random.new(seed)
  sizes: [(Side, Side); 4] = [(15, 15), (91, 40), (4000, 2), (2, 1000)]
  (width, height) = sizes[rng.below(4)]
  lens = any_size(edit rng, 0.02, 2) * F64(height) / F64(max(width, height))
  target = vec3(F32(rng.below(3)) * 0.37, F32(rng.below(2)) * -0.21, -1)
  camera = Camera(vec3(0, 0, 0), target, field_of_view: F32(lens))

  angle = if rng.below(3) == 0 { F64(rng.below(8)) * pi / 4 } else { rng.float() * tau }
  along = ViewPoint { x: angle.cos(), y: angle.sin(), z: 0 }
  across = ViewPoint { x: -along.y, y: along.x, z: 0 }
  center = ViewPoint { x: F64(rng.below(width)), y: F64(rng.below(height)), z: 1 }
  on_edge = center + across * ((rng.float() - 0.5) / 128)
  depth = any_size(edit rng, 0.5, 500)
  slope = 1 + any_size(edit rng, 1e-6, 100)
  var a = (on_edge - along * any_size(edit rng, 0.01, 10_000)) * depth
  var b = (on_edge + along * any_size(edit rng, 0.01, 10_000)) * (depth * slope)
  if rng.below(4) == 0 { a += (a - b) * any_size(edit rng, 0.01, 10) }

  share = [rng.float(), any_size(edit rng, 1e-5, 1), 0, 1, 3 * rng.float() - 1][rng.below(5)]
  var c = a.mix(b, share) + across * (any_sign(edit rng) * any_size(edit rng, 1e-4, 100) * depth)
  if rng.below(2) == 0 {
    c *= (1 + any_size(edit rng, 1e-3, 100)).pow(any_sign(edit rng))
  }

  if rng.below(8) == 0 { c = -c }

  to_ray = View(camera, width, height).to_ray
  var corners = [a, b, c].map(corner => to_ray.apply(corner).to_f32())
  rng.shuffle(edit corners)
  Shot { camera, width, height, object: Object { number: 0, mesh: Mesh(corners, [[0, 1, 2]]) } }
}
