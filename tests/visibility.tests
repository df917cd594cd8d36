// Each pixel shows the nearest surface, and the shading function is told the truth about it.

import checkerboard { Camera, Coordinate, Frame, Mesh, Object, Pixel, Renderer, Sides, Triangle }
import shading { Vec3, vec3 }
import extra/space/shapes { Ray }
import ./helpers { Scene, camera_at, ground, height, jumble, speckle, square, wall, width }
import ./ray_caster { Hit, Lens }

// Where only a nudged ray hits the triangle, the depth may run on as far as its plane's.
fn explains(hit: Hit?, lens: Lens, frame: Frame, x: Coordinate, y: Coordinate) -> Bool {
  depth = frame.depth(x, y)
  some(found) = hit else return frame.object(x, y) is none and depth == F32.infinity()
  on_plane = lens.depth_of_plane(found.corners, x, y)
  frame.object(x, y) == found.object
    and min(found.depth, on_plane) * 0.999 <= depth <= max(found.depth, on_plane) * 1.001
}

fn expect_what_rays_find(scene: Scene) {
  Scene { lens, objects } = scene
  var renderer = Renderer(width, height)
  frame = renderer.render(lens.camera(), objects, speckle)
  for y in 0..height {
    for x in 0..width {
      if explains(lens.cast(objects, F64(x), F64(y)), lens, frame.value, x, y) { continue }

      // Snapping moves an edge by less than 0.004 of a pixel, and a sliver may be thinner than
      // that.
      nudges = List.filled_by(41 * 41, i => (F64(i % 41 - 20) / 5000, F64(i / 41 - 20) / 5000))
      expect nudges.any(((dx, dy)) => {
        explains(lens.cast(objects, F64(x) + dx, F64(y) + dy), lens, frame.value, x, y)
      })
    }
  }
}

test "each pixel has the object and depth that a ray finds" (seed: u32) {
  expect_what_rays_find(jumble(seed, 0))
}

test "so does a center that's on an edge or beside a sliver" {
  expect_what_rays_find(jumble(u32(each(3_690_909_714, 764_584_118)), 0))
}

// Whether all that the pixel says agrees with the scene.
fn is_truthful(pixel: Pixel, scene: Scene) -> Bool {
  way = scene.lens.through(F64(pixel.x), F64(pixel.y))
  if (pixel.ray.to_f64() - way).length() > 1e-5 { return false }
  surface = pixel.surface else return true
  object = scene.objects.first_where(object => object.number == surface.object) else return false
  corners = ray_caster.corners(object, surface.triangle)
  weights = surface.weights.map(weight => F64(weight))
  blend = corners[0] * weights[0] + corners[1] * weights[1] + corners[2] * weights[2]
  position = surface.position.to_f64()
  normal = surface.normal.to_f64()
  flat_normal = (corners[1] - corners[0]).cross(corners[2] - corners[0]).normalize_or_zero()
  ray = Ray.new(scene.lens.eye.to_f64() + way * F64(scene.lens.near), way) else return false

  // Snapping can cover a center that's just outside the triangle, or outside what the near plane
  // left of it. The position is then held back, and needn't be where the weights lead.
  is_outside = ray.intersect_triangle(corners[0], corners[1], corners[2]) is none
  weights.all(weight => 0 <= weight <= 1)
    and (is_outside or (blend - position).length() < 1e-3 * surface.depth)
    and (scene.lens.eye.to_f64() + way * F64(surface.depth) - position).length()
      < 1e-4 * surface.depth
    and normal.dot(flat_normal).abs() > 0.9999
    and normal.dot(way) < 0
}

fn expect_truthful_pixels(scene: Scene) {
  var renderer = Renderer(width, height)
  frame = renderer.render(scene.lens.camera(), scene.objects, pixel => {
    u32(Int(is_truthful(pixel, scene)))
  })

  expect frame.colors.all(color => color == 1)
}

test "a surface's weights, position and normal agree with its mesh" (seed: u32) {
  expect_truthful_pixels(jumble(seed, 1))
}

test "they agree at a center that's on the near plane's cut, or just past the ground's far edge" {
  expect_truthful_pixels(jumble(u32(each(4_284_257_459, 2_083_418_569, 2_406_764_764)), 1))
}

// A wall of small triangles whose corners are on pixels' centers when it's seen by camera_at(0).
fn tiled_wall() -> Object {
  var triangles = List<Triangle>()
  for row in 0..40 {
    for column in 0..40 {
      at = u32(row * 41 + column)
      triangles.extend([[at, at + 1, at + 42], [at, at + 42, at + 41]])
    }
  }

  vertices = List.filled_by(41 * 41, i => vec3(F32(i % 41) * 2 - 40.5, F32(i / 41) * 2 - 40.5, -10))
  Object { number: 1, mesh: Mesh(vertices, triangles), sides: :front }
}

test "a wall of many triangles has no cracks" (dx: i8, dy: i8) {
  var renderer = Renderer(width, height)
  eye = vec3(F32(dx), F32(dy), 0) / 64
  slanted = Camera(eye, vec3(0, 0, -10), field_of_view: 1.2)
  for camera in [camera_at(0), camera_at(eye.x, eye.y), slanted] {
    frame = renderer.render(camera, [tiled_wall()], pixel => pixel.surface?.object else 0)
    expect frame.colors.all(color => color == 1)
  }
}

test "colors run row by row from the top, at any size" {
  (across, down) = each((1, 1), (1, 37), (37, 1), (17, 16), (5, 33))
  var renderer = Renderer(across, down)
  frame =
    renderer.render(camera_at(0), each([wall()][..], []), pixel => u32(pixel.y * across + pixel.x))
  expect frame.width() == across and frame.height() == down
  expect frame.colors == List.filled_by(across * down, i => u32(i))
  expect frame.color(across - 1, down - 1) == across * down - 1
}

type Doublings = Int where -100 <= it <= 100

// The same object, with its mesh in other units. Scaling by a power of two rounds nothing.
fn in_other_units(object: Object, doublings: Doublings) -> Object {
  scale = F32(2).powi(doublings)
  vertices = object.mesh.vertices().map(vertex => vertex * scale)
  var same = Object { ..object, mesh: Mesh(vertices, object.mesh.triangles()) }
  same.placement.linear = object.placement.linear / scale
  same
}

test "a mesh's units make no difference" (seed: u32, doublings: Doublings, sides: Sides) {
  var scene = jumble(seed, 1), renderer = Renderer(width, height), other = Renderer(width, height)
  for i, edit object in scene.objects {
    object.sides = sides
    if i % 2 == 1 { object.placement.linear.x = -object.placement.linear.x }
  }

  rescaled = scene.objects.map(object => in_other_units(object, doublings))
  expect other.render(scene.lens.camera(), rescaled, speckle).colors
    == renderer.render(scene.lens.camera(), scene.objects, speckle).colors
}

test "huge and tiny scenes are drawn without a panic" {
  scale = each(F32(1e-38), F32(1e-20), F32(1), F32(1e20), F32.max_value())
  var floor = ground(1, -1)
  floor.placement.linear = floor.placement.linear * scale
  near = each(F32.smallest_normal(), F32(1), F32(1e30))
  field_of_view = each(F32.smallest_normal(), F32(1), F32(3.1415925))
  var renderer = Renderer(8, 6)
  for eye in [vec3(0, 0, 0), vec3(scale, 0, 0), vec3(0.1, 0.2, 0.3) * scale] {
    camera = Camera(eye, vec3(1, -1, -9), field_of_view: field_of_view, near: near)
    frame = renderer.render(camera, [floor, square(2, vec3(0, 0, -scale), scale)], speckle)
    expect frame.depth(4, 3) >= near * 0.999
  }
}
