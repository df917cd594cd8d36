// The package gives just the answers that plain.stet does.

import checkerboard {
  Camera, ColorTolerance, Frame, Mesh, NumberPair, Object, ObjectNumber, Pixel, Renderer, Side,
  Surface, Triangle,
}
import random
import shading { Vec3, vec3 }
import extra/space { Affine, Quat }
import ./footprint { grazing_triangle }
import ./helpers { Scene, camera_at, ground, jumble, scatter, square, wall }
import ./plain { Plain, fingerprint, patches }

type Pair { fast: Renderer, slow: Plain }

fn Pair.new(width: Side, height: Side, tolerance: F32 = 0.001) -> Pair {
  Pair { fast: Renderer(width, height, tolerance), slow: Plain { width, height, tolerance } }
}

type BadWeights { weights: [F32; 3] }

// The two renderers could agree on weights that aren't numbers.
fn checked_fingerprint(pixel: Pixel) -> u32 {
  weights = pixel.surface?.weights else [1, 0, 0]
  if not (weights.all(weight => 0 <= weight <= 1) and (weights.sum() - 1).abs() < 1e-6) {
    fail BadWeights { weights }
  }

  fingerprint(pixel)
}

fn Pair.expect_the_same(edit self, camera: Camera, objects: [Object]) {
  frame = @fast.render(camera, objects, checked_fingerprint)
  expect @slow.render(camera, objects, fingerprint).difference(frame.value) == none
}

fn Pair.set_color_tolerance(edit self, tolerance: ColorTolerance?) {
  @fast.set_color_tolerance(tolerance)
  @slow.color_tolerance = tolerance
}

// A bumpy sheet, two units on a side, whose bumps depend on `phase`.
fn sheet(cells: Int, phase: F32) -> Mesh {
  stride = cells + 1
  vertices = List.filled_by(stride * stride, i => {
    (x, y) = (F32(i % stride) * 2 / F32(cells) - 1, F32(i / stride) * 2 / F32(cells) - 1)
    vec3(x, y, if x < 0 { 0.3 * (5 * y).sin() } else { 0.3 * (4 * x + phase).sin() })
  })

  var triangles = List<Triangle>()
  for cell in 0..cells * cells {
    (near, far) = (u32(cell + cell / cells), u32(cell + cell / cells + stride))
    triangles.extend([[near, near + 1, far + 1], [near, far + 1, far]])
  }

  Mesh(vertices, triangles)
}

// Sheets of all sizes that hide each other. Some are mirrored or one-sided, and some move, bend,
// come and go, or have a twin in the same place.
fn crowd(seed: u32, time: F32) -> List<Object> {
  var rng = random.new(seed), objects = List<Object>()
  for i in 0..6 {
    habit = rng.below(6)
    mesh = sheet([1, 3, 6, 13][rng.below(4)], if habit == 0 { time } else { 0 })
    scale = vec3(if rng.below(3) == 0 { -1 } else { 1 }, 1, 1) * (0.2 + 5 * F32(rng.float()))
    turn = Quat.from_rotation_vector(scatter(edit rng, 1.5))
    at = vec3(0, 0, -6) + scatter(edit rng, 6) + vec3(if habit == 1 { time / 3 } else { 0 }, 0, 0)
    placement = Affine.from_scale_rotation_translation(scale, turn, at)
    object = Object {
      number: 0xffff_fffe - u32(i),
      mesh,
      placement,
      sides: if rng.below(2) == 0 { :front } else { :both },
    }

    if habit != 2 or time != 1 { objects.push(object) }
    if habit == 3 { objects.insert(0, Object { ..object, number: u32(i) }) }
  }

  objects
}

type Width = Int where 1 <= it <= 100
type Height = Int where 1 <= it <= 40

test "on films of loose triangles" (seed: u32, width: Width, height: Height) {
  var pair = Pair(width, height)
  for time in [F32(0), 1, 1.02, 1.02, 6] {
    scene = jumble(seed, time)
    pair.expect_the_same(scene.lens.camera(), scene.objects)
  }
}

test "on films of meshes" (seed: u32, width: Width, height: Height, strictness: u8) {
  var rng = random.new(seed), eye = vec3(0, 0, 0), target = vec3(0, 0, -6)
  var pair = Pair(width, height, [F32(0.001), 0.005, 0, 0.1, F32.max_value()][strictness % 5])
  for time in 0..4 {
    pace = [F32(0), 0.05, 1][rng.below(3)]
    eye += scatter(edit rng, pace)
    target += scatter(edit rng, pace)
    pair.expect_the_same(Camera(eye, target, near: 0.5), crowd(seed, F32(time)))
  }
}

test "with a color tolerance that comes and goes" (seed: u32, width: Width, height: Height) {
  var rng = random.new(seed), pair = Pair(width, height), light = 0
  for time in [F32(0), 0, 1, 1.02, 1.02, 1.02] {
    tolerances: List<ColorTolerance?> = [none, 0, 1, 15, 16, 17, 224, rng.below(256)]
    pair.set_color_tolerance(tolerances[rng.below(tolerances.size)])
    light += rng.below(2)
    Scene { lens, objects } = jumble(seed, time)
    frame = pair.fast.render(lens.camera(), objects, pixel => patches(pixel, light))
    picture = pair.slow.render(lens.camera(), objects, pixel => patches(pixel, light))
    expect picture.difference(frame.value) == none
  }
}

fn shuffled_numbers(edit rng: random.Rng) -> List<ObjectNumber> {
  var numbers: List<ObjectNumber> = [0, 1, 2, 3, 4, 9, 0xffff_fffe]
  rng.shuffle(edit numbers)
  numbers
}

// The pairs pay no heed to the scene. They name objects that aren't there, take numbers that are in
// use, and lead objects to the history of others.
test "with any pairs of numbers between frames" (seed: u32, width: Width, height: Height) {
  var rng = random.new(seed), pair = Pair(width, height, [F32(0.001), F32.max_value()][seed % 2])
  for time in [F32(0), 0, 1, 1.02, 1.02] {
    for _ in 0..rng.below(3) {
      (olds, news) = (shuffled_numbers(edit rng), shuffled_numbers(edit rng))
      pairs: List<NumberPair> = List.filled_by(rng.below(8), i => (olds[i], news[i]))
      pair.fast.renumber(pairs)
      pair.slow.renumber(pairs.map(((from, to)) => (u32(from), u32(to))))
    }

    scene = jumble(seed, time)
    pair.expect_the_same(scene.lens.camera(), scene.objects)
  }
}

// The shading function isn't told the number, so that both films get the same colors.
fn nameless_patches(pixel: Pixel, light: Int) -> u32 {
  patches(
    Pixel { ..pixel, surface: pixel.surface.map(surface => Surface { ..surface, object: 0 }) },
    light,
  )
}

test "a film is drawn just as if its objects had kept their numbers" (
  seed: u32,
  width: Width,
  height: Height,
) {
  tolerance: ColorTolerance? = if seed % 2 == 0 { 16 } else { none }
  var rng = random.new(seed), numbers = shuffled_numbers(edit rng)
  var steady = Renderer(width, height, color_tolerance: tolerance), changing = copy steady
  for light, time in [F32(0), 0, 1, 1.02, 1.02] {
    for _ in 0..rng.below(3) {
      next = shuffled_numbers(edit rng)
      changing.renumber(List.filled_by(next.size, i => (numbers[i], next[i])))
      numbers = next
    }

    Scene { lens, objects } = jumble(seed, time)
    renumbered = List.filled_by(objects.size, i => Object { ..objects[i], number: numbers[i] })
    expected = steady.render(lens.camera(), objects, pixel => nameless_patches(pixel, light))
    frame = changing.render(lens.camera(), renumbered, pixel => nameless_patches(pixel, light))
    expect frame.sources == expected.sources and frame.colors == expected.colors
    for i in 0..width * height {
      expect frame.motion(i % width, i / width) == expected.motion(i % width, i / width)
    }
  }
}

fn expect_the_same_on_grazing_triangle(seed: Int) {
  shot = grazing_triangle(seed)
  var pair = Pair(shot.width, shot.height), nudged = shot.object
  nudged.placement.at = vec3(0, 1e-6, 0)
  for object in [nudged, shot.object, shot.object] { pair.expect_the_same(shot.camera, [object]) }
}

test "on triangles that graze a center" (seed: u32) { expect_the_same_on_grazing_triangle(seed) }

test "on some of those that have strays" {
  expect_the_same_on_grazing_triangle(each(513, 868, 1048, 1231, 1423, 1559, 2075, 2518))
}

test "when corners are on pixels' centers, and surfaces tie" {
  var pair = Pair(64, 20)
  tiles = Object { ..square(3, vec3(0.5, 0.5, -10), 1), mesh: sheet(8, 0) }
  flat = Object {
    ..tiles,
    placement: Affine { ..tiles.placement, linear: space.Mat3.from_scale(vec3(8, 8, 0)) },
  }

  objects = each([flat, wall(1), wall(0)], [wall(0), flat, wall(1)])
  for x in [F32(0), 0, 1, 1.5, 40] { pair.expect_the_same(camera_at(x), objects) }
}

test "on a mesh whose triangles are scattered, and each there twice" {
  smooth = sheet(15, 0)
  count = smooth.triangles().size
  triangles = List.filled_by(2 * count, i => smooth.triangles()[i * 101 % count])
  objects = [
    Object { ..square(3, vec3(0, 0, -2), 1), mesh: Mesh(smooth.vertices().list(), triangles) },
  ]
  var pair = Pair(64, 40)
  for x in [F32(0), 0, 0.1] { pair.expect_the_same(camera_at(x), objects) }
}

test "on one that also holds a vast ground" {
  smooth = sheet(32, 0)
  (count, first) = (smooth.triangles().size, u32(smooth.vertices().size))
  var triangles = List.filled_by(2 * count, i => smooth.triangles()[i * 101 % count])
  triangles.insert(count, [first, first + 1, first + 2])
  corners = [vec3(-1, -1, 0), vec3(1, -1, 0), vec3(0, 1, 0)].map(corner => corner * 50_000)
  mesh = Mesh(smooth.vertices() + corners, triangles)
  var pair = Pair(64, 40)
  for x in [F32(0), 0.1] {
    pair.expect_the_same(camera_at(x), [Object { ..square(3, vec3(0, 0, -2), 1), mesh }])
  }
}

test "on huge and tiny scenes" {
  scale = each(F32(1e-38), F32(1e-20), F32(1), F32(1e20), F32.max_value())
  var floor = ground(1, -1)
  var bumps = Object { ..square(3, vec3(0, 0, -scale), 1), mesh: sheet(3, 0) }
  floor.placement.linear = floor.placement.linear * scale
  bumps.placement.linear = bumps.placement.linear * (scale / 2)
  near = each(F32.smallest_normal(), F32(1), F32(1e30))
  field_of_view = each(F32.smallest_normal(), F32(1), F32(3.1415925))
  var pair = Pair(8, 6, each(F32(0.005), F32.max_value()))
  for eye in [vec3(0, 0, 0), vec3(0, 0, 0), vec3(scale, 0, 0), vec3(0.1, 0.2, 0.3) * scale] {
    camera = Camera(eye, vec3(1, -1, -9), field_of_view: field_of_view, near: near)
    pair.expect_the_same(camera, [floor, square(2, vec3(0, 0, -scale), scale), bumps])
  }
}

// Any finite number. Most are small, and many are on a pixel's center or edge.
fn wild_number(edit rng: random.Rng) -> F32 {
  sign = if rng.below(2) == 0 { F32(1) } else { -1 }
  sign * match rng.below(8) {
    0 => F32.from_bits(u32(rng.below(0x7f80_0000)))
    1 => [F32(0), F32.smallest_normal(), F32.max_value(), 1e-7, 1e7][rng.below(5)]
    2 | 3 | 4 => F32(rng.below(24)) / 2
    else => F32(rng.float()) * 10
  }
}

fn wild_point(edit rng: random.Rng) -> Vec3 {
  vec3(wild_number(edit rng), wild_number(edit rng), wild_number(edit rng))
}

fn wild_object(edit rng: random.Rng, number: Int) -> Object {
  vertices = List.filled_by(3 + rng.below(9), _ => wild_point(edit rng))
  triangles: List<Triangle> = List.filled_by(rng.below(40), _ => {
    [u32(rng.below(vertices.size)), u32(rng.below(vertices.size)), u32(rng.below(vertices.size))]
  })

  var object = Object { ..square(u32(number), vec3(0, 0, -10), 1), mesh: Mesh(vertices, triangles) }
  if rng.below(3) == 0 { object.placement.linear.x = wild_point(edit rng) }
  if rng.below(3) == 0 { object.placement.linear.z = wild_point(edit rng) }
  if rng.below(3) == 0 { object.placement.at = wild_point(edit rng) }
  if rng.below(3) == 0 { object.sides = :front }
  object
}

fn expect_the_same_on_wild_scenes(seed: u32, width: Width, height: Height) {
  var rng = random.new(seed), pair = Pair(width, height), camera = camera_at(0)
  var objects = List.filled_by(3, number => wild_object(edit rng, number))
  for _ in 0..3 {
    pair.expect_the_same(camera, objects)
    objects[rng.below(3)].placement.at = wild_point(edit rng)
    field_of_view = if rng.below(2) == 0 { 1 } else { wild_number(edit rng).abs() }
    near = if rng.below(2) == 0 { 0.05 } else { wild_number(edit rng).abs() }
    camera = Camera(
      wild_point(edit rng),
      vec3(0, 0, -10),
      field_of_view: field_of_view,
      near: near,
    ) catch _ {
      camera
    }
  }
}

// The rasterizer's indexes come from floats, and aren't proved to be in range.
test "on scenes that mix numbers of every size" (seed: u32, width: Width, height: Height) {
  expect_the_same_on_wild_scenes(seed, width, height)
}

test "on one where a sliver's normal has a negative zero" {
  expect_the_same_on_wild_scenes(2, 75, 1)
}

test "on one where a plane of weights overflows" {
  expect_the_same_on_wild_scenes(2_357_547_040, 2, 2)
}

data Refused { x: Int, y: Int }

fn refuse_some(pixel: Pixel, seed: u32) -> u32 {
  if (fingerprint(pixel) ^ seed) % 61 == 0 { fail Refused { x: pixel.x, y: pixel.y } }
  0
}

test "the failure is that of the first pixel, in reading order, that fails" (seed: u32) {
  var pair = Pair(70, 36), expected: Refused? = none, found: Refused? = none
  pair.expect_the_same(jumble(seed, 0).lens.camera(), jumble(seed, 0).objects)
  scene = jumble(seed, 4)
  _ = pair.slow.render(
    scene.lens.camera(),
    scene.objects,
    pixel => refuse_some(pixel, seed),
  ) catch Refused(e) {
    expected = e
  }

  _ = pair.fast.render(
    scene.lens.camera(),
    scene.objects,
    pixel => refuse_some(pixel, seed),
  ) catch Refused(e) {
    found = e
  }

  expect found == expected
}

// Most of the second frame's history has the wrong color. The pixels that are shaded for another
// reason only fail in the last row, if at all.
fn refuse_rejected(pixel: Pixel, seed: u32, unchecked: Frame) -> u32 {
  may_fail = unchecked.source(pixel.x, pixel.y) == :reused or pixel.y == 35
  if may_fail { refuse_some(pixel, seed) } else { 0 }
}

test "the check's pixels fail after all of the others, in reading order too" (seed: u32) {
  var pair = Pair(70, 36), expected: Refused? = none, found: Refused? = none
  pair.expect_the_same(jumble(seed, 0).lens.camera(), jumble(seed, 0).objects)
  (camera, objects) = (jumble(seed, 1).lens.camera(), jumble(seed, 1).objects)
  var rehearsal = copy pair.fast
  unchecked = rehearsal.render(camera, objects, fingerprint)
  pair.set_color_tolerance(16)
  _ = pair.slow.render(
    camera,
    objects,
    pixel => refuse_rejected(pixel, seed, unchecked.value),
  ) catch Refused(e) {
    expected = e
  }

  _ = pair.fast.render(
    camera,
    objects,
    pixel => refuse_rejected(pixel, seed, unchecked.value),
  ) catch Refused(e) {
    found = e
  }

  expect found == expected
  pair.expect_the_same(camera, objects)
}
