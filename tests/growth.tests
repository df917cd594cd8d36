// History is rejected where its surface has grown over twice as large on the screen.

import checkerboard { Camera, Frame, Mesh, Object, Pixel, Renderer, Source }
import random
import shading { vec2, vec3 }
import extra/space { Affine, Mat3 }
import ./helpers { Scene, scatter, speckle, square }
import ./ray_caster { Lens, Point }

fn camera_at(z: F32, field_of_view: F32 = 1) -> Camera {
  Camera(vec3(0, 0, z), vec3(0, 0, z - 1), field_of_view: field_of_view)
}

fn wall() -> Object { square(0, vec3(0, 0, 0), 40) }

fn second_frame(first: Camera, before: [Object], second: Camera, after: [Object]) -> Frozen<Frame> {
  var renderer = Renderer(320, 180)
  _ = renderer.render(first, before, speckle)
  renderer.render(second, after, speckle)
}

// How many pixels are reused, off the screen and too coarse. There are 28,800 that aren't
// scheduled.
fn counts(frame: Frozen<Frame>) -> List<Int> {
  [Source.reused, :off_screen, :too_coarse].map(wanted => frame.sources.count(it => it == wanted))
}

test "a jump toward a wall is shaded in full, and its motion is still reported" {
  frame = second_frame(camera_at(10), [wall()], camera_at(4), [wall()])
  var fresh = Renderer(320, 180)
  expect counts(frame) == [0, 0, 28_800]
  expect frame.colors == fresh.render(camera_at(4), [wall()], speckle).colors
  expect frame.source(2, 2) == :too_coarse and frame.motion(2, 2) == vec2(94.5, 52.5)
}

test "a shorter jump is reused, and so is one away from the wall" {
  expect counts(second_frame(camera_at(10), [wall()], camera_at(6), [wall()])) == [28_800, 0, 0]
  expect counts(second_frame(camera_at(1), [wall()], camera_at(10), [wall()])) == [288, 28_512, 0]
}

test "a zoom can make the background too coarse" {
  expect counts(second_frame(camera_at(0), [], camera_at(0, 0.1), [])) == [0, 0, 28_800]
  expect counts(second_frame(camera_at(0), [], camera_at(0, 0.7), [])) == [28_800, 0, 0]
}

test "a wall that's stretched is too coarse if any one direction is, even a diagonal" {
  (x, y, expected) = each(
    (vec3(1.8, 0, 0), vec3(0, 1.8, 0), [28_800, 0, 0]),
    (vec3(3, 0, 0), vec3(0, 0.5, 0), [0, 14_400, 14_400]),
    (vec3(1.75, 0.75, 0), vec3(0.75, 1.75, 0), [0, 1090, 27_710]),
  )

  placement = Affine { linear: Mat3 { x, y, z: vec3(0, 0, 1) }, at: vec3(0, 0, 0) }
  moved = wall().mesh.vertices().map(vertex => placement.transform_point(vertex))
  stretched = each(
    Object { ..wall(), placement },
    Object { ..wall(), mesh: Mesh(moved, wall().mesh.triangles()) },
  )

  expect counts(second_frame(camera_at(10), [wall()], camera_at(10), [stretched])) == expected
}

test "a card that turns from edge-on is too coarse" {
  card = square(0, vec3(0, 0, 0), 2)
  aside = Camera(vec3(9.7, 0, 2.4), vec3(0, 0, 0))
  frame = second_frame(aside, [card], camera_at(10), [card])
  expect frame.source(160, 90) == :too_coarse
  expect frame.sources.count(source => source == :too_coarse) > 1500
}

test "one triangle can be too coarse only in part" {
  corners = [vec3(-90, -1, 20), vec3(90, -1, 20), vec3(0, -1, -90)]
  floor = Object { number: 0, mesh: Mesh(corners, [[0, 1, 2]]) }
  frame = second_frame(camera_at(1.5), [floor], camera_at(0), [floor])

  // Its rows have spread by (1 + 1.5 / depth)^2, which is 2 in row 135.
  expect frame.source(160, 130) == :reused and frame.source(160, 140) == :too_coarse
}

test "a pixel that's rejected for another reason keeps that one" {
  var renderer = Renderer(321, 181)
  for _ in 0..3 {
    _ = renderer.render(camera_at(10), [wall(), square(1, vec3(1, 0, 1), 0.5)], speckle)
  }

  // From the middle, each fourth pixel lands dead on a center, and half of those were reused.
  frame = renderer.render(camera_at(2.5), [wall()], speckle)
  expect frame.source(160, 90) == :too_coarse and frame.source(164, 90) == :too_old
  expect frame.source(230, 90) == :other_object
}

test "a reused color is never over two pixels out of place" (distance: u8, aside: i8) {
  var renderer = Renderer(64, 40), fresh = Renderer(64, 40)
  for _ in 0..2 { _ = renderer.render(camera_at(10), [wall()], place_on_wall) }

  eye = vec3(F32(aside) / 100, 0, 1 + F32(distance) / 25)
  camera = Camera(eye, eye + vec3(0, 0, -1))
  frame = renderer.render(camera, [wall()], place_on_wall)
  pixel_size = 2 * F32(0.5).tan() * eye.z / 40 * 1000
  for i, truth in fresh.render(camera, [wall()], place_on_wall).colors {
    color = frame.colors[i]
    error = vec2(F32(color >> 16) - F32(truth >> 16), F32(color & 0xffff) - F32(truth & 0xffff))
    expect error.length() <= 2 * pixel_size
  }
}

// In millimeters from a corner.
fn place_on_wall(pixel: Pixel) -> u32 {
  at = (pixel.surface else panic("the wall fills the frame")).position * 1000 + 32_000
  u32(at.x.to_int_clamped(0, 0xffff) << 16) | u32(at.y.to_int_clamped(0, 0xffff))
}

// Two views of one large triangle against the sky. The camera jumps, turns and zooms, and the
// triangle's corners move.
fn leap(seed: u32) -> List<Scene> {
  var rng = random.new(seed)
  List.filled_by(2, _ => {
    corners = [vec3(-9, -6, 0), vec3(9, -6, 0), vec3(0, 9, 0)].map(at => at + scatter(edit rng, 4))
    lens = Lens {
      eye: vec3(0, 0, 12) + scatter(edit rng, 8),
      target: scatter(edit rng, 2),
      up: vec3(0, 1, 0) + scatter(edit rng, 0.5),
      field_of_view: 0.4 + 1.6 * F32(rng.float()),
      width: 40,
      height: 24,
    }

    Scene { lens, objects: [Object { number: 0, mesh: Mesh(corners, [[0, 1, 2]]) }] }
  })
}

// Where a place on the later screen was on the earlier one, going by the triangle's plane or the
// sky.
fn place_before(before: Scene, after: Scene, is_sky: Bool, x: F64, y: F64) -> (F64, F64)? {
  way = after.lens.through(x, y)
  if is_sky { return before.lens.place_of(way) }

  now = ray_caster.corners(after.objects[0], 0).map(at => at - after.lens.eye.to_f64())
  then = ray_caster.corners(before.objects[0], 0).map(at => at - before.lens.eye.to_f64())
  parts = [0, 1, 2].map(i => now[(i + 1) % 3].cross(now[(i + 2) % 3]).dot(way))
  before.lens.place_of((then[0] * parts[0] + then[1] * parts[1] + then[2] * parts[2]) / parts.sum())
}

// The least that a step from a pixel spans in the frame before, for each pixel of its length. This
// tries short steps in every direction.
fn shortest_span(before: Scene, after: Scene, is_sky: Bool, x: Int, y: Int) -> F64 {
  [here, right, below] = [(0.0, 0.0), (1e-4, 0.0), (0.0, 1e-4)].map(((dx, dy)) => {
    (old_x, old_y) =
      place_before(before, after, is_sky, F64(x) + dx, F64(y) + dy) else panic("it was in view")
    Point { x: old_x, y: old_y, z: 0 } * 1e4
  }) else panic("there are three")

  var shortest = F64.infinity()
  for degrees in 0..180 {
    angle = F64(degrees).to_radians()
    shortest = min(shortest, ((right - here) * angle.cos() + (below - here) * angle.sin()).length())
  }

  shortest
}

test "history is too coarse just where some step spans less than half a pixel" (seed: u32) {
  [before, after] = leap(seed) else panic("there are two")
  var renderer = Renderer(40, 24)
  _ = renderer.render(before.lens.camera(), before.objects, speckle)
  frame = renderer.render(after.lens.camera(), after.objects, speckle)
  for i, source in frame.sources {
    if source is not (:reused | :too_coarse) { continue }

    (x, y) = (i % 40, i / 40)
    span = shortest_span(before, after, frame.object(x, y) is none, x, y)
    expect if source == :reused { span > 0.475 } else { span < 0.525 }
  }
}
