// Each pixel's motion leads back to where the same point was in the frame before.

import checkerboard { Camera, Mesh, Object, Renderer }
import shading { Vec2, vec2, vec3 }
import ./helpers { camera_at, height, jumble, speckle, square, wall, width }

fn middle_motion(first: Camera, before: [Object], second: Camera, after: [Object]) -> Vec2? {
  var renderer = Renderer(width, height)
  expect renderer.render(first, before, speckle).motion(16, 10) is none
  renderer.render(second, after, speckle).motion(16, 10)
}

test "motion follows the camera and the object" {
  moved = square(0, vec3(2, 0.25, -10), 100)
  expect middle_motion(camera_at(0), [wall()], camera_at(0), [wall()]) == vec2(0, 0)
  expect middle_motion(camera_at(0), [wall()], camera_at(3, 1.5), [wall()]) == vec2(3, -1.5)
  expect middle_motion(camera_at(0), [wall()], camera_at(0), [moved]) == vec2(-2, 0.25)
  expect middle_motion(camera_at(0), [wall()], camera_at(2, 0.25), [moved]) == vec2(0, 0)
}

test "motion follows vertices that move within a mesh" {
  mesh = wall().mesh
  slid = Mesh(mesh.vertices().map(vertex => vertex + vec3(4, 0, 0)), mesh.triangles())
  after = Object { ..wall(), mesh: slid }
  expect middle_motion(camera_at(0), [wall()], camera_at(0), [after]) == vec2(-4, 0)
}

test "the background doesn't move as the camera walks" {
  expect middle_motion(camera_at(0), [], camera_at(50, 7, -9), []) == vec2(0, 0)
}

test "there's no motion for a new object, a new mesh or the far side of a wall" {
  expect middle_motion(camera_at(0), [wall(0)], camera_at(0), [wall(1)]) is none

  mesh = wall().mesh
  grown = Object { ..wall(), mesh: Mesh(mesh.vertices() + [vec3(0, 0, 0)], mesh.triangles()) }
  expect middle_motion(camera_at(0), [wall()], camera_at(0), [grown]) is none

  behind = Camera(vec3(0, 0, -20), vec3(0, 0, 0))
  expect middle_motion(behind, [wall()], camera_at(0), [wall()]) is none
}

test "there's no motion for a point that was behind the eye" {
  objects = each([wall()][..], [])
  turned_away = Camera(vec3(0, 0, 0), vec3(0, 0, 1))
  expect middle_motion(turned_away, objects, camera_at(0), objects) is none
}

fn expect_true_motion(seed: u32) {
  (before, after) = (jumble(seed, 0), jumble(seed, 1))
  var renderer = Renderer(width, height), checked = 0
  _ = renderer.render(before.lens.camera(), before.objects, speckle)
  frame = renderer.render(after.lens.camera(), after.objects, speckle)
  for y in 0..height {
    for x in 0..width {
      if after.is_on_an_edge(frame.value, x, y) { continue }

      motion = frame.motion(x, y) else continue
      (old_x, old_y) =
        before.lens.place_of(before.way_before(after, x, y)) else panic("it was in front")

      // Motion is rounded by up to 1/32. A point that was almost beside the eye is also thrown far
      // off the screen, by a division that magnifies an F32's error as the square of the distance.
      slack = 0.04 + (old_x * old_x + old_y * old_y) * 1e-7
      expect (F64(x) + motion.x - old_x).abs() < slack and (F64(y) + motion.y - old_y).abs() < slack
      checked += 1
    }
  }

  expect checked > 0
}

test "motion agrees with carrying a ray's hit back to the frame before" (seed: u32) {
  expect_true_motion(seed)
}

test "it agrees for points that were almost beside the eye, and around a sliver" {
  expect_true_motion(u32(each(349_697_870, 804_665_889, 729_200_480)))
}
