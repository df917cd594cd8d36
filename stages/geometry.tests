import ./camera { Camera }
import ./scene { Mesh }

fn seen(object: Object) -> Geometry {
  Geometry(View(Camera(vec3(0, 0, 0), vec3(0, 0, -1)), 16, 16), [object], none)
}

fn triangle_object(a: Vec3, b: Vec3, c: Vec3) -> Object {
  Object { number: 5, mesh: Mesh([a, b, c], [[0, 1, 2]]) }
}

const left: Vec3 = vec3(-1, -1, -4)
const right: Vec3 = vec3(1, -1, -4)
const peak: Vec3 = vec3(0, 1, -4)

test "a face's normal points to the side that the eye is on" {
  geometry = seen(each(triangle_object(left, right, peak), triangle_object(right, left, peak)))
  expect geometry.faces.map(face => face.object) == [background, 5]
  expect (geometry.faces[1].normal - vec3(0, 0, 1)).length() < 1e-6
  expect geometry.patches.size == 1
}

test "a one-sided object shows only its front, even in a mirror" {
  var facing = Object { ..triangle_object(left, right, peak), sides: :front }
  var turned = Object { ..triangle_object(right, left, peak), sides: :front }
  stretch = each(F32(1), F32(-1))
  facing.placement.linear.x.x = stretch
  turned.placement.linear.x.x = stretch
  expect seen(facing).patches.size == 1
  expect seen(turned).patches.is_empty()
}

test "a triangle that's behind the eye, edge-on or without area isn't drawn" {
  expect seen(triangle_object(-left, -right, -peak)).patches.is_empty()
  expect seen(triangle_object(vec3(0, -1, -4), peak, vec3(0, 0, -6))).patches.is_empty()
  expect seen(triangle_object(left, left, peak)).patches.is_empty()
}

test "a triangle that's cut by the frame's edge is one face with several patches" {
  geometry = seen(triangle_object(left, vec3(9, 0, -4), peak))
  expect geometry.faces.size == 2 and geometry.patches.size == 2
}
