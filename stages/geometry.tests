import shading { Vec3, vec3 }
import ./camera { Camera }
import ./scene { Mesh, background }

fn seen(object: Object) -> Geometry {
  Geometry(View(Camera(vec3(0, 0, 0), vec3(0, 0, -1)), 16, 16), [object], none)
}

fn Geometry.faces(self) -> List<Face> { @batches.flat_map(batch => batch.faces) }
fn Geometry.patch_count(self) -> Int { @batches.sum(batch => batch.bands[0].size) }

fn triangle_object(a: Vec3, b: Vec3, c: Vec3) -> Object {
  Object { number: 5, mesh: Mesh([a, b, c], [[0, 1, 2]]) }
}

const left: Vec3 = vec3(-1, -1, -4)
const right: Vec3 = vec3(1, -1, -4)
const peak: Vec3 = vec3(0, 1, -4)

test "a face's normal points to the side that the eye is on" {
  geometry = seen(each(triangle_object(left, right, peak), triangle_object(right, left, peak)))
  expect geometry.faces().map(face => face.object) == [background, 5]
  expect (geometry.faces()[1].normal - vec3(0, 0, 1)).length() < 1e-6
  expect geometry.patch_count() == 1
}

test "a one-sided object shows only its front, even in a mirror" {
  var facing = Object { ..triangle_object(left, right, peak), sides: :front }
  var turned = Object { ..triangle_object(right, left, peak), sides: :front }
  stretch = each(F32(1), F32(-1))
  facing.placement.linear.x.x = stretch
  turned.placement.linear.x.x = stretch
  expect seen(facing).patch_count() == 1
  expect seen(turned).patch_count() == 0
}

test "a triangle that's behind the eye, edge-on or without area isn't drawn" {
  expect seen(triangle_object(-left, -right, -peak)).patch_count() == 0
  expect seen(triangle_object(vec3(0, -1, -4), peak, vec3(0, 0, -6))).patch_count() == 0
  expect seen(triangle_object(left, left, peak)).patch_count() == 0
}

test "a triangle that's cut by the frame's edge is one face with several patches" {
  geometry = seen(triangle_object(left, vec3(9, 0, -4), peak))
  expect geometry.faces().size == 2 and geometry.patch_count() == 2
}

test "a triangle that falls between the pixels' centers gets no face" {
  expect seen(triangle_object(left, left + vec3(0.01, 0, 0), left + vec3(0, 0.01, 0))).faces().size
    == 1
}

test "every triangle is found by its id, in order, however the objects fall into batches" {
  counts = each([0, 0, 1], [2048, 1, 0], [2047, 2, 2047], [5, 4100, 3])
  objects = [0, 1, 2].map(i => {
    Object { number: u32(i), mesh: Mesh([left, right, peak], List.filled(counts[i], [0, 1, 2])) }
  })

  geometry = Geometry(View(Camera(vec3(0, 0, 0), vec3(0, 0, -1)), 16, 16), objects, none)
  ids = geometry.batches.flat_map(batch => batch.bands[0].map(patch => patch.face))
  expected = [0, 1, 2].flat_map(i => List.filled_by(counts[i], triangle => (u32(i), triangle)))
  expect ids.map(id => (geometry.face(id).object, Int(geometry.face(id).triangle))) == expected
  expect geometry.face(background_face).object == background
}
