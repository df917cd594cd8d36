import shading { Vec3, vec3 }
import ./camera { Camera }
import ./describe { Details }
import ./pixel { Facet }
import ./scene { Mesh, Object, background }

fn geometry_of(objects: [Object]) -> Geometry {
  Geometry(View(Camera(vec3(0, 0, 0), vec3(0, 0, -1)), 16, 16), objects)
}

// The faces that are drawn, apart from the backdrop.
fn seen(objects: [Object]) -> List<Face> {
  draw_band(geometry_of(objects), 0).faces[1..].map(Face.of)
}

fn triangle_object(a: Vec3, b: Vec3, c: Vec3) -> Object {
  Object { number: 5, mesh: Mesh([a, b, c], [[0, 1, 2]]) }
}

const left: Vec3 = vec3(-1, -1, -4)
const right: Vec3 = vec3(1, -1, -4)
const peak: Vec3 = vec3(0, 1, -4)

test "a face's normal points to the side that the eye is on" {
  objects = [each(triangle_object(left, right, peak), triangle_object(right, left, peak))]
  faces = draw_band(geometry_of(objects), 0).faces
  expect faces.map(face => Face.of(face).object) == [background, 5]
  facet = Facet.unpack(j => Details(geometry_of(objects), none, faces).facets[1][j])
  expect (facet.normal - vec3(0, 0, 1)).length() < 1e-6
}

test "a one-sided object shows only its front, even in a mirror" {
  var facing = Object { ..triangle_object(left, right, peak), sides: :front }
  var turned = Object { ..triangle_object(right, left, peak), sides: :front }
  stretch = each(F32(1), F32(-1))
  facing.placement.linear.x.x = stretch
  turned.placement.linear.x.x = stretch
  expect seen([facing]).size == 1
  expect seen([turned]).is_empty()
}

test "a triangle that's behind the eye, edge-on or without area isn't drawn" {
  expect seen([triangle_object(-left, -right, -peak)]).is_empty()
  expect seen([triangle_object(vec3(0, -1, -4), peak, vec3(0, 0, -6))]).is_empty()
  expect seen([triangle_object(left, left, peak)]).is_empty()
}

test "a triangle that's cut by the frame's edge is one face" {
  expect seen([triangle_object(left, vec3(9, 0, -4), peak)]).size == 1
}

test "a triangle that falls between the pixels' centers gets no face" {
  expect seen([triangle_object(left, left + vec3(0.01, 0, 0), left + vec3(0, 0.01, 0))]).is_empty()
}

// Each triangle is nearer than those before it.
fn stack(number: Int, count: Int) -> Object {
  vertices = List.filled_by(3 * count, i => {
    [left, right, peak][i % 3] * (9 - 2 * F32(number) - F32(i / 3) / F32(count))
  })

  triangles: List<scene.Triangle> =
    List.filled_by(count, i => [u32(3 * i), u32(3 * i + 1), u32(3 * i + 2)])
  Object { number: u32(number), mesh: Mesh(vertices, triangles) }
}

test "every triangle is drawn under its own number, however the objects fall into clusters" {
  counts = each([0, 0, 1], [16, 1, 0], [255, 2, 257], [5, 530, 3])
  faces = seen([0, 1, 2].map(i => stack(i, counts[i])))
  expected = [0, 1, 2].flat_map(i => List.filled_by(counts[i], k => (u32(i), u32(k))))
  expect faces.map(face => (face.object, face.triangle)) == expected
}
