import shading { Vec3, vec3 }
import ./camera { Camera }
import ./describe { Details }
import ./pixel { Facet }
import ./scene { Mesh, Object, background }

const side = 32

fn geometry_of(objects: [Object]) -> Geometry {
  Geometry(View(Camera(vec3(0, 0, 0), vec3(0, 0, -1)), side, side), objects)
}

// The faces that are drawn, apart from the backdrop.
fn seen(objects: [Object]) -> List<Face> {
  draw_band(geometry_of(objects), 0).faces[1..].map(Face.of)
}

fn triangle_object(a: Vec3, b: Vec3, c: Vec3) -> Object {
  Object { number: 5, mesh: Mesh([a, b, c], [[0, 1, 2]]) }
}

const left: Vec3 = vec3(-1, -1, -4)
const right: Vec3 = vec3(1, -1, -4)
const peak: Vec3 = vec3(0, 1, -4)

test "a face's normal points to the side that the eye is on" {
  objects = [each(triangle_object(left, right, peak), triangle_object(right, left, peak))]
  faces = draw_band(geometry_of(objects), 0).faces
  expect faces.map(face => Face.of(face).object) == [background, 5]
  facet = Facet.unpack(j => Details(geometry_of(objects), none, faces).facets[1][j])
  expect (facet.normal - vec3(0, 0, 1)).length() < 1e-6
}

test "a one-sided object shows only its front, even in a mirror" {
  var facing = Object { ..triangle_object(left, right, peak), sides: :front }
  var turned = Object { ..triangle_object(right, left, peak), sides: :front }
  stretch = each(F32(1), F32(-1))
  facing.placement.linear.x.x = stretch
  turned.placement.linear.x.x = stretch
  expect seen([facing]).size == 1
  expect seen([turned]).is_empty()
}

test "that holds for a mesh in units so small that their cube is no F32" {
  var giant = Object { ..triangle_object(left * 1e16, right * 1e16, peak * 1e16), sides: :front }
  giant.placement.linear = space.Mat3.from_scale(vec3(-1e-16, 1e-16, 1e-16))
  expect seen([giant]).size == 1
}

test "a triangle that's behind the eye, edge-on or without area isn't drawn" {
  expect seen([triangle_object(-left, -right, -peak)]).is_empty()
  expect seen([triangle_object(vec3(0, -1, -4), peak, vec3(0, 0, -6))]).is_empty()
  expect seen([triangle_object(left, left, peak)]).is_empty()
}

test "a triangle that's cut by the frame's edge is one face" {
  expect seen([triangle_object(left, vec3(9, 0, -4), peak)]).size == 1
}

test "a triangle that falls between the pixels' centers gets no face" {
  expect seen([triangle_object(left, left + vec3(0.01, 0, 0), left + vec3(0, 0.01, 0))]).is_empty()
}

// Each triangle covers the center of a pixel of its own, beginning at the pixel numbered `first`.
fn specks(number: Int, first: Int, count: Int) -> Object {
  to_ray = geometry_of([]).view.to_ray.to_f32()
  vertices = List.filled_by(3 * count, i => {
    pixel = vec3(F32((first + i / 3) % side), F32((first + i / 3) / side), 1)
    to_ray.apply(pixel + ([left, right, peak][i % 3] + vec3(0, 0, 4)) * 0.3) * F32(1 + i / 3 % 7)
  })

  triangles: List<scene.Triangle> =
    List.filled_by(count, i => [u32(3 * i), u32(3 * i + 1), u32(3 * i + 2)])
  Object { number: u32(number), mesh: Mesh(vertices, triangles) }
}

test "every triangle is drawn under its own number, however the objects fall into clusters" {
  counts = each([0, 0, 1], [16, 1, 0], [255, 2, 257], [5, 530, 3])
  faces = seen([0, 1, 2].map(i => specks(i, counts[..i].sum(), counts[i])))
  expected = [0, 1, 2].flat_map(i => List.filled_by(counts[i], k => (u32(i), u32(k))))
  expect faces.map(face => (face.object, face.triangle)).sorted() == expected
}

test "an object that's hidden gets no faces, even if it comes first" {
  cover = Object { ..triangle_object(left * 9, right * 9, peak * 9), number: 6 }
  near_cover = Object { ..cover, placement: Affine { ..cover.placement, at: vec3(0, 0, 33) } }
  expect seen([triangle_object(left, right, peak), near_cover]).map(face => face.object) == [6]
}
