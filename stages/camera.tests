const origin: Vec3 = vec3(0, 0, 0)
const ahead: Vec3 = vec3(0, 0, -1)

fn seen_at(view: View, point: Vec3) -> ViewPoint {
  view.of_object(Affine.identity()).transform_point(point.to_f64())
}

fn is_near(a: ViewPoint, b: ViewPoint) -> Bool { (a - b).length() < 1e-4 }

test "the target is in the middle, x runs right and y runs down" {
  view = View(Camera(origin, ahead, field_of_view: F32(pi / 2)), 21, 11)
  expect is_near(seen_at(view, vec3(0, 0, -2)), vec3(10.0, 5.0, 1.0) * 2)

  // At 45 degrees, a point is half of the frame's height from the middle.
  expect is_near(seen_at(view, vec3(2, 2, -2)), vec3(15.5, -0.5, 1.0) * 2)
}

test "a pixel's ray leads back to that pixel" (x: u8, y: u8) {
  view = View(Camera(vec3(3, 1, 2), vec3(-1, 2, 0), up: vec3(1, 4, 0)), 256, 256)
  pixel = vec3(F64(x), F64(y), 1.0)
  expect is_near(view.to_view.apply(view.to_ray.apply(pixel)), pixel)
}

test "a camera that can't see is refused" {
  expect Camera(origin, origin) fails :no_direction
  expect Camera(origin, vec3(0, 3, 0)) fails :no_direction
  expect Camera(vec3(each(F32.nan(), F32.infinity()), 0, 0), ahead) fails :no_direction
  expect Camera(origin, ahead, up: vec3(F32.nan(), 1, 0)) fails :no_direction
}

test "so is one that looks straight down at a planet, away from any axis" {
  eye: Vec3 = vec3(1, 3, 5)
  expect Camera(eye, origin, up: eye) fails :no_direction
}

type Whole = Int where -30 <= it <= 30

fn point(at: [Whole; 3]) -> Vec3 { vec3(F32(at[0]), F32(at[1]), F32(at[2])) }

// Whether a pixel's ray leads back to that pixel, and pixels are square.
fn is_true_to_shape(camera: Camera) -> Bool {
  view = View(camera, 20, 10)
  Mat3 { x, y, .. } = view.to_ray
  is_near(view.to_view.apply(view.to_ray.apply(vec3(3.0, 8.0, 1.0))), vec3(3.0, 8.0, 1.0))
    and x.dot(y).abs() < 1e-9
    and (x.length() - y.length()).abs() < 1e-9
}

// `up` is a multiple of the way to the eye, and may lean away from that.
test "a camera is refused just if it's in line with up" (
  eye: [Whole; 3],
  multiple: Whole,
  lean: [Whole; 3]?,
) {
  up = point(eye) * F32(multiple) + point(lean else [0; 3])
  if point(eye).cross(up) == origin {
    expect Camera(point(eye), origin, up) fails :no_direction
  } else {
    expect is_true_to_shape(Camera(point(eye), origin, up))
  }
}

test "a camera that's all but in line with up is refused or true to shape" (
  eye: [Whole; 3],
  aside: [Whole; 3],
  halvings: u8,
) {
  target = point(aside) * F32(0.5).powi(halvings % 64)
  camera = Camera(point(eye), target, up: point(eye)) catch :no_direction { return }
  expect is_true_to_shape(camera)
}

test "a bad angle or near distance is refused" {
  bad = each(F32(0), F32(-1), F32.nan(), F32.infinity())
  expect Camera(origin, ahead, field_of_view: bad) fails :bad_field_of_view
  expect Camera(origin, ahead, field_of_view: 60) fails :bad_field_of_view
  expect Camera(origin, ahead, near: bad) fails :bad_near_distance
}
