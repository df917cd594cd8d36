import shading { vec3 }
import extra/space { Quat }
import ./camera { Camera }
import ./clip

fn small_view() -> View { View(Camera(vec3(0, 0, 0), vec3(0, 0, -1), near: 1), 40, 30) }

fn outline_of(bounds: Bounds, placement: Affine<F32> = Affine.identity()) -> Outline {
  Projection(small_view().of_object(placement), bounds).outline(small_view(), bounds)
}

fn cube(center: shading.Vec3, radius: F32) -> Bounds {
  Bounds { low: center - vec3(1, 1, 1) * radius, high: center + vec3(1, 1, 1) * radius }
}

test "a cube ahead has a close outline" {
  outline = outline_of(cube(vec3(0, 0, -11), 1))
  expect (outline.left, outline.right, outline.top, outline.bottom) == (17, 23, 12, 18)
  expect outline.most == 0.1
}

test "a cube behind the eye, or beside it, or between the pixels' centers has none" {
  expect outline_of(cube(each(vec3(0, 0, 5), vec3(9, 0, -1), vec3(0, -9, -1)), 1)).is_empty()
  expect outline_of(cube(vec3(0, 0, -900), 1)).is_empty()
}

test "all that's in view of a triangle is within its outline" (numbers: [i8; 9], spot: [i8; 3]) {
  corners = [0, 3, 6].map(k => vec3(F32(numbers[k]), F32(numbers[k + 1]), F32(numbers[k + 2])) / 40)
  at = vec3(F32(spot[0]), F32(spot[1]), F32(spot[2]) - 60) / 16
  placement =
    Affine.from_scale_rotation_translation(vec3(1, 2, -1), Quat.from_rotation_vector(at), at)
  low = corners[0].min(corners[1]).min(corners[2])
  outline = outline_of(Bounds { low, high: corners[0].max(corners[1]).max(corners[2]) }, placement)
  seen = corners.map(corner => small_view().of_object(placement).transform_point(corner.to_f64()))
  for corner in clip.visible_part(small_view(), [seen[0], seen[1], seen[2]]) {
    expect F64(outline.left - 1) < corner.x / corner.z < F64(outline.right)
    expect F64(outline.top - 1) < corner.y / corner.z < F64(outline.bottom)
    expect F32(1 / corner.z) <= outline.most
  }
}
