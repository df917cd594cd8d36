import vectors { vec3 }
import ./camera { Camera, View }
import ./weights { Weights }

fn at(x: F64, y: F64, depth: F64) -> ViewPoint { vec3(x, y, 1) * depth }

test "a sliver is under 1/256 of a pixel thick, whichever corner is in the middle" {
  (rise, expected) = each((0.0, true), (0.0039, true), (-0.0039, true), (0.004, false))
  (left, peak, right) = (at(3, 5, 1), at(7, 5 + rise, 2), at(90, 5, 30))
  (a, b, c) = each((left, peak, right), (peak, right, left), (right, left, peak))
  expect is_sliver(Corners { a, b, c }, most: 1) == expected
}

test "ground that's all around the eye is no sliver, though its corners are on the horizon" {
  corners = Corners { a: vec3(-1e9, 1, 1e9), b: vec3(1e9, 1, 1e9), c: vec3(0, 1, -1e9) }
  expect not is_sliver(corners, most: 0.1)
}

test "a sliver's weights are those of its ends, even if one is behind the eye" {
  (back, middle, front) = (vec3(0.0, 8, -4), vec3(0.0, 8, 1), vec3(0.0, 8, 4))
  corners = Corners { a: back, b: middle, c: front }
  view = View(Camera(vec3(0, 0, 0), vec3(0, 0, -1)), 8, 8)
  expect Weights(view, corners, most: 1).at(0.001, 4) == vec3(0.25, 0, 0.75)
  expect nearness_row(corners, most: 1).dot(vec3(0.001, 4, 1)) == 0.5
}
