import vectors { vec3 }
import ./camera { Camera }
import ./lanes { all_lanes, points }

fn small_view() -> View { View(Camera(vec3(0, 0, 0), vec3(0, 0, -1), near: 1), 8, 4) }
fn at(x: F64, y: F64, depth: F64) -> ViewPoint { vec3(x * depth, y * depth, depth) }

fn on_screen(triangle: [ViewPoint; 3]) -> List<(i32, i32)> {
  view = small_view()
  visible_part(view, triangle).map(corner => snap(view, corner)).map(point => (point.x, point.y))
}

fn sorted_out(triangle: [ViewPoint; 3]) -> (Mask, Mask) {
  sort_out(
    small_view(),
    points(_ => triangle[0]),
    points(_ => triangle[1]),
    points(_ => triangle[2]),
  )
}

test "a triangle that's in view is kept whole" {
  triangle = [at(0, 0, 2), at(7, 0.5, 3), at(1, 3, 4)]
  expect sorted_out(triangle) == (0, 0)
  expect on_screen(triangle) == [(0, 0), (1792, 128), (256, 768)]
}

test "a triangle that's beyond one boundary is dropped" {
  corner = each(at(3, 2, 0.5), at(-1, 2, 2), at(8, 2, 2), at(3, -1, 2), at(3, 4, 2))
  expect sorted_out([corner, corner, corner]) == (all_lanes, all_lanes)
  expect sorted_out([at(0, 0, 2), corner, corner]) == (all_lanes, 0)
  expect on_screen([corner, corner * 1.1, corner + vec3(0.1, 0.1, 0.0)]).is_empty()
}

test "a triangle that surrounds the frame is cut to its corners" {
  corners = on_screen([at(-90, -50, 2), at(90, -50, 3), at(0, 90, 4)])
  expect corners.sorted() == [(-128, -128), (-128, 896), (1920, -128), (1920, 896)]
}

test "a triangle that passes the eye is cut at the near distance" {
  corners = visible_part(small_view(), [at(3, 2, 3), at(4, 2, 3), at(3, 2, -1)])
  expect corners.map(corner => corner.z) == [3, 3, 1, 1]
}

test "what's left is always in view" (numbers: [i8; 9]) {
  view = small_view()
  triangle = [0, 3, 6].map(k => {
    vec3(F64(numbers[k]), F64(numbers[k + 1]), F64(numbers[k + 2]) / 8)
  })

  for corner in visible_part(view, [triangle[0], triangle[1], triangle[2]]) {
    expect Boundary.all.all(boundary => clearance(view, boundary, corner) > -1e-9)
  }
}
