import shading { vec3 }

const corners: List<Vec3> = [vec3(0, 0, 0), vec3(1, 0, 0), vec3(0, 1, 0)]

test "a mesh is refused for a missing or infinite vertex" {
  expect Mesh(corners, [[0, 1, 2]]).triangles().size == 1
  expect Mesh([], []).vertices().is_empty()
  expect Mesh(corners, [[0, 1, 2], [0, 3, 1]]) fails :no_such_vertex(1)
  expect Mesh(corners + [vec3(0, each(F32.nan(), F32.infinity()), 0)], []) fails :vertex_not_finite(
    3
  )
}

test "the first triangle that's at fault is named, however large the mesh" {
  var triangles: List<Triangle> = List.filled(900, [0, 1, 2])
  triangles[899][0] = 3
  triangles[533][2] = 3
  expect Mesh(corners, triangles) fails :no_such_vertex(533)
}

test "a scene is refused for a repeated number or an infinite placement" {
  first = Object { number: 0, mesh: Mesh(corners, [[0, 1, 2]]) }
  second = Object { ..first, number: 7 }
  expect check_objects([first, second]) succeeds
  expect check_objects([second, first, second]) fails :repeated_number(7)

  var lost = second
  lost.placement.linear.y.z = F32.nan()
  expect check_objects([first, lost]) fails :placement_not_finite(7)
}
