import checkerboard { Camera, Mesh, Object, Renderer }
import ./helpers { speckle, square }

test "a stitch that's 0.1 mm wide shows the part of itself that's at each pixel" {
  expect stitched_floor(vec3(0.0001, 0, 0), eye: vec3(5, 1.7, 7.4)).fault() == none
}

test "so does a triangle of any shape, even at a center that's just outside it" (seed: u32) {
  for i in 0..10 { expect grazing_triangle(10 * Int(seed) + i).fault() == none }
}

test "so does a long needle that passes within a hair of the eye" {
  expect grazing_triangle(each(50_189, 163_092, 230_477)).fault() == none
}

test "so does a triangle that's seen edge-on" (seed: u32) {
  for i in 0..10 { expect edge_on_triangle(10 * Int(seed) + i).fault() == none }
}

test "so does one with an edge that passes through the eye" {
  expect edge_on_triangle(each(97_626, 170_320, 288_961, 476_441, 1_479_543, 2_400_893, 2_753_310))
      .fault()
    == none
}

test "a triangle that's all but edge-on doesn't show through a nearer card" {
  corners = [vec3(-2, -0.0001, -5), vec3(8, -0.0004, -20), vec3(0, -0.0016, -20)]
  objects = [Object { number: 1, mesh: Mesh(corners, [[0, 1, 2]]) }, square(2, vec3(0, 0, -7.5), 1)]
  var renderer = Renderer(91, 91)
  expect renderer.render(Camera(vec3(0, 0, 0), vec3(0, 0, -1)), objects, speckle).object(45, 45)
    == 2
}
