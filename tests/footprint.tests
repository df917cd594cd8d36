test "a stitch that's 0.1 mm wide shows the part of itself that's at each pixel" {
  expect stitched_floor(vec3(0.0001, 0, 0), eye: vec3(5, 1.7, 7.4)).fault() == none
}
