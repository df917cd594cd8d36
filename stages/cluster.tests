import random

fn Bounds.holds(self, point: Vec3) -> Bool { @low.min(point) == @low and @high.max(point) == @high }

test "clusters hold the triangles in order, within their bounds" (seed: u32) {
  count = each(1, 15, 16, 17, 256, 300)
  var rng = random.new(seed)
  vertices =
    List.filled_by(40, _ => vec3(F32(rng.float()), F32(rng.float()) - 9, F32(rng.below(9))))
  triangles: List<[u32; 3]> =
    List.filled_by(count, _ => [u32(rng.below(40)), u32(rng.below(40)), u32(rng.below(40))])
  clusters = Clusters(packed_vertices(vertices), triangles)
  for index in 0..count.ceil_div(lanes) {
    bounds = clusters.bounds[index / lanes].at(index % lanes)
    expect clusters.triangles(triangles, index).size == lanes
    for k, triangle in clusters.triangles(triangles, index) {
      expect triangle.all(
        corner => bounds.holds(vertices[corner]) and clusters.whole.holds(vertices[corner])
      )
      if index * lanes + k < count {
        expect triangle == triangles[index * lanes + k]
      } else {
        expect triangle[0] == triangle[1] == triangle[2]
      }
    }
  }
}

test "bounds are no larger than they have to be" {
  clusters = Clusters(
    packed_vertices([vec3(1, 5, 2), vec3(2, 4, 3), vec3(3, 6, 2), vec3(9, 9, 9)]),
    [[0, 1, 2]],
  )
  expect clusters.whole == Bounds { low: vec3(1, 4, 2), high: vec3(3, 6, 3) }
  expect Clusters([], []).bounds.is_empty()
}
