import random

fn Bounds.holds(self, point: Vec3) -> Bool { @low.min(point) == @low and @high.max(point) == @high }

test "clusters hold each triangle once, within their bounds" (seed: u32) {
  count = each(1, 15, 16, 17, 256, 300, 1001)
  var rng = random.new(seed)
  vertices =
    List.filled_by(40, _ => vec3(F32(rng.float()), F32(rng.float()) - 9, F32(rng.below(9))))
  triangles: List<[u32; 3]> =
    List.filled_by(count, _ => [u32(rng.below(40)), u32(rng.below(40)), u32(rng.below(40))])
  clusters = Clusters(packed_vertices(vertices), triangles)
  var held = Set<u32>()
  for index in 0..count.ceil_div(lanes) {
    bounds = clusters.bounds[index / lanes].at(index % lanes)
    indexes = clusters.indexes(index)
    expect clusters.triangles(triangles, index).size == lanes
    for k, triangle in clusters.triangles(triangles, index) {
      expect triangle.all(
        corner => bounds.holds(vertices[corner]) and clusters.whole.holds(vertices[corner])
      )
      if index * lanes + k < count {
        expect triangle == triangles[indexes[k]]
        expect k == 0 or indexes[k - 1] < indexes[k]
        held.add(indexes[k])
      } else {
        expect triangle[0] == triangle[1] == triangle[2]
      }
    }
  }

  expect held.size == count
}

test "only scattered triangles are regrouped, and then with their neighbors" {
  vertices = packed_vertices(List.filled_by(1025, i => vec3(F32(i), 0, 0)))
  stride = each(1, 401)
  triangles: List<[u32; 3]> = List.filled_by(1024, i => {
    at = u32(i * stride % 1024)
    [at, at, at + 1]
  })

  clusters = Clusters(vertices, triangles)
  expect clusters.order.is_empty() == (stride == 1)
  for index in 0..64 {
    expect clusters.bounds[index / lanes].at(index % lanes).longest_side() == 16
  }
}

test "bounds are no larger than they have to be" {
  clusters = Clusters(
    packed_vertices([vec3(1, 5, 2), vec3(2, 4, 3), vec3(3, 6, 2), vec3(9, 9, 9)]),
    [[0, 1, 2]],
  )
  expect clusters.whole == Bounds { low: vec3(1, 4, 2), high: vec3(3, 6, 3) }
  expect Clusters([], []).bounds.is_empty()
}
