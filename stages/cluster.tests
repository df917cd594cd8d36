import random

fn Bounds.holds(self, point: Vec3) -> Bool { @low.min(point) == @low and @high.max(point) == @high }

test "clusters hold each triangle once, within their bounds" (seed: u32) {
  count = each(1, 15, 16, 17, 256, 300, 1001)
  var rng = random.new(seed)
  vertices =
    List.filled_by(40, _ => vec3(F32(rng.float()), F32(rng.float()) - 9, F32(rng.below(9))))
  triangles: List<[u32; 3]> =
    List.filled_by(count, _ => [u32(rng.below(40)), u32(rng.below(40)), u32(rng.below(40))])
  clusters = Clusters(packed_vertices(vertices), triangles)
  var held = Set<u32>()
  for index in 0..count.ceil_div(lanes) {
    bounds = clusters.bounds[index / lanes].at(index % lanes)
    indexes = clusters.indexes(index)
    expect clusters.triangles(triangles, index).size == lanes
    for k, triangle in clusters.triangles(triangles, index) {
      expect triangle.all(
        corner => bounds.holds(vertices[corner]) and clusters.whole.holds(vertices[corner])
      )
      if index * lanes + k < count {
        expect triangle == triangles[indexes[k]]
        expect k == 0 or indexes[k - 1] < indexes[k]
        held.add(indexes[k])
      } else {
        expect triangle[0] == triangle[1] == triangle[2]
      }
    }
  }

  expect held.size == count
}

test "only scattered triangles are regrouped, and then with their neighbors" {
  vertices = packed_vertices(List.filled_by(1025, i => vec3(F32(i), 0, 0)))
  stride = each(1, 401)
  triangles: List<[u32; 3]> = List.filled_by(1024, i => {
    at = u32(i * stride % 1024)
    [at, at, at + 1]
  })

  clusters = Clusters(vertices, triangles)
  expect clusters.order.is_empty() == (stride == 1)
  for index in 0..64 {
    expect clusters.bounds[index / lanes].at(index % lanes).longest_side() == 16
  }
}

test "bounds are no larger than they have to be" {
  clusters = Clusters(
    packed_vertices([vec3(1, 5, 2), vec3(2, 4, 3), vec3(3, 6, 2), vec3(9, 9, 9)]),
    [[0, 1, 2]],
  )
  expect clusters.whole == Bounds { low: vec3(1, 4, 2), high: vec3(3, 6, 3) }
  expect Clusters([], []).bounds.is_empty()
}

type Part = List<[Vec3; 3]>

// Squares on a grid, row by row, each of which fills this share of its cell's side.
fn tiles(corner: Vec3, count: Int, cell: F32, fill: F32 = 1) -> Part {
  (across, along) = (vec3(cell * fill, 0, 0), vec3(0, 0, cell * fill))
  List.filled_by(2 * count * count, i => {
    at = corner + vec3(F32(i / 2 % count), 0, F32(i / 2 / count)) * cell
    [at, at + across + along, at + if i % 2 == 0 { across } else { along }]
  })
}

fn shuffled(take part: Part, edit rng: random.Rng) -> Part {
  var all = part
  rng.shuffle(edit all)
  all
}

fn clusters_of(part: Part) -> Clusters {
  vertices = packed_vertices(part.flat_map(corners => corners[..].list()))
  Clusters(vertices, List.filled_by(part.size, i => [u32(3 * i), u32(3 * i + 1), u32(3 * i + 2)]))
}

// What else a mesh might hold.
type Company = ground | tiled_ground | far_speck | far_island
type Zeros = Int where 2 <= it <= 30

fn Company.part(self, zeros: Zeros, edit rng: random.Rng) -> Part {
  reach = F32(10).powi(zeros)
  match self {
    :ground => tiles(vec3(-reach, -6, -reach), 1, 2 * reach)
    :tiled_ground => tiles(vec3(-reach, -6, -reach), 8, reach / 4)
    :far_speck => tiles(vec3(0, reach, 0), 1, 1)
    :far_island => shuffled(tiles(vec3(0, reach, 0), 48, 1), edit rng)
  }
}

test "shuffled triangles end up with their neighbors, whatever else is in the mesh" (
  seed: u32,
  company: Company,
  zeros: Zeros,
  is_mixed_in: Bool,
) {
  var rng = random.new(seed)
  var all = shuffled(tiles(vec3(0, 0, 0), 64, 1), edit rng) + company.part(zeros, edit rng)
  if is_mixed_in { rng.shuffle(edit all) }

  (clusters, count) = (clusters_of(all), all.size.ceil_div(lanes))
  sides = List.filled_by(count, i => clusters.bounds_at(i).longest_side())
  expect sides.count(side => side <= 12) >= count * 3 / 4
}

// A mesh that bends is made again in each frame, and has no time to be sorted for nothing.
test "triangles that are listed in order stay so, however small they are for their spacing" {
  (count, fill) = (each(31, 64, 100, 128), each(F32(1), F32(0.01)))
  ground = tiles(vec3(-1000, -6, -1000), each(0, 1), 2000)
  expect clusters_of(tiles(vec3(0, 0, 0), count, 1, fill) + ground).order.is_empty()
}

test "places of every size are sorted, with a crowd at each" {
  sizes = List.filled_by(276, i => F32(2.0.powi(i - 149)))
  points = (sizes + [F32(0), F32.max_value(), -F32.max_value()]).flat_map(
    x => List.filled(17, vec3(x, 0, 0))
  )
  var order = List.filled_by(points.size, i => u32(i * 101 % points.size))
  sort_along_curve(edit order, points)
  expect order.map(index => points[index].x) == points.map(point => point.x).sorted()
}
