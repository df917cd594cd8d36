// A *cluster* is sixteen of a mesh's triangles, which are culled and set up together.

import parallel
import shading { Vec3, vec3 }
import extra/space { Affine }
import ./camera { Corners, ViewPoint }
import ./lanes { Floats, Lane, Points, Words, floats, gather, higher, lanes, lower, points, words }

// A vertex that's padded, so that it's read in one load.
pub type PackedVertex = [u32; 4]

pub simd fn packed_vertices(vertices: [Vec3]) -> List<PackedVertex> {
  vertices.map(vertex => [vertex.x.bits(), vertex.y.bits(), vertex.z.bits(), 0])
}

fn position(vertex: PackedVertex) -> Vec3 {
  vec3(F32.from_bits(vertex[0]), F32.from_bits(vertex[1]), F32.from_bits(vertex[2]))
}

// A point in each lane.
pub data Spots { x: Floats, y: Floats, z: Floats }

pub const no_spots = Spots { x: [0; lanes], y: [0; lanes], z: [0; lanes] }

pub inline fn Spots.at(self, k: Lane) -> Vec3 { vec3(@x[k], @y[k], @z[k]) }

pub inline fn Spots.set(edit self, k: Lane, point: Vec3) {
  @x[k] = point.x
  @y[k] = point.y
  @z[k] = point.z
}

// The corners of a triangle in each lane, as the camera sees them.
pub data Seen { a: Points, b: Points, c: Points }

pub spec fn seen_vertex(vertices: [PackedVertex], index: u32, to_view: Affine<F64>) -> ViewPoint {
  opaque
  [x, y, z, _] = (vertices.get(index) else [0; 4])
  to_view.transform_point(vec3(F32.from_bits(x), F32.from_bits(y), F32.from_bits(z)).to_f64())
}

pub spec fn seen_triangle(
  vertices: [PackedVertex],
  triangle: [u32; 3],
  to_view: Affine<F64>,
) -> Corners {
  Corners {
    a: seen_vertex(vertices, triangle[0], to_view),
    b: seen_vertex(vertices, triangle[1], to_view),
    c: seen_vertex(vertices, triangle[2], to_view),
  }
}

pub inline fn Seen.new(
  triangles: [[u32; 3]],
  vertices: [PackedVertex],
  to_view: Affine<F64>,
) -> Seen {
  require triangles.size == lanes
  claim every k in 0..lanes {
    identical(result.at(k), seen_triangle(vertices, triangles[k], to_view))
  }

  Seen {
    a: seen_corner(triangles, 0, vertices, to_view),
    b: seen_corner(triangles, 1, vertices, to_view),
    c: seen_corner(triangles, 2, vertices, to_view),
  }
}

inline fn seen_corner(
  triangles: [[u32; 3]],
  corner: Int,
  vertices: [PackedVertex],
  to_view: Affine<F64>,
) -> Points {
  require triangles.size == lanes, 0 <= corner < 3
  claim every k in 0..lanes {
    identical(result.at(k), seen_vertex(vertices, triangles[k][corner], to_view))
  } by {
    unfold seen_vertex(vertices, triangles[k][corner], to_view)
  }

  words = gather(vertices, k => triangles[k][corner])
  spots = Spots {
    x: floats(k => F32.from_bits(words[0][k])),
    y: floats(k => F32.from_bits(words[1][k])),
    z: floats(k => F32.from_bits(words[2][k])),
  }

  points(k => to_view.transform_point(spots.at(k).to_f64()))
}

pub inline fn Seen.at(self, k: Lane) -> Corners {
  Corners { a: @a.at(k), b: @b.at(k), c: @c.at(k) }
}

pub data Bounds { low: Vec3, high: Vec3 }

fn Bounds.join(self, other: Bounds) -> Bounds {
  Bounds { low: @low.min(other.low), high: @high.max(other.high) }
}

fn Bounds.longest_side(self) -> F64 { (@high.to_f64() - @low.to_f64()).max_abs_component() }

// The bounds of sixteen clusters.
pub data BoundsRow { low: Spots, high: Spots }

pub inline fn BoundsRow.at(self, k: Lane) -> Bounds {
  Bounds { low: @low.at(k), high: @high.at(k) }
}

pub data Clusters {
  // The last cluster, if the triangles don't fill it. The lanes that are left over hold a triangle
  // with no area, which is never drawn.
  last: [[u32; 3]; lanes],
  bounds: List<BoundsRow>,
  whole: Bounds,
  // A cluster is usually a run of the mesh's triangles, and then these are empty. Otherwise they
  // have the triangles cluster by cluster, and the index of each in the mesh.
  regrouped: List<[u32; 3]> = [],
  order: List<u32> = [],
}

// This triangle names a vertex that the mesh doesn't have.
pub data BadTriangle { index: Size }

const row_size = lanes * lanes

pub fn Clusters.new(vertices: [PackedVertex], triangles: [[u32; 3]]) -> Clusters fails BadTriangle {
  runs = Clusters.of_runs(vertices, triangles)
  if not runs.are_scattered(vertices, triangles) { return runs }

  order = by_place(vertices, triangles)
  regrouped = parallel.map(order, index => triangles[index])
  Clusters { ..Clusters.of_runs(vertices, regrouped), regrouped, order }
}

fn Clusters.of_runs(vertices: [PackedVertex], triangles: [[u32; 3]]) -> Clusters fails BadTriangle {
  bounds = parallel.filled_by(triangles.size.ceil_div(row_size), row => {
    bounds_of(vertices, triangles.chunk_up_to(row, row_size), row * row_size)
  })

  rest = triangles.last_items(triangles.size % lanes)
  var last = [[if rest.first() is some(triangle) { triangle[0] } else { 0 }; 3]; lanes]
  last[..rest.size].copy_from(rest)
  Clusters { last, whole: bounds_around(bounds), bounds }
}

fn Clusters.bounds_at(self, index: Size) -> Bounds { @bounds[index / lanes].at(index % lanes) }

// Whether the clusters are much larger than they'd be if each held neighbors. Every band that a
// cluster reaches has to set up all of its triangles.
fn Clusters.are_scattered(self, vertices: [PackedVertex], triangles: [[u32; 3]]) -> Bool {
  (count, whole) = (triangles.size.ceil_div(lanes), @whole.longest_side())
  var total = 0.0
  for index in 0..count {
    is_spread = @spans_its_part(index, vertices, triangles)
    total += if is_spread { whole } else { @bounds_at(index).longest_side() }
  }

  total > F64(count) * 3 * whole / F64(count).cbrt()
}

// Whether a cluster is spread over all of its part of the mesh, however small that part is beside
// the whole. It's then in much the same place as one that's a good way later in the list, and
// longer than sixteen of its triangles would be end to end.
fn Clusters.spans_its_part(
  self,
  index: Size,
  vertices: [PackedVertex],
  triangles: [[u32; 3]],
) -> Bool {
  // The gap varies, since a fixed one could be just the length of a grid's row.
  later = index + 64 + index % 64
  if later * lanes >= triangles.size { return false }

  side = @bounds_at(index).longest_side()
  if @bounds_at(index).join(@bounds_at(later)).longest_side() > 1.5 * side { return false }

  [i, j, k] = triangles[index * lanes]
  (a, b, c) = (position(vertices[i]), position(vertices[j]), position(vertices[k]))
  side > lanes * Bounds { low: a.min(b).min(c), high: a.max(b).max(c) }.longest_side()
}

// Sorts the triangles' indexes by their first corners, so that neighbors are together.
fn by_place(vertices: [PackedVertex], triangles: [[u32; 3]]) -> List<u32> {
  corners = parallel.map(triangles, triangle => position(vertices[triangle[0]]))
  var order = List.filled_by(triangles.size, index => u32(index))
  sort_along_curve(edit order, corners)

  // Within a cluster, a tie goes to the triangle that's drawn first.
  for first in 0..order.size by lanes { order[first..min(first + lanes, order.size)].sort() }
  order
}

// Sorts indexes of points along a Z-order curve, through a grid over those points. A few that are
// far off can leave the rest in one cell, so a crowded cell is then sorted by a grid of its own.
fn sort_along_curve(edit order: [u32], points: [Vec3]) {
  decreases order.size

  if order.size <= lanes { return }

  var bounds = Bounds { low: points[order[0]], high: points[order[0]] }
  for index in order {
    bounds = bounds.join(Bounds { low: points[index], high: points[index] })
  }

  scale = 1024 / bounds.longest_side()
  var placed = parallel.map(order, index => {
    cell = (points[index].to_f64() - bounds.low.to_f64()) * scale
    (spaced_bits(cell.x) | (spaced_bits(cell.y) << 1) | (spaced_bits(cell.z) << 2), index)
  })

  parallel.sort_by_int(edit placed, ((cell, _)) => Int(cell))
  var start = 0
  for i, (cell, index) in placed {
    order[i] = index
    if placed.get(i + 1)?.0 == cell { continue }

    // If one cell has them all, they're all in the same place.
    // allow(deep-input): each grid is 1,024 times as fine as the last, so F32s allow under 30.
    if i + 1 - start < order.size { sort_along_curve(edit order[start..i + 1], points) }
    start = i + 1
  }
}

// Moves bit i of a cell's number to bit 3 * i.
fn spaced_bits(cell: F64) -> u32 {
  var bits = u32(cell.to_int_clamped(0, 1023))
  bits = (bits | (bits <<% 16)) & 0x0300_00ff
  bits = (bits | (bits <<% 8)) & 0x0300_f00f
  bits = (bits | (bits <<% 4)) & 0x030c_30c3
  (bits | (bits <<% 2)) & 0x0924_9249
}

// Returns a cluster's sixteen triangles. `all` are those of the mesh.
pub inline fn Clusters.triangles(self, all: [[u32; 3]], index: Size) -> [[u32; 3]] {
  source = if @order.is_empty() { all } else { @regrouped[..] }
  if (index + 1) * lanes <= source.size { source.chunk(index, lanes) } else { @last[..] }
}

// Where those are in the mesh, in rising order. This means nothing in a lane that's left over.
pub inline fn Clusters.indexes(self, index: Size) -> Words {
  first = u32(index * lanes)
  if @order.is_empty() {
    words(k => first | u32(k))
  } else {
    words(k => @order.get(first + k) else 0)
  }
}

// `first` is the index of the first triangle. Lanes that are left over repeat the last cluster.
simd fn bounds_of(vertices: [PackedVertex], triangles: [[u32; 3]], first: Size) -> BoundsRow
    fails BadTriangle {
  require 1 <= triangles.size <= row_size

  var row = BoundsRow { low: no_spots, high: no_spots }
  for k in 0..triangles.size.ceil_div(lanes) {
    var low = [F32.infinity(); 4], high = [-F32.infinity(); 4]
    for i, triangle in triangles.chunk_up_to(k, lanes) {
      if triangle.any(corner => corner >= vertices.size) {
        fail BadTriangle { index: first + k * lanes + i }
      }

      (a, b, c) = (vertices[triangle[0]], vertices[triangle[1]], vertices[triangle[2]])
      for j in 0..4 {
        (p, q, r) = (F32.from_bits(a[j]), F32.from_bits(b[j]), F32.from_bits(c[j]))
        low[j] = lower(low[j], lower(lower(p, q), r))
        high[j] = higher(high[j], higher(higher(p, q), r))
      }
    }

    row.low.set(k, vec3(low[0], low[1], low[2]))
    row.high.set(k, vec3(high[0], high[1], high[2]))
  }

  for k in triangles.size.ceil_div(lanes)..lanes {
    row.low.set(k, row.low.at(k - 1))
    row.high.set(k, row.high.at(k - 1))
  }

  row
}

simd fn bounds_around(rows: [BoundsRow]) -> Bounds {
  var around = rows.first() else BoundsRow { low: no_spots, high: no_spots }
  for row in rows {
    around = BoundsRow {
      low: picked(around.low, row.low, lower),
      high: picked(around.high, row.high, higher),
    }
  }

  var whole = around.at(0)
  for k in 1..lanes { whole = whole.join(around.at(k)) }
  whole
}

inline fn picked(a: Spots, b: Spots, pick: fn(F32, F32) -> F32) -> Spots {
  Spots {
    x: floats(k => pick(a.x[k], b.x[k])),
    y: floats(k => pick(a.y[k], b.y[k])),
    z: floats(k => pick(a.z[k], b.z[k])),
  }
}
