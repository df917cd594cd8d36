// A mesh's triangles in runs of sixteen, which are culled and set up together.

import parallel
import shading { Vec3, vec3 }
import extra/space { Affine }
import ./camera { Corners }
import ./lanes { Floats, Lane, Points, floats, higher, lanes, lower, points }

// A point of the mesh in each lane.
pub data Spots { x: Floats, y: Floats, z: Floats }

pub const no_spots = Spots { x: [0; lanes], y: [0; lanes], z: [0; lanes] }

pub inline fn Spots.at(self, k: Lane) -> Vec3 { vec3(@x[k], @y[k], @z[k]) }

pub inline fn Spots.set(edit self, k: Lane, point: Vec3) {
  @x[k] = point.x
  @y[k] = point.y
  @z[k] = point.z
}

// The three corners of sixteen triangles.
pub type Cluster = [Spots; 3]

// The corners of a triangle in each lane, as the camera sees them.
pub data Seen { a: Points, b: Points, c: Points }

pub inline fn Seen.new(cluster: Cluster, to_view: Affine<F64>) -> Seen {
  Seen {
    a: points(k => to_view.transform_point(cluster[0].at(k).to_f64())),
    b: points(k => to_view.transform_point(cluster[1].at(k).to_f64())),
    c: points(k => to_view.transform_point(cluster[2].at(k).to_f64())),
  }
}

pub inline fn Seen.at(self, k: Lane) -> Corners {
  Corners { a: @a.at(k), b: @b.at(k), c: @c.at(k) }
}

pub data Bounds { low: Vec3, high: Vec3 }

// The bounds of sixteen clusters.
pub data BoundsRow { low: Spots, high: Spots }

pub inline fn BoundsRow.at(self, k: Lane) -> Bounds {
  Bounds { low: @low.at(k), high: @high.at(k) }
}

pub data Clusters { list: List<Cluster>, bounds: List<BoundsRow>, whole: Bounds }

pub fn Clusters.new(vertices: [Vec3], triangles: [[u32; 3]]) -> Clusters {
  list = parallel.filled_by(triangles.size.ceil_div(lanes), index => {
    cluster_of(vertices, triangles.chunk_up_to(index, lanes))
  })

  bounds = parallel.filled_by(list.size.ceil_div(lanes), index => {
    bounds_of(list.chunk_up_to(index, lanes))
  })

  Clusters { whole: bounds_around(bounds), list, bounds }
}

// Lanes that are left over hold a triangle with no area, which is never drawn.
fn cluster_of(vertices: [Vec3], triangles: [[u32; 3]]) -> Cluster {
  require 1 <= triangles.size <= lanes

  var cluster = [no_spots; 3]
  for k, triangle in triangles {
    for corner in 0..3 { cluster[corner].set(k, vertices[triangle[corner]]) }
  }

  for k in triangles.size..lanes {
    for corner in 0..3 { cluster[corner].set(k, vertices[triangles[0][0]]) }
  }

  cluster
}

// Lanes that are left over repeat the last cluster's bounds.
simd fn bounds_of(clusters: [Cluster]) -> BoundsRow {
  require 1 <= clusters.size <= lanes

  var row = BoundsRow { low: no_spots, high: no_spots }
  for k in 0..lanes {
    [a, b, c] = clusters[min(k, clusters.size - 1)]
    row.low.set(k, extremes(a, b, c, lower))
    row.high.set(k, extremes(a, b, c, higher))
  }

  row
}

simd fn bounds_around(rows: [BoundsRow]) -> Bounds {
  var around = rows.first() else BoundsRow { low: no_spots, high: no_spots }
  for row in rows {
    around = BoundsRow {
      low: picked(around.low, row.low, lower),
      high: picked(around.high, row.high, higher),
    }
  }

  Bounds { low: extreme(around.low, lower), high: extreme(around.high, higher) }
}

inline fn extremes(a: Spots, b: Spots, c: Spots, pick: fn(F32, F32) -> F32) -> Vec3 {
  extreme(picked(picked(a, b, pick), c, pick), pick)
}

inline fn picked(a: Spots, b: Spots, pick: fn(F32, F32) -> F32) -> Spots {
  Spots {
    x: floats(k => pick(a.x[k], b.x[k])),
    y: floats(k => pick(a.y[k], b.y[k])),
    z: floats(k => pick(a.z[k], b.z[k])),
  }
}

inline fn extreme(spots: Spots, pick: fn(F32, F32) -> F32) -> Vec3 {
  vec3(best_of(spots.x, pick), best_of(spots.y, pick), best_of(spots.z, pick))
}

inline fn best_of(row: Floats, pick: fn(F32, F32) -> F32) -> F32 {
  eight = floats(k => pick(row[k], row[k ^ 8]))
  four = floats(k => pick(eight[k], eight[k ^ 4]))
  two = floats(k => pick(four[k], four[k ^ 2]))
  pick(two[0], two[1])
}
