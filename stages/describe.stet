// Works out how each of a band's faces has moved, and what its pixels' weights and normal are. This
// waits until the band is drawn, so that most hidden triangles cost nothing here.

import extra/space { Affine }
import ./camera { View, ViewPoint }
import ./cluster { PackedVertex, Seen }
import ./face { Face, PackedFace, backdrop }
import ./geometry { Geometry, Pose }
import ./lanes { all_lanes, has, lanes, lanes_where, next_lane, transposed }
import ./motion { PackedTrack, Track, Warp }
import ./pixel { Facet, PackedFacet }
import ./scene { Triangle }

// Each list has an item for each face.
pub data Details { tracks: List<PackedTrack>, facets: List<PackedFacet> }

// The first face has to be the backdrop.
pub fn Details.new(geometry: Geometry, before: Pose?, faces: [PackedFace]) -> Details {
  sky = if before is some(pose) {
    Track.of_background(geometry.view, pose.view)
  } else {
    Track.unseen(backdrop)
  }

  var details = Details { tracks: List(), facets: List() }
  details.tracks.reserve_exact(faces.size + lanes)
  details.facets.reserve_exact(faces.size + lanes)
  details.tracks.push(sky.packed())
  details.facets.push([0; 16])
  for run in faces[1..].chunks_by(packed => Face.of(packed).rank) {
    index = Face.of(run[0]).rank - 1
    object = geometry.objects[index]
    to_view = geometry.models[index].projection.to_view
    earlier = if before is some(pose) { pose.earlier(object) } else { none }
    for group in run.chunks(lanes) {
      // Lanes that are left over repeat the last face.
      var triangles = [[u32(0); 3]; lanes]
      for k in 0..lanes {
        triangles[k] = object.mesh.triangles()[Face.of(group[min(k, group.size - 1)]).triangle]
      }

      now = seen(triangles, object.mesh.packed_vertices()[..], to_view)
      add_facets(geometry.view, now, group.size, edit details.facets)
      if earlier is some(then) {
        add_tracks(group, now, seen(triangles, then.vertices, then.to_view), edit details.tracks)
      } else {
        for packed in group { details.tracks.push(Track.unseen(Face.of(packed)).packed()) }
      }
    }
  }

  details
}

// A frame keeps only this much of its tracks. The list is reused, since a new one in each frame
// would leave holes in the heap.
pub fn Details.copy_warps(self, edit warps: List<Warp>) {
  warps.clear()
  warps.reserve_exact(@tracks.size)
  for track in @tracks { warps.push(Track.of(track).warp) }
}

simd fn seen(triangles: [Triangle; lanes], vertices: [PackedVertex], to_view: Affine<F64>) -> Seen {
  Seen(triangles, vertices, to_view)
}

simd fn add_facets(view: View, now: Seen, count: Size, edit facets: List<PackedFacet>) {
  require count <= lanes

  var columns = [[u32(0); lanes]; 16]
  for k in 0..lanes {
    Facet(view, now.at(k)).pack((j, word) => { columns[j][k] = word })
  }

  facets.extend(transposed(columns)[..count])
}

// The faces are all of one object.
simd fn add_tracks(faces: [PackedFace], now: Seen, before: Seen, edit tracks: List<PackedTrack>) {
  require 1 <= faces.size <= lanes

  start = tracks.size
  still = lanes_where(k => {
    is_same(now.a.at(k), before.a.at(k))
      & is_same(now.b.at(k), before.b.at(k))
      & is_same(now.c.at(k), before.c.at(k))
  })

  if still == all_lanes {
    for packed in faces { tracks.push(Track.still(Face.of(packed)).packed()) }
    return
  }

  object = Face.of(faces[0]).object
  var columns = [[u32(0); lanes]; 16]
  for k in 0..lanes {
    Track.of_triangle(object, now.at(k), before.at(k)).pack((j, word) => { columns[j][k] = word })
  }

  // If the other side was showing then this one is newly uncovered, though its depth would agree.
  turned = lanes_where(k => now.at(k).volume().sign() != before.at(k).volume().sign())
  tracks.extend(transposed(columns)[..faces.size])
  var unusual = still | turned
  while unusual != 0 {
    k = next_lane(edit unusual)
    packed = faces.get(k) else break
    track = if has(still, k) { Track.still(Face.of(packed)) } else { Track.unseen(Face.of(packed)) }
    tracks[start + k] = track.packed()
  }
}

inline fn is_same(a: ViewPoint, b: ViewPoint) -> Bool { (a.x == b.x) & (a.y == b.y) & (a.z == b.z) }
