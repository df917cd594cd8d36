// Works out how each of a band's faces has moved, and what its pixels' weights and normal are. This
// waits until the band is drawn, so that most hidden triangles cost nothing here.

part proofs/describe

import extra/space { Affine }
import ./camera { Coordinate, Corners, View, ViewPoint }
import ./cluster { PackedVertex, Seen, seen_triangle }
import ./face { Face, PackedFace, backdrop }
import ./geometry { Geometry, Pose, was_drawn_as }
import ./landing { Spot }
import ./lanes {
  Floats, all_lanes, first_lanes, floats, has, lanes, lanes_where, next_lane, transposed,
}
import ./motion { PackedTrack, Track, Warp, steps, still_warp }
import ./pixel { Facet, PackedFacet }
import ./scene { Object, Triangle }
import ./sliver { is_sliver }

// Each list has an item for each face.
pub data Details { tracks: List<PackedTrack>, facets: List<PackedFacet> }

spec fn triangle_of(object: Object, face: Face) -> Triangle {
  object.mesh.triangles().get(face.triangle) else [0; 3]
}

// A face's corners, as this view sees them.
pub spec fn corners_of(view: View, object: Object, face: Face) -> Corners {
  seen_triangle(
    object.mesh.packed_vertices()[..],
    triangle_of(object, face),
    view.of_object(object.placement),
  )
}

// How a face has moved, worked out for that face alone.
pub spec fn track_of(view: View, objects: [Object], before: Pose?, face: Face) -> Track {
  opaque
  pose = before else return Track.unseen(face)
  object = objects.get(Int(face.rank) - 1) else return Track.of_background(view, pose.view)
  then = pose.earlier(object) else return Track.unseen(face)
  track_between(
    then.number,
    face,
    corners_of(view, object, face),
    seen_triangle(then.vertices, triangle_of(object, face), then.to_view),
  )
}

spec fn track_between(object: u32, face: Face, now: Corners, before: Corners) -> Track {
  opaque
  if is_same(now.a, before.a) and is_same(now.b, before.b) and is_same(now.c, before.c) {
    return Track.still(object, face)
  }

  if now.volume().sign() != before.volume().sign() { return Track.unseen(face) }
  if is_sliver(now, face.nearness.most) { return Track.unseen(face) }
  Track.of_triangle(object, now, before)
}

// This is none for the backdrop.
pub spec fn facet_of(view: View, objects: [Object], face: Face) -> Facet? {
  opaque
  Facet(view, corners_of(view, try objects.get(Int(face.rank) - 1), face), face.nearness.most)
}

// Whether a track looks for its face's own object, by the number that it had in the frame before.
pub spec fn expects_itself(before: Pose?, face: Face, track: Track) -> Bool {
  not track.expects.was_there or was_drawn_as(before, face.object, track.expects.object)
}

// Whether item i of each list is right for face i.
pub spec fn Details.describes(
  self,
  geometry: Geometry,
  before: Pose?,
  faces: [PackedFace],
  i: Int,
) -> Bool {
  0 <= i < min(faces.size, min(@tracks.size, @facets.size))
    and is_described(geometry, before, faces[i], i == 0, @tracks[i], @facets[i])
}

pub spec fn is_described(
  geometry: Geometry,
  before: Pose?,
  packed: PackedFace,
  is_first: Bool,
  track: PackedTrack,
  facet: PackedFacet,
) -> Bool {
  opaque
  face = Face.of(packed)
  identical(Track.of(track), track_of(geometry.view, geometry.objects, before, face))
    and expects_itself(before, face, Track.of(track))
    and identical(
      facet_of(geometry.view, geometry.objects, face),
      if is_first { none } else { some(Facet.unpack(j => facet[j])) },
    )
}

// The first face has to be the backdrop.
pub fn Details.new(geometry: Geometry, before: Pose?, faces: [PackedFace]) -> Details {
  require faces.size > 0 and faces[0] == backdrop.packed()
  claim result.tracks.size == faces.size and result.facets.size == faces.size
  claim every i in 0..faces.size { result.describes(geometry, before, faces, i) }

  sky = if before is some(pose) {
    Track.of_background(geometry.view, pose.view)
  } else {
    Track.unseen(backdrop)
  }

  var details = Details { tracks: List(), facets: List() }
  details.tracks.reserve_exact(faces.size + lanes)
  details.facets.reserve_exact(faces.size + lanes)
  details.tracks.push(sky.packed())
  details.facets.push([0; 16])
  prove facet_of(geometry.view, geometry.objects, backdrop) is none
  prove details.describes(geometry, before, faces, 0)
  while details.tracks.size < faces.size {
    decreases faces.size - details.tracks.size

    details.add_run(geometry, before, faces, end_of_run(faces, details.tracks.size))
  }

  details
}

fn end_of_run(faces: [PackedFace], start: Size) -> Size {
  require start < faces.size
  claim are_of_one_object(faces, start, result)

  first = Face.of(faces[start])
  for i in start + 1..faces.size {
    if Face.of(faces[i]).rank != first.rank or Face.of(faces[i]).object != first.object { return i }
  }

  faces.size
}

// Adds the faces up to `end`.
fn Details.add_run(edit self, geometry: Geometry, before: Pose?, faces: [PackedFace], end: Size) {
  require 1 <= @tracks.size < end <= faces.size
  proved require @facets.size == @tracks.size, are_of_one_object(faces, @tracks.size, end)
  proved require every i in 0..@tracks.size { @describes(geometry, before, faces, i) }
  claim @tracks.size == end and @facets.size == end
  claim every i in 0..end { @describes(geometry, before, faces, i) }

  first = Face.of(faces[@tracks.size])
  index = first.rank - 1
  object = geometry.objects[index]
  if object.number != first.object { panic("a face has its object's number") }

  to_view = geometry.models[index].projection.to_view
  earlier = if before is some(pose) { pose.earlier(object) } else { none }
  while @tracks.size < end {
    invariant old @tracks.size <= @tracks.size <= end and @facets.size == @tracks.size
    decreases end - @tracks.size

    start = @tracks.size
    group = faces[start..min(start + lanes, end)]

    // Lanes that are left over repeat the last face.
    var triangles = [[u32(0); 3]; lanes]
    for k in 0..lanes {
      invariant every done in 0..min(k, group.size) {
        triangles[done] == triangle_of(object, Face.of(group[done]))
      }

      triangles[k] = object.mesh.triangles()[Face.of(group[min(k, group.size - 1)]).triangle]
    }

    now = seen(triangles, object.mesh.packed_vertices()[..], to_view)
    prove every k in 0..group.size {
      identical(now.at(k), corners_of(geometry.view, object, Face.of(group[k])))
    }

    add_facets(geometry.view, group, now, edit @facets)
    if earlier is some(then) {
      add_tracks(
        then.number,
        group,
        now,
        seen(triangles, then.vertices, then.to_view),
        edit @tracks,
      )
    } else {
      add_unseen(group, edit @tracks)
    }

    prove every k in 0..group.size {
      identical(
        Track.of(@tracks[start + k]),
        track_of(geometry.view, geometry.objects, before, Face.of(group[k])),
      )
    } by {
      unfold track_of(geometry.view, geometry.objects, before, Face.of(group[k]))
    }

    prove every i in start..start + group.size { @describes(geometry, before, faces, i) } by {
      prove identical(
        facet_of(geometry.view, geometry.objects, Face.of(faces[i])),
        some(Facet(geometry.view, now.at(i - start), Face.of(faces[i]).nearness.most)),
      )
    }
  }
}

fn add_unseen(faces: [PackedFace], edit tracks: List<PackedTrack>) {
  claim grew_by(old tracks, tracks, faces.size)
  claim every k, packed in faces {
    identical(Track.of(tracks[(old tracks).size + k]), Track.unseen(Face.of(packed)))
  }

  for k, packed in faces {
    invariant every done in 0..k {
      identical(Track.of(tracks[(old tracks).size + done]), Track.unseen(Face.of(faces[done])))
    }

    tracks.push(Track.unseen(Face.of(packed)).packed())
  }
}

// A frame keeps only this much of its tracks. The list is reused, since a new one in each frame
// would leave holes in the heap.
pub fn Details.copy_warps(self, edit warps: List<Warp>) {
  claim warps.size == @tracks.size
    and every i, track in @tracks { identical(warps[i], Track.of(track).warp) }

  warps.clear()
  warps.reserve_exact(@tracks.size)
  for track in @tracks { warps.push(Track.of(track).warp) }
}

simd fn seen(triangles: [Triangle; lanes], vertices: [PackedVertex], to_view: Affine<F64>) -> Seen {
  claim every k in 0..lanes {
    identical(result.at(k), seen_triangle(vertices, triangles[k], to_view))
  }

  Seen(triangles, vertices, to_view)
}

// Each face's greatest nearness.
inline fn most_of(faces: [PackedFace]) -> Floats {
  require 1 <= faces.size <= lanes
  claim every k in 0..faces.size { identical(result[k], Face.of(faces[k]).nearness.most) }

  floats(k => Face.of(faces[min(k, faces.size - 1)]).nearness.most)
}

simd fn add_facets(view: View, faces: [PackedFace], now: Seen, edit facets: List<PackedFacet>) {
  require 1 <= faces.size <= lanes
  claim grew_by(old facets, facets, faces.size)
  claim every k in 0..faces.size {
    identical(
      Facet.unpack(j => facets[(old facets).size + k][j]),
      Facet(view, now.at(k), Face.of(faces[k]).nearness.most),
    )
  }

  most = most_of(faces)
  var columns = [[u32(0); lanes]; 16]
  for k in 0..lanes {
    invariant every done in 0..k {
      identical(Facet.unpack(j => columns[j][done]), Facet(view, now.at(done), most[done]))
    }

    Facet(view, now.at(k), most[k]).pack((j, word) => { columns[j][k] = word })
  }

  facets.extend(transposed(columns)[..faces.size])
}

// The faces are all of one object, which had this number in the frame before.
simd fn add_tracks(
  object: u32,
  faces: [PackedFace],
  now: Seen,
  before: Seen,
  edit tracks: List<PackedTrack>,
) {
  require 1 <= faces.size <= lanes
  claim grew_by(old tracks, tracks, faces.size)
  claim every k in 0..faces.size {
    is_track(tracks[(old tracks).size + k], object, faces[k], now.at(k), before.at(k))
  }

  start = tracks.size
  still = lanes_where(k => {
    is_same(now.a.at(k), before.a.at(k))
      & is_same(now.b.at(k), before.b.at(k))
      & is_same(now.c.at(k), before.c.at(k))
  })

  if still == all_lanes {
    for k, packed in faces {
      invariant grew_by(old tracks, tracks, k)
      invariant every done in 0..k {
        is_track(tracks[start + done], object, faces[done], now.at(done), before.at(done))
      }

      prove has(still, k)
      tracks.push(Track.still(object, Face.of(packed)).packed())
    }

    return
  }

  var columns = [[u32(0); lanes]; 16]
  for k in 0..lanes {
    invariant every done in 0..k {
      identical(
        Track.unpack(j => columns[j][done]),
        Track.of_triangle(object, now.at(done), before.at(done)),
      )
    }

    Track.of_triangle(object, now.at(k), before.at(k)).pack((j, word) => { columns[j][k] = word })
  }

  // If the other side was showing then this one is newly uncovered, though its depth would agree. A
  // sliver has no plane to follow its pixels back by.
  most = most_of(faces)
  lost = lanes_where(k => {
    (now.at(k).volume().sign() != before.at(k).volume().sign()) | is_sliver(now.at(k), most[k])
  })

  tracks.extend(transposed(columns)[..faces.size])
  var unusual = (still | lost) & first_lanes(faces.size)
  prove every k in 0..faces.size {
    has(unusual, k) or is_track(tracks[start + k], object, faces[k], now.at(k), before.at(k))
  } by {
    prove identical(Track.of(tracks[start + k]), Track.unpack(j => columns[j][k]))
  }

  while unusual != 0 {
    invariant every k in 0..lanes {
      not has(unusual, k) or (k < faces.size and (has(still, k) or has(lost, k)))
    }

    invariant every k in 0..faces.size {
      has(unusual, k) or is_track(tracks[start + k], object, faces[k], now.at(k), before.at(k))
    }

    k = next_lane(edit unusual)
    face = Face.of(faces[k])
    track = if has(still, k) { Track.still(object, face) } else { Track.unseen(face) }
    prove identical(track, track_between(object, face, now.at(k), before.at(k)))
    tracks[start + k] = track.packed()
  }
}

inline fn is_same(a: ViewPoint, b: ViewPoint) -> Bool { (a.x == b.x) & (a.y == b.y) & (a.z == b.z) }
