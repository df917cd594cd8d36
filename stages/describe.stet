// Works out how each of a band's faces has moved, and what its pixels' weights and normal are. This
// waits until the band is drawn, so that most hidden triangles cost nothing here.

import shading { Vec3 }
import extra/space { Affine }
import ./camera { Corners }
import ./face { Face, PackedFace, backdrop }
import ./geometry { Geometry, Pose }
import ./motion { PackedTrack, Track }
import ./pixel { Facet, PackedFacet }
import ./scene { Triangle }

// Each list has an item for each face.
pub data Details { tracks: List<PackedTrack>, facets: List<PackedFacet> }

// The first face has to be the backdrop.
pub fn Details.new(geometry: Geometry, before: Pose?, faces: [PackedFace]) -> Details {
  sky = if before is some(pose) {
    Track.of_background(geometry.view, pose.view)
  } else {
    Track.unseen(backdrop)
  }

  var details = Details { tracks: [sky.packed()], facets: [[0; 16]] }
  details.tracks.reserve(faces.size)
  details.facets.reserve(faces.size)
  for run in faces[1..].chunks_by(packed => Face.of(packed).rank) {
    details.add(geometry, before, run)
  }

  details
}

// The faces are all of one object.
fn Details.add(edit self, geometry: Geometry, before: Pose?, faces: [PackedFace]) {
  index = Face.of(faces[0]).rank - 1
  object = geometry.objects[index]
  to_view = geometry.models[index].projection.to_view
  earlier = if before is some(pose) { pose.earlier(object) } else { none }
  for packed in faces {
    face = Face.of(packed)
    triangle = object.mesh.triangles()[face.triangle]
    now = corners(object.mesh.vertices(), triangle, to_view)
    track = if earlier is some(then) {
      Track.of_triangle(face, now, corners(then.vertices, triangle, then.to_view))
    } else {
      Track.unseen(face)
    }

    var facet = [u32(0); 16]
    Facet(geometry.view, now).pack((j, word) => { facet[j] = word })
    @tracks.push(track.packed())
    @facets.push(facet)
  }
}

fn corners(vertices: [Vec3], triangle: Triangle, to_view: Affine<F64>) -> Corners {
  Corners {
    a: to_view.transform_point(vertices[triangle[0]].to_f64()),
    b: to_view.transform_point(vertices[triangle[1]].to_f64()),
    c: to_view.transform_point(vertices[triangle[2]].to_f64()),
  }
}
