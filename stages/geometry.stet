// Prepares a whole scene for rasterizing, on all cores.

import parallel
import ./batch { Batch, Face }
import ./camera { View, ViewPoint }
import ./motion { Past }
import ./outline { Projection }
import ./scene { Object }

// The most triangles in a batch. A face's id is this times its batch's index, plus its own index.
const batch_size = 2048

// The id of the face that shows wherever no patch is drawn. It has the first batch to itself.
pub const background_face: u32 = 0

// Where the camera saw each object's vertices in one frame. The next frame's motion is measured
// from these, so it follows a mesh that bends as well as one that's carried about.
pub data Pose { view: View, points: Map<u32, List<ViewPoint>> }

pub data Geometry { batches: List<Batch>, pose: Pose }

pub fn Geometry.new(view: View, objects: [Object], before: Pose?) -> Geometry {
  pose = Pose(view, objects)
  shares = share_out(view, objects)
  var batches = parallel.filled_by(shares.size, index => {
    var batch = Batch(view, index * batch_size)
    for run in shares[index] {
      object = objects[run.object]
      earlier = if before is some(known) { known.points_of(object) } else { [] }
      batch.add(view, object, run.first, run.end, pose.points_of(object), earlier)
    }

    batch
  })

  past = if before is some(known) { Past.of_background(view, known.view) } else { Past.unseen }
  batches[0].faces.push(Face.backdrop(past))
  Geometry { batches, pose }
}

pub inline fn Geometry.face(self, id: u32) -> read Face {
  @batches[id / batch_size].faces[id % batch_size]
}

fn Pose.new(view: View, objects: [Object]) -> Pose {
  all_points = parallel.map(objects, object => {
    to_view = view.of_object(object.placement)
    parallel.map(object.mesh.vertices(), vertex => to_view.transform_point(vertex.to_f64()))
  })

  var pose = Pose { view, points: Map() }
  for index, points in take all_points { pose.points[objects[index].number] = points }
  pose
}

// This is empty for an object that wasn't in the scene.
fn Pose.points_of(self, object: Object) -> [ViewPoint] {
  from self

  if @points.get(object.number) is some(points) { points } else { [] }
}

// Some of the triangles of the object at one index.
data Run { object: Size, first: Size, end: Size }

// Lists each batch's triangles, in order. A large object is split, and small ones are put together.
fn share_out(view: View, objects: [Object]) -> List<List<Run>> {
  var shares: List<List<Run>> = [[]], room = 0
  for index, object in objects {
    whole = object.mesh.clusters().whole
    if Projection(view.of_object(object.placement), whole).outline(view, whole).is_empty() {
      continue
    }

    var first = 0
    while first < object.mesh.triangles().size {
      if room == 0 {
        shares.push([])
        room = batch_size
      }

      end = min(first + room, object.mesh.triangles().size)
      shares[shares.size - 1].push(Run { object: index, first, end })
      room -= end - first
      first = end
    }
  }

  shares
}
