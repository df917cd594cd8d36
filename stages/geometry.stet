// Finds the objects that are in view, and the bands of rows that each might reach.

import parallel
import extra/space { Affine }
import ./camera { View }
import ./canvas { band_rows }
import ./cluster { PackedVertex }
import ./numbers { NumberPair, are_distinct, gives_up }
import ./outline { Outline, OutlineRow, Projection }
import ./scene { Object, ObjectNumber, background, have_own_numbers, is_mirrored }

// What was drawn in one frame. The next frame's motion is measured from each vertex's place in it,
// so that follows a mesh that bends as well as one that's carried about.
pub type Pose {
  pub readonly view: View,
  // These go by the numbers that they were drawn with, as the frame's faces do.
  objects: Map<ObjectNumber, Posed>,
  // For each number that has changed hands since, the one that its object was drawn with. That's
  // none if it's free.
  changes: Map<ObjectNumber, ObjectNumber?> = Map(),
}

data Posed { vertices: Frozen<List<PackedVertex>>, placement: Affine<F32> }

// Whether it has just these objects, each as it is here, and none has been renumbered.
pub spec fn Pose.is_of(self, view: View, objects: [Object]) -> Bool {
  identical(@view, view)
    and @changes.is_empty()
    and (every object in objects {
      identical(
        @objects.get(object.number),
        some(Posed { vertices: object.mesh.packed_vertices(), placement: object.placement }),
      )
    })
    and every number, _ in @objects {
      any object in objects { object.number == number }
    }
}

pub fn Pose.new(view: View, objects: [Object]) -> Pose {
  claim if have_own_numbers(objects) { result.is_of(view, objects) }

  posed = Map.of(objects, object => {
    (object.number, Posed { vertices: object.mesh.packed_vertices(), placement: object.placement })
  })

  Pose { view, objects: posed }
}

// Where to look in `objects` for the one that now has this number.
inline fn Pose.key(self, number: ObjectNumber) -> ObjectNumber? {
  if @changes.get(number) is some(change) { change } else { number }
}

// The number that the frame gives the object that now has this one, if it had that object.
pub fn Pose.drawn_as(self, number: ObjectNumber) -> ObjectNumber? {
  key = try @key(number)
  if @objects.has(key) { key } else { none }
}

// Whether the frame before gave the number `then` to what now has the number `now`.
pub spec fn was_drawn_as(before: Pose?, now: u32, then: u32) -> Bool {
  opaque
  pose = before else return false
  if now == background { then == background } else { pose.drawn_as(now) == then }
}

// Whether this is what's left of `was` once the pairs have been applied.
pub spec fn Pose.follows(self, was: Pose, pairs: [NumberPair]) -> Bool {
  identical(self, Pose { ..was, changes: @changes })
    and (every pair in pairs {
      was.drawn_as(pair.0) is none or @drawn_as(pair.1) == was.drawn_as(pair.0)
    })
    and every number: ObjectNumber {
      (any pair in pairs { pair.1 == number and was.drawn_as(pair.0) is not none })
        or @drawn_as(number) == if gives_up(pairs, number) { none } else { was.drawn_as(number) }
    }
}

// An object that still has a pair's new number is forgotten. No track then expects the number that
// it was drawn with, so its colors go to no other.
pub fn Pose.renumber(edit self, pairs: [NumberPair]) {
  claim if are_distinct(pairs) { @follows(old self, pairs) }

  drawn = parallel.map(pairs, pair => @drawn_as(pair.0))
  @changes.reserve(2 * pairs.size)

  // All of the old numbers are given up before any new one is taken.
  for (from, _) in pairs { @changes[from] = none }
  for i, (_, to) in pairs {
    if drawn[i] is not none { @changes[to] = drawn[i] }
  }
}

// An object's number and vertices in the frame before, and how that frame saw them.
pub data Earlier { number: ObjectNumber, vertices: [PackedVertex], to_view: Affine<F64> }

// Vertices are matched by index, so a mesh with another number of them has no history. Nor has an
// object whose mirroring has changed, since that swaps the sides of a triangle that stays in place.
pub fn Pose.earlier(self, object: Object) -> Earlier? {
  from self

  number = try @key(object.number)
  then = try @objects.get(number)
  if then.vertices.size != object.mesh.vertices().size { return none }
  if is_mirrored(then.placement) != is_mirrored(object.placement) { return none }
  Earlier { number, vertices: then.vertices[..], to_view: @view.of_object(then.placement) }
}

// An object as the camera sees it.
pub data Model {
  projection: Projection,
  outline: Outline,
  // The nearness of its center.
  middle: F32,
  // The outline of each of the mesh's clusters. There are none if the object is out of view, or has
  // only one.
  clusters: List<OutlineRow>,
}

pub type Geometry {
  pub readonly view: View,
  pub readonly objects: [Object],
  // One for each object.
  pub readonly models: List<Model>,
  // For each band, the indexes of the objects that might show in it, nearest first.
  pub readonly bands: List<List<u32>>,
}
  claim @models.size == @objects.size and every i, object in @objects {
    identical(@models[i].projection.to_view, @view.of_object(object.placement))
  }

pub fn Geometry.new(view: View, objects: [Object]) -> Geometry {
  claim identical(result.view, view) and identical(result.objects, objects)
  claim result.bands.size == view.height.ceil_div(band_rows(view.width))

  models = parallel.map(objects, object => Model(view, object))
  rows = band_rows(view.width)
  var bands = List.filled(view.height.ceil_div(rows), List<u32>())
  var in_view = List.filled_by(models.size, index => u32(index))
  in_view.retain(index => not models[index].outline.is_empty())
  in_view.sort_by_int(index => -Int(models[index].outline.most.bits()))
  for index in in_view {
    model = models[index]
    for band in Int(model.outline.top) / rows..Int(model.outline.bottom).ceil_div(rows) {
      bands[band].push(index)
    }
  }

  Geometry { view, objects, models, bands }
}

fn Model.new(view: View, object: Object) -> Model {
  claim identical(result.projection.to_view, view.of_object(object.placement))

  clusters = object.mesh.clusters()
  projection = Projection(view.of_object(object.placement), clusters.whole)
  outline = projection.outline(view, clusters.whole)
  rows = if outline.is_empty() or object.mesh.is_one_cluster() { [] } else { clusters.bounds[..] }
  center = (clusters.whole.low.to_f64() + clusters.whole.high.to_f64()) / 2
  middle = F32(1 / projection.to_view.transform_point(center).z)
  Model {
    projection,
    outline,
    middle,
    clusters: parallel.map(rows, row => projection.outlines(view, row)),
  }
}
