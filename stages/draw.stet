// Draws the scene into one band's canvas, straight from the meshes.

part proofs/draw

import extra/space { Affine }
import ./camera { Corners, View }
import ./canvas { Canvas, band_rows, id_count }
import ./clip
import ./cluster { PackedVertex, Seen }
import ./face { Face, Nearness }
import ./geometry { Geometry }
import ./lanes {
  Floats, Lane, Mask, Points, Words, doubles, floats, has, higher, lanes, lanes_where, lower,
  next_lane, points, transposed,
}
import ./plane { Plane }
import ./raster { Cursor, Patch, Point, Run, area, subpixels }
import ./scene { Triangle, is_mirrored }
import ./sliver { is_sliver, nearness_row }
import ./small { Boxes, Corner, Smalls, area_of }
import ./stray { End, edge_may_have_strays, outline_may_have_strays, rim_width }

pub fn draw_band(geometry: Geometry, band: Size) -> Canvas {
  spec rows = band_rows(geometry.view.width)
  claim result.width == geometry.view.width
    and result.rows == min(rows, geometry.view.height - band * rows)
  claim result.has_room_for(0)

  view = geometry.view
  top = band * band_rows(view.width)
  var canvas = Canvas(view.width, top, min(band_rows(view.width), view.height - top))
  indexes = geometry.bands[band][..]
  for i, index in indexes {
    if indexes.get(i + 4) is some(ahead) {
      geometry.objects.prefetch(ahead)
      geometry.models.prefetch(ahead)
    }

    draw_object(geometry, index, edit canvas)
  }

  canvas
}

// What's the same for all of one object's triangles.
data Subject {
  view: View,
  vertices: [PackedVertex],
  to_view: Affine<F64>,
  number: u32,
  rank: u32,
  shows_clockwise: Bool,
  shows_counterclockwise: Bool,
  // A triangle whose volume is larger than this is sure to have a finite plane.
  safe_volume: F64,
}

// Whether a triangle with this signed area faces the right way. That has to be its area once it's
// snapped, since snapping can open up or turn over a thin one, which then fills a gap between its
// neighbors.
inline fn Subject.shows(self, snapped_area: F32) -> Bool {
  (@shows_clockwise & (snapped_area > 0)) | (@shows_counterclockwise & (snapped_area < 0))
}

simd fn draw_object(geometry: Geometry, index: u32, edit canvas: Canvas) {
  proved require canvas.has_room_for(0)
  claim canvas.has_room_for(0)

  object = geometry.objects[index]
  model = geometry.models[index]
  if canvas.hides(model.outline) { return }

  largest = model.projection.largest.max_abs_component()
  subject = Subject {
    view: geometry.view,
    vertices: object.mesh.packed_vertices()[..],
    to_view: model.projection.to_view,
    number: object.number,
    rank: index + 1,
    // A mirrored object's triangles wind the other way.
    shows_clockwise: object.sides is :both or is_mirrored(object.placement),
    shows_counterclockwise: object.sides is :both or not is_mirrored(object.placement),
    // No part of a cross product is over 8 times the square of `largest`.
    safe_volume: 16 * largest * largest / F64(F32.max_value()) + 1e-300,
  }

  triangles = object.mesh.triangles()
  clusters = object.mesh.clusters()
  if object.mesh.is_one_cluster() {
    is_inside = model.outline.is_inside(subject.view)
    subject.draw_cluster(
      clusters.triangles(triangles, 0),
      clusters.indexes(0),
      is_inside,
      edit canvas,
    )
    return
  }

  (top, bottom) = (i32(canvas.top), i32(canvas.bottom()))

  // The nearer half goes first, since it's likely to hide the rest.
  for wants_nearer in [true, false] {
    for row, outlines in model.clusters {
      var in_band = lanes_where(k => {
        outline = outlines.at(k)
        (outline.top < bottom) & (outline.bottom > top) & (not outline.is_empty())
      })

      nearer = lanes_where(k => outlines.most[k] > model.middle)
      in_band &= if wants_nearer { nearer } else { ~nearer }
      while in_band != 0 {
        k = next_lane(edit in_band)
        at = row * lanes + k
        if at * lanes >= triangles.size { break }
        if canvas.hides(outlines.at(k)) { continue }

        is_inside = outlines.at(k).is_inside(subject.view)
        cluster = clusters.triangles(triangles, at)
        subject.draw_cluster(cluster, clusters.indexes(at), is_inside, edit canvas)
      }
    }
  }
}

// `indexes` says where the cluster's triangles are in the mesh.
simd fn Subject.draw_cluster(
  self,
  cluster: [Triangle],
  indexes: Words,
  is_inside: Bool,
  edit canvas: Canvas,
) {
  require cluster.size == lanes
  proved require canvas.has_room_for(0)
  claim canvas.has_room_for(0)

  seen = Seen(cluster, @vertices, @to_view)
  Seen { a, b, c } = seen
  (crossing, beyond) = if is_inside { (Mask(0), Mask(0)) } else { clip.sort_out(@view, a, b, c) }
  (on_a, on_b, on_c) = (OnScreen(a), OnScreen(b), OnScreen(c))
  facing = lanes_where(k => @shows(area_of(on_a.corner, on_b.corner, on_c.corner, k)))
  boxes = Boxes(on_a.corner, on_b.corner, on_c.corner, canvas)
  wanted = (crossing & ~beyond) | (~crossing & facing & boxes.with_pixels())
  if wanted == 0 { return }

  canvas.make_room()
  across = points(k => seen.at(k).across())
  volume = doubles(k => across.at(k).dot(a.at(k)))
  most = floats(k => higher(higher(on_a.nearness[k], on_b.nearness[k]), on_c.nearness[k]))
  plain = wanted & ~crossing & lanes_where(k => {
    (volume[k].abs() > @safe_volume) & (not is_sliver(seen.at(k), most[k]))
  })

  var awkward = wanted & ~plain
  if plain != 0 {
    var faces = [[u32(0); lanes]; 8]
    for k in 0..lanes {
      nearness = Nearness {
        plane: Plane.of_row(across.at(k) * (1 / volume[k])),
        least: lower(lower(on_a.nearness[k], on_b.nearness[k]), on_c.nearness[k]),
        most: most[k],
      }

      face = Face { nearness, object: @number, rank: @rank, triangle: indexes[k] }
      face.pack((j, word) => { faces[j][k] = word })
    }

    doubtful = lanes_where(k => {
      plane = Face.unpack(j => faces[j][k]).nearness.plane
      edge_may_have_strays(@view, plane, on_a.end(k), on_b.end(k))
        | edge_may_have_strays(@view, plane, on_b.end(k), on_c.end(k))
        | edge_may_have_strays(@view, plane, on_c.end(k), on_a.end(k))
    })

    // A small triangle that may have strays seldom has a pixel on its rim. If it has, it's drawn
    // again with the awkward ones.
    rims = floats(k => if has(doubtful, k) { rim_width(@view) } else { 0 })
    smalls = Smalls(on_a.corner, on_b.corner, on_c.corner, boxes, canvas, rims)
    packed = transposed(faces)
    large = plain & ~boxes.small & ~doubtful
    awkward |= plain & ~boxes.small & doubtful
    proof share_the_lanes(plain & boxes.small, large)
    spec later = large.count_ones()
    var pending = plain & boxes.small, winners: Mask = 0, waiting = 0
    while pending != 0 {
      invariant waiting == winners.count_ones() and winners & pending == 0
      invariant canvas.has_ids_below(canvas.faces.size + waiting)
      invariant canvas.faces.size + waiting + pending.count_ones() + later <= id_count

      spec (was_pending, had_won) = (pending, winners)
      k = next_lane(edit pending)
      (won, has_rim) = smalls.draw(k, Face.of(packed[k]), canvas.next_id(waiting), edit canvas)
      awkward |= Mask(Int(has_rim)) << k
      shows = Int(won)
      proof moves_a_lane(was_pending, had_won, k, Mask(shows))
      winners |= Mask(shows) << k
      waiting += shows
    }

    while winners != 0 {
      invariant canvas.has_ids_below(canvas.faces.size + winners.count_ones())
      invariant canvas.faces.size + winners.count_ones() + later <= id_count

      canvas.add_face(packed[next_lane(edit winners)])
    }

    pending = large
    while pending != 0 {
      invariant canvas.has_room_for(pending.count_ones())

      k = next_lane(edit pending)
      patch = Patch(on_a.point(k), on_b.point(k), on_c.point(k))
      if patch.draw(Face.of(packed[k]), edit canvas) { canvas.add_face(packed[k]) }
    }
  }

  if awkward != 0 { @draw_awkward(cluster, indexes, awkward, edit canvas) }
}

// A corner of each triangle. This only means anything in the lanes where it's in view.
data OnScreen { corner: Corner, nearness: Floats }

inline fn OnScreen.new(seen: Points) -> OnScreen {
  scale = doubles(k => subpixels / seen.z[k])
  OnScreen {
    corner: Corner {
      x: floats(k => F32((seen.x[k] * scale[k]).round_half_even())),
      y: floats(k => F32((seen.y[k] * scale[k]).round_half_even())),
    },
    nearness: floats(k => F32(scale[k] * (1.0 / subpixels))),
  }
}

inline fn OnScreen.end(self, k: Lane) -> End {
  End { x: @corner.x[k], y: @corner.y[k], nearness: @nearness[k] }
}

inline fn OnScreen.point(self, k: Lane) -> Point {
  Point {
    x: i32(@corner.x[k].to_int() else panic("it's in view")),
    y: i32(@corner.y[k].to_int() else panic("it's in view")),
  }
}

// Draws the triangles that need clipping, are slivers, may have strays, or have a plane that might
// not be finite.
simd fn Subject.draw_awkward(
  self,
  cluster: [Triangle],
  indexes: Words,
  which: Mask,
  edit canvas: Canvas,
) {
  require cluster.size == lanes
  proved require canvas.has_room_for(0)
  claim canvas.has_room_for(0)

  seen = Seen(cluster, @vertices, @to_view)
  var pending = which
  while pending != 0 {
    k = next_lane(edit pending)
    @draw_clipped(seen.at(k), indexes[k], edit canvas)
  }
}

fn Subject.draw_clipped(self, corners: Corners, triangle: u32, edit canvas: Canvas) {
  proved require canvas.has_room_for(0)
  claim canvas.has_room_for(0)

  polygon = clip.visible_part(@view, [corners.a, corners.b, corners.c])
  (least, most) = clip.nearness_range(polygon) else return
  nearness = Nearness { plane: Plane.of_row(nearness_row(corners, most)), least, most }
  if not nearness.plane.is_finite() { return }

  snapped = polygon.map(corner => clip.snap(@view, corner))
  var patches = List<Patch>(), rim = List<Cursor>()
  for i in 2..snapped.size {
    (hub, last, next) = (snapped[0], snapped[i - 1], snapped[i])
    if @shows(F32(area(hub, last, next))) { patches.push(Patch(hub, last, next)) }
  }

  if is_sliver(corners, most) or outline_may_have_strays(@view, nearness.plane, polygon, snapped) {
    for patch in patches { patch.add_rim(canvas, rim_width(@view), edit rim) }
    rim.sort()
    rim.dedup()
  }

  face = Face { nearness, object: @number, rank: @rank, triangle }
  var rest = Run {}
  for at in rim {
    held = stray.nearness_at(@view, corners, nearness, at) else continue
    next = Cursor { ..at, x: at.x + 1 }
    draw_run(patches, face, Run { ..rest, to: at }, edit canvas)
    draw_run(patches, Face { ..face, nearness: held }, Run { from: at, to: next }, edit canvas)
    rest.from = next
  }

  draw_run(patches, face, rest, edit canvas)
}

fn draw_run(patches: [Patch], face: Face, run: Run, edit canvas: Canvas) {
  proved require canvas.has_room_for(0)
  claim canvas.has_room_for(0)

  canvas.make_room()
  var shows = false
  for patch in patches {
    invariant canvas.has_ids_below(canvas.faces.size + Int(shows))

    shows = patch.draw(face, edit canvas, run) or shows
  }

  if shows { canvas.add_face(face.packed()) }
}
