// Why a painted frame still keeps its rules once its colors have been checked.

part of renderer

// All that `render` claims of one pixel.
spec fn Renderer.is_final<E>(
  self,
  view: View,
  objects: [Object],
  frame: Frame,
  x: Int,
  y: Int,
  shade: pure fn(Pixel) -> u32 fails E,
) -> Bool {
  (face, source, color) = (frame.face_at(x, y), frame.source_at(x, y), frame.color_at(x, y))
  (last, track) = (@latest.value, track_of(view, objects, @pose, face))
  spot = Spot.of(track.warp, x, y)
  unchecked =
    source_for(last, spot, track.expects, @depth_tolerance, is_too_coarse(track.warp, x, y))
  is_wrong = unchecked == :reused
    and @color_tolerance is some(tolerance)
    and is_other_color(frame, last, tolerance, x, y, color_for(last, spot))
  is_drawn(view, objects, x, y, face)
    and identical(frame.warp_at(x, y), track.warp)
    and (source == :scheduled) == ((x + y + @turn) % 2 == 0)
    and (source == :scheduled or source == if is_wrong { :other_color } else { unchecked })
    and if source == :reused {
      @pose is not none
        and not is_too_coarse(track.warp, x, y)
        and color == color_for(last, spot)
        and was_shaded(last, spot, color)
        and was_drawn_as(@pose, face.object, track.expects.object)
        and shows_object(last, spot, track.expects.object)
        and shows_depth(last, spot, track.expects, @depth_tolerance)
        and (if @color_tolerance is some(limit) { fits_in(frame, last, limit, x, y) })
    } else {
      is_its_color(view, objects, face, x, y, color, shade)
    }
}

// Whether these are the faces of each band.
spec fn has_bands(visibility: Visibility, faces: [List<PackedFace>]) -> Bool {
  rows = band_rows(visibility.width)
  size = rows * visibility.width
  faces.size == visibility.height.ceil_div(rows)
    and (every at, id in visibility.ids { at / size < faces.size and id < faces[at / size].size })
    and visibility.first_faces.size == faces.size * rows
    and every y, first in visibility.first_faces {
      y / rows < faces.size and every id, face in faces[y / rows] {
        identical(visibility.faces.get(Int(first) + id), face)
      }
    }
}

// Whether the frame's pixel with this number has been shaded if it was rejected, and is otherwise
// as it was.
spec fn Job.is_reshaded<E>(
  self,
  at: Int,
  is_listed: Bool,
  id: FaceId,
  faces: [PackedFace],
  was: (Source, u32),
  now: (Source, u32),
  shade: pure fn(Pixel) -> u32 fails E,
) -> Bool {
  opaque
  if not is_listed { return now == was }

  view = @geometry.view
  now.0 == :other_color
    and id < faces.size
    and is_its_color(
      view,
      @geometry.objects,
      Face.of(faces[id]),
      at % view.width,
      at / view.width,
      now.1,
      shade,
    )
}

// The same, for the pixel at (x, y) of a whole frame.
spec fn is_checked<E>(
  view: View,
  objects: [Object],
  painted: Frame,
  last: Frame,
  tolerance: Int,
  frame: Frame,
  x: Int,
  y: Int,
  shade: pure fn(Pixel) -> u32 fails E,
) -> Bool {
  if is_rejected(painted, last, tolerance, x, y) {
    frame.source_at(x, y) == :other_color
      and is_its_color(view, objects, painted.face_at(x, y), x, y, frame.color_at(x, y), shade)
  } else {
    frame.source_at(x, y) == painted.source_at(x, y)
      and frame.color_at(x, y) == painted.color_at(x, y)
  }
}

proof fn shaded_is_its_color<E>(
  job: Job,
  visible: Visible,
  details: Details,
  id: FaceId,
  x: Int,
  y: Int,
  color: u32,
  shade: pure fn(Pixel) -> u32 fails E,
) {
  require identical(visible.rays, Rays(job.geometry.view)),
    identical(visible.facets, details.facets)
  require details.describes(job.geometry, none, visible.faces, id)
  require visible.has_color(id, x, y, color, shade)
  claim is_its_color(
    job.geometry.view,
    job.geometry.objects,
    Face.of(visible.faces[id]),
    x,
    y,
    color,
    shade,
  )
}

proof fn reshaded_is_checked<E>(
  job: Job,
  faces: [List<PackedFace>],
  rejected: [List<u16>],
  painted: Frame,
  last: Frame,
  tolerance: ColorTolerance,
  frame: Frame,
  x: Size,
  y: Size,
  shade: pure fn(Pixel) -> u32 fails E,
) {
  spec view = job.geometry.view
  spec rows = band_rows(view.width)
  spec size = rows * view.width
  spec at = y * view.width + x
  spec band = y / rows

  require x < view.width, y < view.height, at < view.width * view.height, at / size == band
  require painted.has_size(view.width, view.height), frame.has_size(view.width, view.height)
  require has_bands(painted.visibility, faces), band < faces.size, rejected.size == faces.size
  require ColorCheck { frame: painted, last, turn: job.turn, tolerance }.lists(
    rejected[band],
    band * rows,
    min(rows, view.height - band * rows),
  )
  require job.is_reshaded(
    at,
    has_stray(rejected[band], at % size),
    painted.visibility.ids[at],
    faces[band],
    (painted.sources[at], painted.colors[at]),
    (frame.sources[at], frame.colors[at]),
    shade,
  )

  claim is_checked(view, job.geometry.objects, painted, last, tolerance, frame, x, y, shade)

  is_in_band(view.width, view.height, rows, x, y)
  prove has_stray(rejected[band], at % size) == is_rejected(painted, last, tolerance, x, y)
}

// The neighbors of a pixel that isn't scheduled all are, so the check leaves them alone.
proof fn follows_the_check<E>(
  was: Renderer,
  view: View,
  objects: [Object],
  painted: Frame,
  frame: Frame,
  x: Size,
  y: Size,
  shade: pure fn(Pixel) -> u32 fails E,
) {
  spec last = was.latest.value

  require x < view.width, y < view.height, painted.has_size(view.width, view.height)
  require is_checkable(painted, last, was.turn), identical(frame.visibility, painted.visibility)
  require was.is_next(view, objects, painted, x, y, shade)
  require if was.color_tolerance is some(tolerance) {
    every row in 0..view.height {
      every column in 0..view.width {
        is_checked(view, objects, painted, last, tolerance, frame, column, row, shade)
      }
    }
  } else {
    identical(frame, painted)
  }

  claim was.is_final(view, objects, frame, x, y, shade)

  if was.color_tolerance is some(tolerance) {
    unfold is_rejected(painted, last, tolerance, x, y)
    if painted.source_at(x, y) == :reused {
      prove every row in 0..view.height {
        every column in 0..view.width {
          (column + row + was.turn) % 2 == 1
            or frame.color_at(column, row) == painted.color_at(column, row)
        }
      }

      has_the_same_neighbors(painted, frame, last, was.turn, tolerance, x, y)
    }
  }
}

proof fn has_the_same_neighbors(
  painted: Frame,
  frame: Frame,
  last: Frame,
  turn: Turn,
  tolerance: Int,
  x: Size,
  y: Size,
) {
  spec color = painted.color_at(x, y)

  require identical(frame.visibility, painted.visibility), (x + y + turn) % 2 == 1
  require every row in 0..frame.height() {
    every column in 0..frame.width() {
      (column + row + turn) % 2 == 1 or frame.color_at(column, row) == painted.color_at(column, row)
    }
  }

  claim is_other_color(frame, last, tolerance, x, y, color)
    == is_other_color(painted, last, tolerance, x, y, color)
  claim if frame.color_at(x, y) == color
      and not is_other_color(frame, last, tolerance, x, y, color) {
    fits_in(frame, last, tolerance, x, y)
  }
}

// In a still scene, a pixel whose history is usable hasn't moved.
proof fn stays_in_place(
  view: View,
  objects: [Object],
  pose: Pose?,
  face: Face,
  x: Coordinate,
  y: Coordinate,
  last: Frame,
  tolerance: Tolerance,
) {
  require pose is some(before) and before.is_of(view, objects)

  spec track = track_of(view, objects, pose, face)
  spec spot = Spot.of(track.warp, x, y)
  spec source = source_for(last, spot, track.expects, tolerance, is_too_coarse(track.warp, x, y))
  claim source != :other_color
  claim if source == :reused {
    spot == Spot { across: x * steps, down: y * steps } and not rules.has_moved(track.warp, x, y)
  }

  describe.stands_still(view, objects, pose, face, x, y)
}
