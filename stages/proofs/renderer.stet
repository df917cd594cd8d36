// Why what's proved of each band adds up to the rules for a whole frame.

part of renderer

// All that's known of one pixel before colors are checked.
spec fn Renderer.is_next<E>(
  self,
  view: View,
  objects: [Object],
  frame: Frame,
  x: Int,
  y: Int,
  shade: pure fn(Pixel) -> u32 fails E,
) -> Bool {
  (face, source, color) = (frame.face_at(x, y), frame.source_at(x, y), frame.color_at(x, y))
  track = track_of(view, objects, @pose, face)
  spot = Spot.of(track.warp, x, y)
  is_drawn(view, objects, x, y, face)
    and identical(frame.warp_at(x, y), track.warp)
    and (source == :scheduled) == ((x + y + @turn) % 2 == 0)
    and (source == :scheduled
      or source == source_for(
        @latest.value,
        spot,
        track.expects,
        @depth_tolerance,
        is_too_coarse(track.warp, x, y),
      ))
    and if source == :reused {
      @pose is not none
        and not is_too_coarse(track.warp, x, y)
        and color == color_for(@latest.value, spot)
        and was_shaded(@latest.value, spot, color)
        and was_drawn_as(@pose, face.object, track.expects.object)
        and shows_object(@latest.value, spot, track.expects.object)
        and shows_depth(@latest.value, spot, track.expects, @depth_tolerance)
    } else {
      is_its_color(view, objects, face, x, y, color, shade)
    }
}

spec fn Padding.is_of(self, frame: Frame) -> Bool {
  width = frame.width()
  width >= stretch
    or (is_padded(@ids, frame.visibility.ids, width)
      and is_padded(@sources, frame.sources, width)
      and is_padded(@colors, frame.colors, width))
}

spec fn mirrors(history: History, frame: Frame) -> Bool {
  history.width == frame.width()
    and history.height == frame.height()
    and every y in 0..frame.height() {
      every x in 0..frame.width() { mirrors_at(history, frame, x, y) }
    }
}

spec fn mirrors_at(history: History, frame: Frame, x: Int, y: Int) -> Bool {
  opaque
  identical(history.face(x, y), frame.face_at(x, y))
    and history.fresh_color(x, y)
      == if frame.source_at(x, y) == :reused { none } else { some(frame.color_at(x, y)) }
}

spec fn Job.is_whole(self) -> Bool {
  identical(@rays, Rays(@geometry.view))
    and @history.has_every_face()
    and not (if Geometry(@geometry.view, @geometry.objects) returns made {
      not identical(made, @geometry)
    })
}

spec fn Job.is_right<E>(
  self,
  x: Int,
  y: Int,
  face: Face,
  warp: Warp,
  source: Source,
  color: u32,
  shade: pure fn(Pixel) -> u32 fails E,
) -> Bool {
  opaque
  track = track_of(@geometry.view, @geometry.objects, @before, face)
  is_drawn(@geometry.view, @geometry.objects, x, y, face)
    and identical(warp, track.warp)
    and expects_itself(@before, face, track)
    and @history.decides(@turn, track, x, y, source, color)
    and (source == :reused
      or is_its_color(@geometry.view, @geometry.objects, face, x, y, color, shade))
}

// The same, for the frame's pixel with this number, given its band's faces and warps.
spec fn Job.is_right_at<E>(
  self,
  at: Int,
  id: FaceId,
  faces: [PackedFace],
  warps: [Warp],
  source: Source,
  color: u32,
  shade: pure fn(Pixel) -> u32 fails E,
) -> Bool {
  opaque
  width = @geometry.view.width
  id < faces.size
    and id < warps.size
    and @is_right(at % width, at / width, Face.of(faces[id]), warps[id], source, color, shade)
}

proof fn bands_cover(width: Side, height: Side, rows: Side, count: Size) {
  require count == height.ceil_div(rows)
  claim count * rows >= height and count * (rows * width) >= width * height
  claim every at in 0..width * height { at / (rows * width) < count }
}

proof fn band_is_rows(width: Side, height: Side, rows: Side, band: Size) {
  require band < height.ceil_div(rows)

  spec size = rows * width
  claim band * rows < height and band * size < width * height
  claim min(band * size + size, width * height) - band * size
    == width * min(rows, height - band * rows)
}

proof fn is_in_band(width: Side, height: Side, rows: Side, x: Size, y: Size) {
  require x < width, y < height

  spec at = y * width + x
  claim at < width * height and at % width == x and at / width == y
  claim at / (rows * width) == y / rows and y / rows < height.ceil_div(rows)
}

proof fn painted_is_right<E>(
  job: Job,
  painter: Painter,
  top: Size,
  at: Size,
  id: FaceId,
  warp: Warp,
  source: Source,
  color: u32,
  shade: pure fn(Pixel) -> u32 fails E,
) {
  spec x = at % painter.width
  spec y = top + at / painter.width

  require identical(painter.rays, Rays(job.geometry.view)),
    identical(painter.history, job.history),
    painter.turn == job.turn
  require painter.details.describes(job.geometry, job.before, painter.faces, id)
  require identical(warp, Track.of(painter.details.tracks[id]).warp)
  require painter.is_painted(top, at, id, source, color, shade)
  require is_drawn(job.geometry.view, job.geometry.objects, x, y, Face.of(painter.faces[id]))

  claim job.is_right(x, y, Face.of(painter.faces[id]), warp, source, color, shade)

  (view, objects, face) = (job.geometry.view, job.geometry.objects, Face.of(painter.faces[id]))
  unfold painter.is_painted(top, at, id, source, color, shade)
  if source != :reused {
    prove identical(
      pixel_at(painter.rays, painter.faces, painter.details.facets, id, i32(x), i32(y)),
      rules.pixel_of(view, objects, face, i32(x), i32(y)),
    )
  }
}

proof fn follows_the_rule<E>(
  was: Renderer,
  job: Job,
  frame: Frame,
  x: Size,
  y: Size,
  shade: pure fn(Pixel) -> u32 fails E,
) {
  require mirrors(job.history, was.latest.value),
    identical(job.history.tolerance, was.depth_tolerance),
    job.turn == was.turn,
    identical(job.before, was.pose)
  require job.is_right(
    x,
    y,
    frame.face_at(x, y),
    frame.warp_at(x, y),
    frame.source_at(x, y),
    frame.color_at(x, y),
    shade,
  )
  claim was.is_next(job.geometry.view, job.geometry.objects, frame, x, y, shade)

  track = track_of(job.geometry.view, job.geometry.objects, was.pose, frame.face_at(x, y))
  unfold job.is_right(
    x,
    y,
    frame.face_at(x, y),
    frame.warp_at(x, y),
    frame.source_at(x, y),
    frame.color_at(x, y),
    shade,
  )
  sources_are_the_same(
    job.history,
    was.latest.value,
    was.turn,
    track.expects,
    Spot.of(track.warp, x, y),
    is_too_coarse(track.warp, x, y),
  )
}

proof fn sources_are_the_same(
  history: History,
  last: Frame,
  turn: Turn,
  expects: Expectation,
  spot: Spot,
  is_coarse: Bool,
) {
  require mirrors(history, last), reuses_only(last, turn)
  claim history.source_for(expects, spot, is_coarse)
    == source_for(last, spot, expects, history.tolerance, is_coarse)
  claim if history.contains(spot) and history.offer(spot) is some(color) {
    color == color_for(last, spot) and was_shaded(last, spot, color)
  }

  if history.contains(spot) {
    objects_are_the_same(history, last, expects, spot)
    depths_are_the_same(history, last, expects, spot)
    offers_a_color(history, last, turn, spot)
  }
}

proof fn objects_are_the_same(history: History, last: Frame, expects: Expectation, spot: Spot) {
  require mirrors(history, last), history.contains(spot)
  claim history.has_object_around(expects, spot) == shows_object(last, spot, expects.object)
}

proof fn depths_are_the_same(history: History, last: Frame, expects: Expectation, spot: Spot) {
  require mirrors(history, last), history.contains(spot)
  claim (every corner in 0..4 {
    history.has_depth(expects, spot.column(corner), spot.row(corner))
  }) == shows_depth(last, spot, expects, history.tolerance)

  corners_are_near(history, spot)
  prove every y in 0..last.height() {
    every x in 0..last.width() {
      history.has_depth(expects, x, y) == rules.has_depth(last, expects, history.tolerance, x, y)
    }
  } by {
    unfold mirrors_at(history, last, x, y)
    unfold history.has_depth(expects, x, y)
    unfold rules.has_depth(last, expects, history.tolerance, x, y)
  }

  unfold shows_depth(last, spot, expects, history.tolerance)
  if every corner in 0..4 {
    history.has_depth(expects, spot.column(corner), spot.row(corner))
  } {
    prove every y in 0..last.height() {
      every x in 0..last.width() { not spot.is_by(x, y) or history.has_depth(expects, x, y) }
    } by {
      near_is_a_corner(spot, x, y)
    }
  }
}

// No two pixels that are side by side were both reused, so only a center can have nothing to offer.
proof fn offers_a_color(history: History, last: Frame, turn: Turn, spot: Spot) {
  require mirrors(history, last), reuses_only(last, turn), history.contains(spot)
  claim (history.offer(spot) is none)
    == (spot.is_on_center() and last.source_at(spot.column(0), spot.row(0)) == :reused)
  claim if history.offer(spot) is some(color) {
    color == color_for(last, spot) and was_shaded(last, spot, color)
  }

  corners_are_near(history, spot)
  (x, y) = (spot.column(spot.nearest()), spot.row(spot.nearest()))
  (other_x, other_y) = (spot.column(spot.second()), spot.row(spot.second()))

  prove spot.is_on_center() or (other_x - x).abs() + (other_y - y).abs() == 1
  prove mirrors_at(history, last, x, y) and mirrors_at(history, last, other_x, other_y)
}

proof fn is_a_pixel(at: Size, width: Side, height: Side) {
  require at < width * height
  claim at / width < height and at / width * width + at % width == at
}

proof fn has_one_face(view: View, objects: [Object], x: Int, y: Int, a: Face, b: Face) {
  require is_drawn(view, objects, x, y, a), is_drawn(view, objects, x, y, b)
  claim identical(a, b)
}

proof fn has_one_color<E>(
  view: View,
  objects: [Object],
  face: Face,
  x: Int,
  y: Int,
  a: u32,
  b: u32,
  shade: pure fn(Pixel) -> u32 fails E,
) {
  require is_its_color(view, objects, face, x, y, a, shade),
    is_its_color(view, objects, face, x, y, b, shade)
  claim a == b
}

proof fn twins_have_one_track(
  view: View,
  pairs: [NumberPair],
  objects: [Object],
  before: Pose?,
  face: Face,
  renumbered: [Object],
  after: Pose?,
  twin: Face,
) {
  spec track = track_of(view, objects, before, face)

  require before is some(was) and after is some(pose) and pose.follows(was, pairs)
  require are_twins(pairs, objects, face, renumbered, twin)

  claim if track.expects.was_there { identical(track, track_of(view, renumbered, after, twin)) }

  unfold are_twins(pairs, objects, face, renumbered, twin)
  unfold track_of(view, objects, before, face)
  unfold track_of(view, renumbered, after, twin)
}
