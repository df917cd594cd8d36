// Terms for the proof that faces are described sixteen at a time as they would be one by one.

part of describe

spec fn are_of_one_object(faces: [PackedFace], start: Int, end: Int) -> Bool {
  0 <= start < end <= faces.size and every i in start..end {
    Face.of(faces[i]).rank == Face.of(faces[start]).rank
      and Face.of(faces[i]).object == Face.of(faces[start]).object
  }
}

spec fn grew_by(before: [[u32; 16]], after: [[u32; 16]], count: Int) -> Bool {
  after.size == before.size + count
    and count >= 0
    and every i in 0..before.size { identical(after[i], before[i]) }
}

spec fn is_track(
  track: PackedTrack,
  object: u32,
  face: PackedFace,
  now: Corners,
  before: Corners,
) -> Bool {
  identical(Track.of(track), track_between(object, Face.of(face), now, before))
    and (not Track.of(track).expects.was_there or Track.of(track).expects.object == object)
}

// In a scene that hasn't changed, a pixel's motion leads to its own center, unless it has no
// history or leads off the screen. Those two only happen to coordinates that aren't numbers.
pub proof fn stands_still(
  view: View,
  objects: [Object],
  before: Pose?,
  face: Face,
  x: Coordinate,
  y: Coordinate,
) {
  require before is some(pose) and pose.is_of(view, objects)

  spec track = track_of(view, objects, before, face)
  spec spot = Spot.of(track.warp, x, y)
  claim not track.expects.was_there
    or spot.across < 0
    or spot.down < 0
    or spot == Spot { across: x * steps, down: y * steps }

  still_is_no_motion(x, y)
  if objects.get(Int(face.rank) - 1) is some(object) {
    corners = corners_of(view, object, face)
    is_still_or_unseen(object.number, face, corners)
    prove not track.expects.was_there
      or identical(track, track_between(object.number, face, corners, corners))
  } else {
    sky_stands_still(view, x, y)
  }
}

proof fn still_is_no_motion(x: Coordinate, y: Coordinate) {
  claim Spot.of(still_warp, x, y) == Spot { across: x * steps, down: y * steps }

  unfold Spot.of(still_warp, x, y)
}

proof fn is_still_or_unseen(object: u32, face: Face, corners: Corners) {
  spec track = track_between(object, face, corners, corners)
  claim not track.expects.was_there or identical(track.warp, still_warp)

  unfold track_between(object, face, corners, corners)
  prove corners.volume().is_nan()
    or (is_same(corners.a, corners.a)
      and is_same(corners.b, corners.b)
      and is_same(corners.c, corners.c))
}

proof fn sky_stands_still(view: View, x: Coordinate, y: Coordinate) {
  spec warp = Track.of_background(view, view).warp
  claim identical(warp, still_warp)
    or Spot.of(warp, x, y).across < 0
    or Spot.of(warp, x, y).down < 0

  prove identical(warp, still_warp)
    or warp.x.per_x.is_nan()
    or warp.y.per_x.is_nan()
    or warp.w.per_x.is_nan()
  nan_leads_nowhere(warp, x, y)
}

proof fn nan_leads_nowhere(warp: Warp, x: Coordinate, y: Coordinate) {
  claim if warp.x.per_x.is_nan() or warp.y.per_x.is_nan() or warp.w.per_x.is_nan() {
    Spot.of(warp, x, y).across < 0 or Spot.of(warp, x, y).down < 0
  }

  unfold Spot.of(warp, x, y)
}
