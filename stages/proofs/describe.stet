// Terms for the proof that faces are described sixteen at a time as they would be one by one.

part of describe

spec fn are_of_one_object(faces: [PackedFace], start: Int, end: Int) -> Bool {
  0 <= start < end <= faces.size and every i in start..end {
    Face.of(faces[i]).rank == Face.of(faces[start]).rank
      and Face.of(faces[i]).object == Face.of(faces[start]).object
  }
}

spec fn grew_by(before: [[u32; 16]], after: [[u32; 16]], count: Int) -> Bool {
  after.size == before.size + count
    and count >= 0
    and every i in 0..before.size { identical(after[i], before[i]) }
}

spec fn is_track(track: PackedTrack, face: PackedFace, now: Corners, before: Corners) -> Bool {
  identical(Track.of(track), track_between(Face.of(face), now, before))
    and Track.of(track).expects.object == Face.of(face).object
}
