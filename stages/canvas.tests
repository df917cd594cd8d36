import ./face { Nearness }
import ./lanes { all_lanes, has }
import ./plane { Plane }

fn level_face(nearness: F32, triangle: Int) -> Face {
  level = Nearness { plane: Plane.flat(nearness), least: nearness, most: nearness }
  Face { nearness: level, object: 1, rank: 1, triangle: u32(triangle) }
}

fn Canvas.draw(edit self, tile: Size, covered: Mask, face: Face) {
  @make_room()
  here = floats(k => if has(covered, k) { face.nearness.most } else { uncovered })
  if @paint(tile, here, face, @next_id()) != 0 { @add_face(face.packed()) }
}

fn Canvas.triangles(self) -> List<u32> {
  var ids = List.filled(@width * @rows, FaceId(0))
  @copy_ids(edit ids)
  ids.map(id => Face.of(@faces[id]).triangle)
}

test "a band has room for a face at each pixel, and for a cluster more" (width: Side) {
  expect band_rows(width) * width + 1 + lanes <= id_count
}

test "more faces can be drawn than there are ids" {
  var canvas = Canvas(6, 0, 2)
  for i in 1..=70_000 {
    canvas.draw(0, all_lanes, level_face(F32(i), i))
    if i == 500 { canvas.draw(1, 0b1_0010, level_face(1, 7)) }
  }

  expect canvas.triangles().chunks(6).list()
    == [[70_000, 70_000, 70_000, 70_000, 0, 7], [70_000, 70_000, 70_000, 70_000, 7, 0]]
}

// A band of one row is still kept in tiles of four, and a small triangle is drawn in all of them.
test "faces that show only below the band don't use up its ids" {
  var canvas = Canvas(16_384, 0, 1)
  for tile in 0..canvas.tiles_across {
    for k in 0..lanes {
      canvas.draw(tile, Mask(1) << k, level_face(1, tile * lanes + k))
    }
  }

  expect canvas.triangles() == List.filled_by(16_384, x => u32(x / 4 * lanes + x % 4))
}

test "a face with no nearness doesn't cover the background" {
  var canvas = Canvas(1, 0, 1)
  canvas.draw(0, all_lanes, level_face(0, 7))
  expect canvas.faces.size == 1
}

test "an outline is hidden only if every pixel in it is nearer" (x: u8, y: u8) {
  var canvas = Canvas(12, 20, 8)
  (hole_x, hole_y) = (Int(x % 12), Int(y % 8))
  for tile in 0..6 {
    is_holed = tile == hole_y / 4 * 3 + hole_x / 4
    hole = if is_holed { Mask(1) << (hole_y % 4 * 4 + hole_x % 4) } else { 0 }
    canvas.draw(tile, ~hole, level_face(2, tile))
  }

  (left, top) = (i32(hole_x), i32(hole_y + 20))
  expect not canvas.hides(Outline { left, right: left + 1, top, bottom: top + 1, most: 1 })
  expect not canvas.hides(Outline { left: 0, right: 12, top: 0, bottom: 99, most: 1 })

  beside = (left / 4 + 1) % 3 * 4
  expect canvas.hides(Outline { left: beside, right: beside + 4, top: 0, bottom: 99, most: 1 })
  expect not canvas.hides(Outline { left: beside, right: beside + 4, top: 0, bottom: 99, most: 2 })
}
