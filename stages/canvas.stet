// The depth buffer for one band of rows. It stays in one core's cache until the band is done.

part proofs/canvas

import ./camera { Coordinate, Side }
import ./face { Face, PackedFace, backdrop }
import ./lanes { Floats, Mask, floats, has, higher, lanes, lanes_where, lower }
import ./outline { Outline }

// Pixels are kept in square tiles, of one vector each, since a small triangle touches fewer of
// those than it does rows.
pub const tile_side = 4

// Each lane's place within its tile.
pub const lane_x: Floats = [0, 1, 2, 3, 0, 1, 2, 3, 0, 1, 2, 3, 0, 1, 2, 3]
pub const lane_y: Floats = [0, 0, 0, 0, 1, 1, 1, 1, 2, 2, 2, 2, 3, 3, 3, 3]

// An index into a band's faces.
pub type FaceId = u16

pub const id_count = 1 << 16

// A band has fewer pixels than there are ids, so dropping its hidden faces always frees some.
const most_pixels = id_count - 4096

pub type BandRows = Int where 1 <= it <= 32

pub fn band_rows(width: Side) -> BandRows {
  claim width * result <= most_pixels

  (most_pixels / width).clamp(1, 32)
}

pub type Canvas {
  pub readonly width: Side,
  pub readonly top: Coordinate,
  pub readonly rows: BandRows,
  pub readonly tiles_across: Side,
  nearness: List<Floats>,
  ids: List<[FaceId; lanes]>,
  // Every face that was the nearest at some pixel when it was drawn.
  pub readonly faces: List<PackedFace>,
}
  claim @width * @rows <= most_pixels
  claim @tiles_across == @width.ceil_div(tile_side)
  claim @ids.size == @tiles_across * @rows.ceil_div(tile_side) and @nearness.size == @ids.size
  claim 1 <= @faces.size <= id_count and @faces[0] == backdrop.packed()

pub spec fn Canvas.has_ids_below(self, limit: Int) -> Bool { are_below(@ids, limit) }

spec fn are_below(tiles: [[FaceId; lanes]], limit: Int) -> Bool {
  every tile in tiles {
    every k in 0..lanes { tile[k] < limit }
  }
}

// Whether every id leads to a face, and there are ids left for this many more.
pub spec fn Canvas.has_room_for(self, count: Int) -> Bool {
  @has_ids_below(@faces.size) and @faces.size + count <= id_count
}

// `y` counts from the band's top.
pub spec fn Canvas.id_at(self, x: Int, y: Int) -> FaceId {
  opaque
  tile = @ids.get(y / tile_side * @tiles_across + x / tile_side) else return 0
  tile.get(y % tile_side * tile_side + x % tile_side) else 0
}

pub spec fn Canvas.face_at(self, x: Int, y: Int) -> Face {
  Face.of(@faces.get(@id_at(x, y)) else [0; 8])
}

pub spec fn Canvas.is_id(self, at: Int, id: FaceId) -> Bool {
  opaque
  id == @id_at(at % @width, at / @width)
}

pub fn Canvas.new(width: Side, top: Coordinate, rows: BandRows) -> Canvas {
  require rows <= band_rows(width)
  claim result.width == width and result.top == top and result.rows == rows
  claim result.has_room_for(0)

  tiles_across = width.ceil_div(tile_side)
  tiles = tiles_across * rows.ceil_div(tile_side)
  Canvas {
    width,
    top,
    rows,
    tiles_across,
    nearness: List.filled(tiles, [F32(0); lanes]),
    ids: List.filled(tiles, [FaceId(0); lanes]),
    faces: [backdrop.packed()],
  }
}

pub inline fn Canvas.bottom(self) -> Int { @top + @rows }

// The id of the next face, if `waiting` faces have been painted and are yet to be added.
internal inline fn Canvas.next_id(self, waiting: Size = 0) -> FaceId {
  // A band never runs out of ids.
  proved require @faces.size + waiting < id_count

  FaceId(@faces.size + waiting)
}

internal inline fn Canvas.add_face(edit self, face: PackedFace) {
  proved require @faces.size < id_count

  @faces.push(face)
}

// The nearness to paint in a lane that a face doesn't cover.
pub const uncovered: F32 = -1

// Draws a face's nearness into a tile, and returns the lanes where it's now the nearest. If there
// are any, the face has to be added to `faces`, under this id. That can wait while later triangles
// of the same mesh are drawn.
pub inline fn Canvas.paint(edit self, tile: Size, here: Floats, face: Face, id: FaceId) -> Mask {
  claim if (old self).has_ids_below(id + 1) { @has_ids_below(id + 1) }
  claim if (old self).has_ids_below(id) and result == 0 { @has_ids_below(id) }

  edit nearness = @nearness[tile]
  edit ids = @ids[tile]
  was = floats(k => nearness[k])
  for k in 0..lanes { nearness[k] = higher(here[k], was[k]) }
  spec before = ids
  for k in 0..lanes {
    invariant every j in 0..lanes {
      ids[j] == if j < k and here[j] > was[j] { id } else { before[j] }
    }

    ids[k] = if here[k] > was[k] { id } else { ids[k] }
  }

  won = lanes_where(k => here[k] > was[k])
  prove every k in 0..lanes { won != 0 or not has(won, k) }
  tied = lanes_where(k => here[k] == was[k])
  if tied == 0 { return won }

  won | @break_ties(tile, tied, face, id)
}

// Returns the tied lanes that go to the new face.
inline fn Canvas.break_ties(edit self, tile: Size, tied: Mask, face: Face, id: FaceId) -> Mask {
  claim if (old self).has_ids_below(id + 1) { @has_ids_below(id + 1) }
  claim if (old self).has_ids_below(id) and result == 0 { @has_ids_below(id) }

  edit ids = @ids[tile]
  var pending = tied, won: Mask = 0
  while pending != 0 {
    decreases pending

    rival = ids[pending.trailing_zeros()]
    theirs = pending & lanes_where(k => ids[k] == rival)
    if rival < @faces.size and face.comes_before(Face.of(@faces[rival])) { won |= theirs }
    pending &= ~theirs
  }

  for k in 0..lanes {
    ids[k] = if has(won, k) { id } else { ids[k] }
  }

  won
}

// Whether all that's within the outline is behind what has been drawn.
pub inline fn Canvas.hides(self, outline: Outline) -> Bool {
  (left, right) = (Int(outline.left) / tile_side, Int(outline.right).ceil_div(tile_side))
  first_row = max(Int(outline.top) - @top, 0) / tile_side
  for row in first_row..min(Int(outline.bottom) - @top, @rows).ceil_div(tile_side) {
    var farthest = [F32.infinity(); lanes]
    for tile in @nearness[row * @tiles_across + left..row * @tiles_across + right] {
      farthest = floats(k => lower(farthest[k], tile[k]))
    }

    if lanes_where(k => farthest[k] <= outline.most) != 0 { return false }
  }

  true
}

// Makes sure that there are ids for a cluster's faces.
internal inline fn Canvas.make_room(edit self) {
  proved require @has_room_for(0)
  claim never panics
  claim @has_room_for(lanes)

  if @faces.size > id_count - lanes { @drop_hidden_faces() }
}

// Only the band's own pixels keep a face. Its tiles reach further, and may have more lanes than
// there are ids.
fn Canvas.drop_hidden_faces(edit self) {
  proved require @has_room_for(0)
  claim never panics
  claim @has_room_for(id_count - most_pixels - 1)

  var pixels = List.filled(@width * @rows, FaceId(0))
  @copy_ids(edit pixels)

  var is_shown = List.filled(@faces.size, false), new_ids = List<FaceId>(), kept = 0
  is_shown[0] = true
  for i, id in pixels {
    invariant is_shown[0] and is_shown.count_of(true) <= i + 1

    is_shown[id] = true
  }

  for id, shown in is_shown {
    invariant kept == is_shown[..id].count_of(true) and kept <= id and (id == 0 or kept > 0)
    invariant every new in new_ids { new < kept }

    new_ids.push(if shown { FaceId(kept) } else { 0 })
    @faces[kept] = @faces[id]
    kept += Int(shown)
  }

  @faces.truncate(kept)
  for i, edit tile in @ids {
    invariant are_below(@ids[..i], kept)

    for k in 0..lanes {
      invariant every done in 0..k { tile[done] < kept }

      tile[k] = new_ids[tile[k]]
    }
  }
}

// Writes each pixel's id, row by row, and returns the faces.
internal fn Canvas.finish(take self, edit ids: [FaceId]) -> List<PackedFace> {
  require ids.size == @width * @rows
  proved require @has_room_for(0)
  claim never panics
  claim identical(result, @faces)
  claim every at in 0..ids.size { @is_id(at, ids[at]) and ids[at] < result.size }

  @copy_ids(edit ids)
  take @faces
}

pub simd fn Canvas.copy_ids(self, edit out: [FaceId]) {
  require out.size == @width * @rows
  claim never panics
  claim every at in 0..out.size { @is_id(at, out[at]) }

  whole = @width - @width % lanes
  for tile_row in 0..@rows.ceil_div(tile_side) {
    tiles = @ids.chunk(tile_row, @tiles_across)
    first = tile_row * tile_side
    end = min(first + tile_side, @rows)
    for group in 0..@width / lanes {
      invariant @has_copied(out, 0, first, @width) and @has_copied(out, first, end, group * lanes)

      x = group * lanes
      four = tiles[x / tile_side..x / tile_side + 4]
      var strip = [FaceId(0); 4 * lanes]
      for tile in 0..4 {
        for k in 0..lanes {
          invariant every j in 0..tile * lanes + k { strip[j] == four[j / lanes][j % lanes] }

          strip[tile * lanes + k] = four[tile][k]
        }
      }

      for down in 0..tile_side {
        invariant @has_copied(out, 0, first, @width) and @has_copied(out, first, end, x)
        invariant @has_copied(out, first, min(first + down, end), x + lanes)

        if first + down >= @rows { break }

        start = (first + down) * @width + x
        spec was = out
        edit row = out[start..start + lanes]
        for k in 0..lanes {
          invariant every done in 0..k { row[done] == @id_at(x + done, first + down) }

          row[k] = strip[k / tile_side * lanes + down * tile_side + k % tile_side]
          prove row[k] == four[k / tile_side][down * tile_side + k % tile_side]
        }

        proof copies_more(self, was, out, first + down, x, x + lanes)
      }
    }

    for y in first..end {
      invariant @has_copied(out, 0, y, @width) and @has_copied(out, first, end, whole)

      spec was = out
      edit row = out[y * @width + whole..y * @width + @width]
      for x in whole..@width {
        invariant every done in whole..x { row[done - whole] == @id_at(done, y) }

        row[x - whole] = tiles[x / tile_side][y % tile_side * tile_side + x % tile_side]
        proof is_in_tile(self, tile_row, y - first, x)
      }

      proof copies_more(self, was, out, y, whole, @width)
    }
  }
}

pub proof fn is_in_row(at: Int, width: Int, y: Int) {
  require width >= 1, y >= 0, y * width <= at < y * width + width
  claim at / width == y and at % width == at - y * width
}
