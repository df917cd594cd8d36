// The depth buffer for one band of rows. It stays in one core's cache until the band is done.

import ./camera { Coordinate, Side }
import ./face { Face, PackedFace, backdrop }
import ./lanes { Floats, Mask, floats, has, higher, lanes, lanes_where, lower }
import ./outline { Outline }

// Pixels are kept in square tiles, of one vector each, since a small triangle touches fewer of
// those than it does rows.
pub const tile_side = 4

// Each lane's place within its tile.
pub const lane_x: Floats = [0, 1, 2, 3, 0, 1, 2, 3, 0, 1, 2, 3, 0, 1, 2, 3]
pub const lane_y: Floats = [0, 0, 0, 0, 1, 1, 1, 1, 2, 2, 2, 2, 3, 3, 3, 3]

// An index into a band's faces.
pub type FaceId = u16

const id_count = 1 << 16

// A band has fewer pixels than there are ids, so dropping its hidden faces always frees some.
const most_pixels = id_count - 4096

pub type BandRows = Int where 1 <= it <= 32

pub fn band_rows(width: Side) -> BandRows {
  claim width * result <= most_pixels

  (most_pixels / width).clamp(1, 32)
}

pub type Canvas {
  pub readonly width: Side,
  pub readonly top: Coordinate,
  pub readonly rows: BandRows,
  pub readonly tiles_across: Side,
  nearness: List<Floats>,
  ids: List<[FaceId; lanes]>,
  // Every face that was the nearest at some pixel when it was drawn.
  pub faces: List<PackedFace>,
}
  claim @width * @rows <= most_pixels

pub fn Canvas.new(width: Side, top: Coordinate, rows: BandRows) -> Canvas {
  require rows <= band_rows(width)

  tiles_across = width.ceil_div(tile_side)
  tiles = tiles_across * rows.ceil_div(tile_side)
  Canvas {
    width,
    top,
    rows,
    tiles_across,
    nearness: List.filled(tiles, [F32(0); lanes]),
    ids: List.filled(tiles, [FaceId(0); lanes]),
    faces: [backdrop.packed()],
  }
}

pub inline fn Canvas.bottom(self) -> Int { @top + @rows }

pub inline fn Canvas.next_id(self) -> FaceId { FaceId(@faces.size) }

// The nearness to paint in a lane that a face doesn't cover.
pub const uncovered: F32 = -1

// Draws a face's nearness into a tile, and returns the lanes where it's now the nearest. If there
// are any, the face has to be added to `faces`, under this id. That can wait while later triangles
// of the same mesh are drawn.
pub inline fn Canvas.paint(edit self, tile: Size, here: Floats, face: Face, id: FaceId) -> Mask {
  edit nearness = @nearness[tile]
  edit ids = @ids[tile]
  was = floats(k => nearness[k])
  for k in 0..lanes { nearness[k] = higher(here[k], was[k]) }
  for k in 0..lanes {
    ids[k] = if here[k] > was[k] { id } else { ids[k] }
  }

  won = lanes_where(k => here[k] > was[k])
  tied = lanes_where(k => here[k] == was[k])
  if tied == 0 { return won }

  won | @break_ties(tile, tied, face, id)
}

// Returns the tied lanes that go to the new face.
inline fn Canvas.break_ties(edit self, tile: Size, tied: Mask, face: Face, id: FaceId) -> Mask {
  edit ids = @ids[tile]
  var pending = tied, won: Mask = 0
  while pending != 0 {
    rival = ids[pending.trailing_zeros()]
    theirs = pending & lanes_where(k => ids[k] == rival)
    if rival < @faces.size and face.comes_before(Face.of(@faces[rival])) { won |= theirs }
    pending &= ~theirs
  }

  for k in 0..lanes {
    ids[k] = if has(won, k) { id } else { ids[k] }
  }

  won
}

// Whether all that's within the outline is behind what has been drawn.
pub inline fn Canvas.hides(self, outline: Outline) -> Bool {
  (left, right) = (Int(outline.left) / tile_side, Int(outline.right).ceil_div(tile_side))
  first_row = max(Int(outline.top) - @top, 0) / tile_side
  for row in first_row..min(Int(outline.bottom) - @top, @rows).ceil_div(tile_side) {
    var farthest = [F32.infinity(); lanes]
    for tile in @nearness[row * @tiles_across + left..row * @tiles_across + right] {
      farthest = floats(k => lower(farthest[k], tile[k]))
    }

    if lanes_where(k => farthest[k] <= outline.most) != 0 { return false }
  }

  true
}

// Makes sure that there are ids for a cluster's faces.
pub inline fn Canvas.make_room(edit self) {
  claim @faces.size + lanes <= id_count

  if @faces.size > id_count - lanes { @drop_hidden_faces() }
}

// Only the band's own pixels keep a face. Its tiles reach further, and may have more lanes than
// there are ids.
fn Canvas.drop_hidden_faces(edit self) {
  claim @faces.size <= most_pixels + 1

  var pixels = List.filled(@width * @rows, FaceId(0))
  @copy_ids(edit pixels)

  var is_shown = List.filled(@faces.size, false), new_ids = List<FaceId>(), kept = 0
  is_shown[0] = true
  for i, id in pixels {
    invariant is_shown.count_of(true) <= i + 1

    is_shown[id] = true
  }

  for id, shown in is_shown {
    invariant kept == is_shown[..id].count_of(true)

    new_ids.push(if shown { FaceId(kept) } else { 0 })
    @faces[kept] = @faces[id]
    kept += Int(shown)
  }

  @faces.truncate(kept)
  for edit tile in @ids {
    for edit id in tile { id = new_ids[id] }
  }
}

// Writes each pixel's id, row by row, and returns the faces.
pub fn Canvas.finish(take self, edit ids: [FaceId]) -> List<PackedFace> {
  @copy_ids(edit ids)
  take @faces
}

pub simd fn Canvas.copy_ids(self, edit out: [FaceId]) {
  require out.size == @width * @rows

  whole = @width - @width % lanes
  for tile_row in 0..@rows.ceil_div(tile_side) {
    tiles = @ids.chunk(tile_row, @tiles_across)
    first = tile_row * tile_side
    for x in 0..whole by lanes {
      four = tiles[x / tile_side..x / tile_side + 4]
      var strip = [FaceId(0); 4 * lanes]
      for tile in 0..4 {
        for k in 0..lanes { strip[tile * lanes + k] = four[tile][k] }
      }

      for down in 0..tile_side {
        if first + down >= @rows { break }

        start = (first + down) * @width + x
        edit row = out[start..start + lanes]
        for k in 0..lanes {
          row[k] = strip[k / tile_side * lanes + down * tile_side + k % tile_side]
        }
      }
    }

    for y in first..min(first + tile_side, @rows) {
      for x in whole..@width {
        out[y * @width + x] = tiles[x / tile_side][y % tile_side * tile_side + x % tile_side]
      }
    }
  }
}
