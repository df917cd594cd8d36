// Terms and lemmas for the proof that tiles are turned into rows rightly.

part of canvas

// Whether the rows from `top` to `bottom` are done, up to column `right`.
spec fn Canvas.has_copied(self, out: [FaceId], top: Int, bottom: Int, right: Int) -> Bool {
  every at in 0..out.size {
    if top <= @row_of(at) < bottom and @column_of(at) < right { @is_id(at, out[at]) }
  }
}

spec fn Canvas.row_of(self, at: Size) -> Int {
  opaque

  claim 0 <= result and (at >= @width * @rows or result < @rows)

  at / @width
}

spec fn Canvas.column_of(self, at: Size) -> Int {
  opaque

  claim 0 <= result < @width

  at % @width
}

proof fn is_in_tile(canvas: Canvas, tile_row: Size, down: Size, x: Size) {
  require down < tile_side, tile_row * tile_side + down < canvas.rows, x < canvas.width

  spec tile = tile_row * canvas.tiles_across + x / tile_side
  claim tile < canvas.ids.size
    and canvas.id_at(x, tile_row * tile_side + down)
      == canvas.ids[tile][down * tile_side + x % tile_side]
}

proof fn copies_more(
  canvas: Canvas,
  was: [FaceId],
  out: [FaceId],
  y: Size,
  left: Size,
  right: Size,
) {
  require was.size == out.size, left <= right <= canvas.width, out.size <= 1 << 48

  spec start = y * canvas.width

  require every at in 0..out.size {
    out[at]
      == if start + left <= at < start + right { canvas.id_at(at - start, y) } else { was[at] }
  }

  claim every at in 0..out.size {
    if canvas.row_of(at) == y and left <= canvas.column_of(at) < right {
      canvas.is_id(at, out[at])
    } else {
      out[at] == was[at]
    }
  }
}
