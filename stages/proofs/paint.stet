// Lemmas about a band's strips and their counts.

part of paint

pub proof fn counts_one_more(
  counts: [Size?],
  was: [Source],
  sources: [Source],
  i: Size,
  size: Size,
) {
  require are_counted(counts, was, size), was.size == sources.size, counts.size <= 1 << 48
  require every at in 0..was.size { i * size <= at < i * size + size or sources[at] == was[at] }
  claim every other, count in counts {
    other == i or count is none or count == reused_in_chunk(sources, other, size)
  } by {
    if other != i {
      prove other * size + size <= i * size or i * size + size <= other * size
    }
  }
}

proof fn is_whole_rows(size: Size, width: Side, first: Size, rows: Size) {
  require size % width == 0, first * width <= size
  claim (min(first * width + rows * width, size) - first * width) % width == 0
}

pub proof fn is_rows_later(at: Int, width: Side, rows: Size) {
  require at >= rows * width
  claim (at - rows * width) % width == at % width
    and (at - rows * width) / width == at / width - rows
}

proof fn is_the_same_pixel<E>(
  painter: Painter,
  top: Int,
  rows: Size,
  at: Int,
  id: FaceId,
  source: Source,
  color: u32,
  shade: pure fn(Pixel) -> u32 fails E,
) {
  require at >= rows * painter.width
  require painter.is_painted(top + rows, at - rows * painter.width, id, source, color, shade)
  claim painter.is_painted(top, at, id, source, color, shade)

  // Both numbers lead to the same column and row.
  is_rows_later(at, painter.width, rows)

  // That's all that the rule uses a pixel's number for, in the strip...
  unfold painter.is_painted(top + rows, at - rows * painter.width, id, source, color, shade)

  // ...and in the band.
  unfold painter.is_painted(top, at, id, source, color, shade)
}

// A pixel that has been decided, and is shaded unless it's left for `shade_strays`.
spec fn Painter.is_begun<E>(
  self,
  visible: Visible,
  at: Int,
  source: Source,
  color: u32,
  is_stray: Bool,
  shade: pure fn(Pixel) -> u32 fails E,
) -> Bool {
  @decides(visible.ids.get(at) else 0, at % @width, visible.top + at / @width, source, color)
    and (source == :reused or is_stray or visible.has_color_at(at, color, shade))
}
