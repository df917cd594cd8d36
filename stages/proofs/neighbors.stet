// The color check's rule for one row, and why that's the rule for the frame.

part of neighbors

spec fn Rows.has_width(self, width: Int) -> Bool {
  @above.size == width and @here.size == width and @below.size == width
}

spec fn Rows.is_of(self, frame: Frame, y: Int) -> Bool {
  @has_width(frame.width()) and every x in 0..frame.width() {
    @above[x] == frame.color_at(x, max(y - 1, 0))
      and @here[x] == frame.color_at(x, y)
      and @below[x] == frame.color_at(x, min(y + 1, frame.height() - 1))
  }
}

// The sides are left, right, above and below.
spec fn Rows.beside(self, x: Int, side: Int) -> u32 {
  match side {
    0 => @here.get(max(x - 1, 0)) else 0
    1 => @here.get(min(x + 1, @here.size - 1)) else 0
    2 => @above.get(x) else 0
    else => @below.get(x) else 0
  }
}

spec fn Row.is_sound(self) -> Bool {
  1 <= @sources.size <= 32_768
    and @ids.size == @sources.size
    and @now.has_width(@sources.size)
    and @before.has_width(@sources.size)
    and (not @is_still or every warp in @warps { warp == still_warp })
}

spec fn Row.has_moved(self, x: Int) -> Bool {
  has_moved(@warps.get(@ids.get(x) else 0) else still_warp, x, @y)
}

spec fn Row.differs(self, x: Int, side: Int) -> Bool {
  colors_differ(@now.here.get(x) else 0, @now.beside(x, side), @tolerance)
}

spec fn Row.is_suspect(self, x: Int) -> Bool {
  @sources.get(x) == :reused
    and (@differs(x, 0) or @differs(x, 1) or @differs(x, 2) or @differs(x, 3))
}

// Whether a neighbor that differs has changed, on one of the sides before `end`.
spec fn Row.has_changed(self, x: Int, end: Int) -> Bool {
  any side in 0..end {
    @differs(x, side) and @now.beside(x, side) != @before.beside(x, side)
  }
}

spec fn Row.gives_away(self, x: Int, side: Int) -> Bool {
  @differs(x, side) and (@has_moved(x) or @now.beside(x, side) != @before.beside(x, side))
}

spec fn Row.rejects(self, x: Int) -> Bool {
  opaque
  @sources.get(x) == :reused
    and (@gives_away(x, 0) or @gives_away(x, 1) or @gives_away(x, 2) or @gives_away(x, 3))
}

// Whether the list has gained just the rejected pixels before column `end`.
spec fn Row.adds(self, was: [u16], found: [u16], first: Turn, start: Int, end: Int) -> Bool {
  every at in 0..1 << 16 {
    x = at - start
    has_stray(found, at)
      == (has_stray(was, at) or (0 <= x < end and x % 2 == first and @rejects(x)))
  }
}

// Whether the mask has the pixel that's this far along a stretch.
spec fn has_column(mask: Mask, offset: Int) -> Bool {
  0 <= offset < stretch and offset % 2 == 0 and has(mask, offset / 2)
}

proof fn is_at_rest(warp: Warp, x: Coordinate, y: Coordinate) {
  require warp == still_warp
  claim not has_moved(warp, x, y)

  (across, down) = (F32(x), F32(y))
  prove 0 <= across <= 32_768 and 0 <= down <= 32_768
  prove warp.w.at(across, down) == 1
  prove warp.x.per_x * across == across and warp.x.per_y * down + warp.x.at_origin == 0
  prove warp.y.per_x * across == 0 and warp.y.per_y * down + warp.y.at_origin == down
  prove warp.x.at(across, down) == across
  prove warp.y.at(across, down) == down
  scale = 1 / warp.w.at(across, down)
  prove scale == 1
  prove warp.x.at(across, down) * scale == across and warp.y.at(across, down) * scale == down
  prove warp.x.at(across, down) * scale - across == 0
    and warp.y.at(across, down) * scale - down == 0
  prove warp.motion(across, down) == motion.no_motion
  unfold has_moved(warp, x, y)
}

proof fn row_is_the_frames(check: ColorCheck, row: Row, x: Size) {
  require is_checkable(check.frame, check.last, check.turn),
    row.y < check.frame.height(),
    x < check.frame.width()
  require row.now.is_of(check.frame, row.y), row.before.is_of(check.last, row.y)
  require row.tolerance == check.tolerance
  require row.sources.get(x) == check.frame.source_at(x, row.y)
  require identical(
    row.warps.get(row.ids.get(x) else 0) else still_warp,
    check.frame.warp_at(x, row.y),
  )
  claim (x % 2 == (row.y + check.turn + 1) % 2 and row.rejects(x))
    == is_rejected(check.frame, check.last, check.tolerance, x, row.y)

  color = check.frame.color_at(x, row.y)
  prove not colors_differ(color, color, check.tolerance)
}

proof fn lists_one_more_row(
  check: ColorCheck,
  row: Row,
  was: [u16],
  found: [u16],
  top: Size,
  i: Size,
) {
  spec width = check.frame.width()
  spec first = (top + i + check.turn + 1) % 2

  require check.lists(was, top, i), i * width + width <= 1 << 16
  require row.adds(was, found, first, i * width, width)
  require every x in 0..width {
    (x % 2 == first and row.rejects(x))
      == is_rejected(check.frame, check.last, check.tolerance, x, top + i)
  }

  claim check.lists(found, top, i + 1)

  prove every at in found { has_stray(found, at) }
}
