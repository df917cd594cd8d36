// What each pass of the search has done to a stretch, and why that adds up to the rule.

part of resolve

proof fn decided_pixel_keeps_rules(
  row: Row,
  history: History,
  turn: Turn,
  x: Coordinate,
  source: Source,
  color: u32,
) {
  require history.decides(turn, row.track(x), x, row.y, source, color)
  claim source != :reused or (row.is_fresh(history, x, color) and row.was_seen(history, x))
  claim row.stays_put(history, x, source, color)

  (expects, spot) = (row.track(x).expects, Spot.of(row.track(x).warp, x, row.y))
  unfold Spot.of(row.track(x).warp, x, row.y)
  if source == :reused {
    corners_are_near(history, spot)
    (column, line) = (spot.column(history.giver(spot)), spot.row(history.giver(spot)))
    prove history.has_object(expects, column, line)
    prove row.is_fresh(history, x, color)
  }

  if row.is_still(x) {
    prove history.offer(spot)
      == history.fresh_color(spot.column(history.giver(spot)), spot.row(history.giver(spot)))
  }
}

spec fn Findings.is_nested(self) -> Bool {
  every k in 0..lanes {
    if has(@same_depth, k) {
      has(@same_object, k) and has(@on_screen, k) and has(@had_history, k)
    }
  }
}

spec fn Part.turn(self) -> Int { (@x + @y + 1) % 2 }

proof fn lane_is_pixel(
  part: Part,
  history: History,
  found: Findings,
  at: Size,
  source: Source,
  color: u32,
) {
  require part.is_decided(history, at / stretch, found)
  require part.is_offered(history, at / stretch, at % stretch / 2, color)
  require source == found.source_at(part.x % 2, at % stretch)
  claim if at % 2 != part.x % 2 or has(part.asked, at % stretch / 2) {
    history.decides(part.turn(), part.track_at(at), part.x - part.x % 2 + at, part.y, source, color)
  } else {
    source != :reused
  }

  (i, k) = (at / stretch, at % stretch / 2)
  if at % 2 == part.x % 2 {
    prove part.pixel(i, k) == at
    prove source == part.source(history, i, k)
    prove part.spot(i, k) == Spot.of(part.track_at(at).warp, part.x - part.x % 2 + at, part.y)
  }
}

spec fn Part.is_sound(self) -> Bool {
  @ids.size % stretch == 0
    and @x - @x % 2 + @ids.size <= 32_768
    and every id in @ids { id < @tracks.size }
}

spec fn Part.track_at(self, at: Int) -> Track {
  Track.of(@tracks.get(@ids.get(at) else 0) else [0; 16])
}

// Where lane k of stretch i is in the part.
spec fn Part.pixel(self, i: Int, k: Int) -> Int { i * stretch + 2 * k + @x % 2 }

spec fn Part.expects(self, i: Int, k: Int) -> Expectation {
  opaque
  @track_at(@pixel(i, k)).expects
}

spec fn Part.spot(self, i: Int, k: Int) -> Spot {
  opaque
  Spot.of(@track_at(@pixel(i, k)).warp, @x + i * stretch + 2 * k, @y)
}

spec fn Part.is_coarse(self, i: Int, k: Int) -> Bool {
  opaque
  is_too_coarse(@track_at(@pixel(i, k)).warp, @x + i * stretch + 2 * k, @y)
}

// What's known of stretch i once its motion has been followed. The later passes leave this alone.
spec fn Part.is_followed(
  self,
  history: History,
  i: Int,
  found: Findings,
  landing: Landing,
) -> Bool {
  every k in 0..lanes {
    landing.spot(k) == @spot(i, k)
      and has(found.had_history, k) == (has(@asked, k) and @expects(i, k).was_there)
      and has(found.on_screen, k) == (has(found.had_history, k) and history.contains(@spot(i, k)))
      and has(found.coarse, k) == @is_coarse(i, k)
      and (not found.is_one_face or identical(@expects(i, k), @track_at(i * stretch).expects))
  }
}

spec fn Part.is_expected(self, i: Int, expected: Expectations) -> Bool {
  opaque
  every k in 0..lanes {
    identical(Expectation.unpack(j => expected[j][k]), @expects(i, k))
  }
}

spec fn Part.is_ready_to_fetch(
  self,
  history: History,
  i: Int,
  found: Findings,
  landing: Landing,
) -> Bool {
  opaque
  @is_followed(history, i, found, landing)
    and found.same_object == found.on_screen
    and found.same_depth == found.on_screen
    and found.fresh == 0
    and found.doubtful == 0
}

// Lane k is fresh if it has a color to take. It's known to agree, or else has its corners' faces.
spec fn Part.is_fetched(
  self,
  history: History,
  i: Int,
  k: Lane,
  found: Findings,
  corners: CornerFaces,
) -> Bool {
  has(found.fresh, k) == (history.offer(@spot(i, k)) is not none)
    and if has(found.doubtful, k) {
      history.has_faces(corners, k, @spot(i, k))
    } else {
      history.agrees_around(@expects(i, k), @spot(i, k))
    }
}

// A lane that's no longer pending has been fetched, and has taken its color.
spec fn Part.is_fetching(
  self,
  history: History,
  i: Int,
  k: Lane,
  pending: Mask,
  found: Findings,
  corners: CornerFaces,
  taken: Words,
) -> Bool {
  if has(pending, k) {
    has(found.on_screen, k) and not has(found.fresh, k) and not has(found.doubtful, k)
  } else if has(found.on_screen, k) {
    @is_fetched(history, i, k, found, corners)
      and (not has(found.fresh, k) or history.offer(@spot(i, k)) == taken[k])
  } else {
    true
  }
}

spec fn Part.is_ready_to_compare(
  self,
  history: History,
  i: Int,
  found: Findings,
  landing: Landing,
  corners: CornerFaces,
) -> Bool {
  opaque
  @is_followed(history, i, found, landing)
    and found.same_object == found.on_screen
    and found.same_depth == found.on_screen
    and every k in 0..lanes {
      if has(found.on_screen, k) { @is_fetched(history, i, k, found, corners) }
    }
}

spec fn Part.source(self, history: History, i: Int, k: Lane) -> Source {
  if has(@asked, k) {
    history.source_for(@expects(i, k), @spot(i, k), @is_coarse(i, k))
  } else {
    :no_history
  }
}

spec fn Part.is_decided(self, history: History, i: Int, found: Findings) -> Bool {
  opaque
  found.is_nested() and every k in 0..lanes { found.source(k) == @source(history, i, k) }
}

// Lane k's color is the one that history offers, if the lane could be reused.
spec fn Part.is_offered(self, history: History, i: Int, k: Lane, color: u32) -> Bool {
  opaque
  if @source(history, i, k) == :reused { history.offer(@spot(i, k)) == color }
}

spec fn Part.agrees_before(self, history: History, i: Int, k: Int, end: Int) -> Bool {
  every corner in 0..end {
    history.agrees(@expects(i, k), @spot(i, k).column(corner), @spot(i, k).row(corner))
  }
}

proof fn on_center(across: i32, down: i32) {
  claim if past(across | down) == 0 { Spot { across, down }.is_on_center() }
}

proof fn is_decided_by_masks(
  part: Part,
  history: History,
  i: Int,
  landing: Landing,
  found: Findings,
) {
  require part.is_followed(history, i, found, landing)
  require every k in 0..lanes {
    has(found.same_object, k)
      == (has(found.on_screen, k)
        and history.has_object_around(part.expects(i, k), part.spot(i, k)))
  }

  require every k in 0..lanes {
    has(found.same_depth, k)
      == (has(found.on_screen, k) and history.agrees_around(part.expects(i, k), part.spot(i, k)))
  }

  require every k in 0..lanes {
    if has(found.on_screen, k) {
      has(found.fresh, k) == (history.offer(part.spot(i, k)) is not none)
    }
  }

  claim part.is_decided(history, i, found)
}

spec fn Findings.source_at(self, first: Turn, j: Int) -> Source {
  opaque
  if 0 <= j < stretch and j % 2 == first { @source(j / 2) } else { :scheduled }
}

proof fn counts_lanes(sources: [Source], first: Turn, mask: Mask, end: Int) {
  require sources.size == stretch, 0 <= end <= lanes
  require every j in 0..stretch {
    (sources[j] == :reused) == (j % 2 == first and has(mask, j / 2))
  }

  decreases end
  claim sources[..2 * end].count_of(:reused) == (u32(mask) & ((u32(1) << end) - 1)).count_ones()

  if end > 0 {
    counts_lanes(sources, first, mask, end - 1)
    one_more_lane(mask, end - 1)
    prove sources[..2 * end]
      == sources[..2 * end - 2] + [sources[2 * end - 2]] + [sources[2 * end - 1]]
  }
}

proof fn one_more_lane(mask: Mask, k: Lane) {
  claim (u32(mask) & ((u32(1) << (k + 1)) - 1)).count_ones()
    == (u32(mask) & ((u32(1) << k) - 1)).count_ones() + Int(has(mask, k)) by bits
}

proof fn begins_to_fetch(
  part: Part,
  history: History,
  i: Int,
  found: Findings,
  landing: Landing,
  corners: CornerFaces,
  taken: Words,
) {
  require part.is_ready_to_fetch(history, i, found, landing)
  claim part.is_followed(history, i, found, landing)
  claim every k in 0..lanes {
    part.is_fetching(history, i, k, found.on_screen, found, corners, taken)
  }
}

proof fn served_lanes_agree(
  part: Part,
  history: History,
  i: Int,
  found: Findings,
  landing: Landing,
  window: Window,
) {
  require part.is_followed(history, i, found, landing),
    found.is_one_face,
    history.is_window(landing, window)
  require every y in window.top..window.bottom + 1 {
    every x in window.left..window.left + stretch {
      history.agrees(part.track_at(i * stretch).expects, x, y)
    }
  }

  claim every k in 0..lanes {
    if has(window.serves, k) { history.agrees_around(part.expects(i, k), part.spot(i, k)) }
  }
}

proof fn has_fetched(
  part: Part,
  history: History,
  i: Int,
  was: Findings,
  found: Findings,
  landing: Landing,
  corners: CornerFaces,
  taken: Words,
) {
  require part.is_ready_to_fetch(history, i, was, landing)
  require found == Findings { ..was, fresh: found.fresh, doubtful: found.doubtful }
  require every k in 0..lanes { part.is_fetching(history, i, k, 0, found, corners, taken) }
  claim part.is_ready_to_compare(history, i, found, landing, corners)
  claim every k in 0..lanes { part.is_offered(history, i, k, taken[k]) } by {
    unfold part.is_offered(history, i, k, taken[k])
  }
}
