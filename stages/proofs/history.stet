// Lemmas about reading the frame before.

part of history

proof fn chooses_offer(
  history: History,
  window: Window,
  across: i32,
  down: i32,
  upper_fresh: u32,
  lower_fresh: u32,
) {
  spec spot = Spot { across, down }

  require history.holds_window(window), window.has_corners(spot)
  require every j in 0..stretch {
    has_bit32(upper_fresh, j) == (history.sources.get(window.upper + j) != :reused)
  }

  require every j in 0..stretch {
    has_bit32(lower_fresh, j) == (history.sources.get(window.lower + j) != :reused)
  }

  spec chosen = window.choose(across, down, upper_fresh, lower_fresh)
  spec start = if chosen & lower_corners != 0 { window.lower } else { window.upper }
  spec column = before(across) + (if chosen & right_corners != 0 { 1 } else { 0 })
  claim window.left <= column < window.left + stretch
  claim window.lower + stretch <= history.colors.size
  claim history.offer(spot)
    == if chosen != 0 { history.colors.get(start + column - window.left) } else { none }

  place = window.place(before(across))
  fresh = ((upper_fresh >> place) & 0b11) | ((lower_fresh >> place) <<% 2)
  prove place == spot.column(0) - window.left
  prove spot.row(0) == window.top
  prove every corner in 0..4 {
    if corner == spot.nearest() or corner == spot.second() {
      history.fresh_color(spot.column(corner), spot.row(corner))
        == if has_bit(fresh, corner) {
          history.colors.get(
            (if corner < 2 { window.upper } else { window.lower }) + place + corner % 2
          )
        } else {
          none
        }
    }
  }

  taken = if has_bit(fresh, spot.nearest()) { spot.nearest() } else { spot.second() }
  corner_in_window(history, window, spot, taken)
  prove chosen == if has_bit(fresh, taken) { 1 << taken } else { 0 }
  prove if chosen != 0 {
    (chosen & lower_corners != 0) == (taken >= 2)
      and (chosen & right_corners != 0) == (taken % 2 == 1)
  }
}

proof fn corner_in_window(history: History, window: Window, spot: Spot, corner: Int) {
  require history.holds_window(window), window.has_corners(spot), 0 <= corner < 4

  spec is_lower = corner >= 2 and spot.down.floor_mod(steps) != 0
  claim window.left <= spot.column(corner) < window.left + stretch
  claim spot.row(corner) == if is_lower { window.bottom } else { window.top }
  claim spot.row(corner) * history.stride + window.left
    == if is_lower { window.lower } else { window.upper }
}

proof fn stays_between(plane: Plane, left: Int, x: Int, right: Int, y: F32, least: F32, most: F32) {
  require 0 <= left <= x <= right < 65_536
  require least <= plane.at(F32(left), y) <= most, least <= plane.at(F32(right), y) <= most
  claim least <= plane.at(F32(x), y) <= most

  line_stays_between(
    plane.per_x,
    plane.per_y * y + plane.at_origin,
    F32(left),
    F32(x),
    F32(right),
    least,
    most,
  )
}

proof fn line_stays_between(
  slope: F32,
  start: F32,
  left: F32,
  x: F32,
  right: F32,
  least: F32,
  most: F32,
) {
  require 0 <= left <= x <= right <= 70_000
  require least <= slope * left + start <= most, least <= slope * right + start <= most
  claim least <= slope * x + start <= most
}

proof fn agrees_in_range(history: History, expects: Expectation, x: Int, y: Int) {
  spec face = history.face(x, y)

  require face.object == expects.object, identical(face.nearness.plane, expects.nearness.plane)
  require not expects.is_still or identical(face.nearness, expects.nearness)
  require max(0, face.nearness.least)
    <= face.nearness.plane.at(F32(x), F32(y))
    <= min(F32.max_value(), face.nearness.most)

  claim history.agrees(expects, x, y)

  agrees_with_itself(face.nearness, F32(x), F32(y), history.tolerance)
}

proof fn agrees_with_itself(nearness: Nearness, x: F32, y: F32, tolerance: Tolerance) {
  require max(0, nearness.least) <= nearness.plane.at(x, y) <= min(F32.max_value(), nearness.most)

  spec found = nearness.at(x, y)
  claim (found - nearness.plane.at(x, y)).abs() <= tolerance * found
  claim (found - found).abs() <= tolerance * found
}

// The corners are just the old pixels that are less than a pixel away.
pub proof fn corners_are_near(history: History, spot: Spot) {
  require history.contains(spot)
  claim every corner in 0..4 {
    0 <= spot.column(corner) < history.width
      and 0 <= spot.row(corner) < history.height
      and spot.is_by(spot.column(corner), spot.row(corner))
  }
}

pub proof fn near_is_a_corner(spot: Spot, x: Int, y: Int) {
  require spot.is_by(x, y)

  spec corner = Int(x != spot.column(0)) + 2 * Int(y != spot.row(0))
  claim spot.column(corner) == x and spot.row(corner) == y
}

pub proof fn near_pixels_agree(history: History, expects: Expectation, spot: Spot, x: Int, y: Int) {
  require spot.is_by(x, y)
  claim if history.has_object_around(expects, spot) { history.has_object(expects, x, y) }
  claim if history.agrees_around(expects, spot) { history.agrees(expects, x, y) }
}

// The corner whose color is taken.
pub spec fn History.giver(self, spot: Spot) -> Int {
  claim 0 <= result < 4
  claim @offer(spot) == @fresh_color(spot.column(result), spot.row(result))

  if @fresh_color(spot.column(spot.nearest()), spot.row(spot.nearest())) is none {
    spot.second()
  } else {
    spot.nearest()
  }
}

pub proof fn color_is_free(
  history: History,
  turn: Int,
  track: Track,
  x: Int,
  y: Int,
  source: Source,
  was: u32,
  color: u32,
) {
  require history.decides(turn, track, x, y, source, was), source != :reused or color == was
  claim history.decides(turn, track, x, y, source, color)

  // The rule only reads the color of a pixel that's reused.
  unfold history.decides(turn, track, x, y, source, was)

  // The same goes for the new color.
  unfold history.decides(turn, track, x, y, source, color)
}

pub proof fn corners_are_faces(history: History, corners: CornerFaces, k: Lane, spot: Spot) {
  require history.has_every_face(), history.contains(spot), history.has_faces(corners, k, spot)
  claim every corner in 0..4 { corners[corner][k] < history.faces.size }
}
