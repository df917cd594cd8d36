// Reads the frame before, for sixteen pixels at a time.

part proofs/history

import masks
import ./camera { Coordinate, Side }
import ./canvas { FaceId }
import ./face { Face, Nearness, PackedFace }
import ./landing {
  Landing, Spot, before, choose, is_too_coarse, lower_corners, past, right_corners,
}
import ./lanes {
  Ints, Lane, Mask, Words, blend, floats, gather, has, ints, lanes, lanes_where, stretch,
  stretch_at, words,
}
import ./motion { Expectation, PackedTrack, Track, expectation_size, steps }
import ./plane { Plane }
import ./visibility { FirstFace }

// How a pixel was obtained. Every case but `:reused` means that it was shaded in this frame, and
// says why.
pub type Source =
  // It was this pixel's turn in the checkerboard.
  | scheduled
  // Its color was shaded in the frame before.
  | reused
  // There's no frame before, or this object or this side of it can't be traced to that frame.
  | no_history
  // Its motion leads out of the frame before.
  | off_screen
  // The frame before showed another object there, or right beside there.
  | other_object
  // The frame before showed this object there, but at another depth.
  | other_depth
  // The color there had itself been reused.
  | too_old
  // Its surface, or the background, has grown over twice as large there, in some direction.
  | too_coarse
  // The color there differs from a neighbor's in this frame, by more than the color tolerance.
  | other_color

// How far two depths may differ and still agree, as a fraction of the depth.
pub type Tolerance = F32 where 0 <= it <= F32.max_value()

// The frame before. `ids`, `sources` and `colors` have an item for each pixel, in rows of `stride`.
pub data History {
  width: Side,
  height: Side,
  stride: Stride,
  ids: [FaceId],
  sources: [Source],
  colors: [u32],
  // These are as in Visibility.
  faces: [PackedFace],
  first_faces: [FirstFace],
  tolerance: Tolerance,
}
  where width <= stride
    and ids.size == stride * height
    and sources.size == ids.size
    and colors.size == ids.size
    and first_faces.size >= height

// The rows of a narrow frame are padded, so that a whole stretch can be read from any of them.
pub type Stride = Int where stretch <= it <= 32_768

// What the search should find is set out here for one pixel at a time.

pub spec fn History.face_index(self, x: Int, y: Int) -> Int {
  Int(@first_faces.get(y) else 0) + (@ids.get(y * @stride + x) else 0)
}

pub spec fn History.face(self, x: Int, y: Int) -> Face {
  Face.of(@faces.get(@face_index(x, y)) else [0; 8])
}

// Whether each pixel's id leads to a face.
pub spec fn History.has_every_face(self) -> Bool {
  every y in 0..@height {
    every x in 0..@width { @face_index(x, y) < @faces.size }
  }
}

pub spec fn History.has_object(self, expects: Expectation, x: Int, y: Int) -> Bool {
  opaque
  @face(x, y).object == expects.object
}

pub spec fn History.has_depth(self, expects: Expectation, x: Int, y: Int) -> Bool {
  opaque
  found = @face(x, y).nearness.at(F32(x), F32(y))
  (found - expects.nearness_at(F32(x), F32(y))).abs() <= @tolerance * found
}

// Whether an old pixel has the object and the depth that are expected there.
pub spec fn History.agrees(self, expects: Expectation, x: Int, y: Int) -> Bool {
  @has_object(expects, x, y) and @has_depth(expects, x, y)
}

pub spec fn History.contains(self, spot: Spot) -> Bool {
  0 <= spot.across <= (@width - 1) * steps and 0 <= spot.down <= (@height - 1) * steps
}

// An old pixel's color, unless that was reused.
pub spec fn History.fresh_color(self, x: Int, y: Int) -> u32? {
  if @sources.get(y * @stride + x) == :reused { none } else { @colors.get(y * @stride + x) }
}

// The color that a pixel takes, if all of the corners agree.
pub spec fn History.offer(self, spot: Spot) -> u32? {
  opaque
  @fresh_color(spot.column(spot.nearest()), spot.row(spot.nearest()))
    else @fresh_color(spot.column(spot.second()), spot.row(spot.second()))
}

pub spec fn History.has_object_around(self, expects: Expectation, spot: Spot) -> Bool {
  every corner in 0..4 { @has_object(expects, spot.column(corner), spot.row(corner)) }
}

pub spec fn History.agrees_around(self, expects: Expectation, spot: Spot) -> Bool {
  every corner in 0..4 { @agrees(expects, spot.column(corner), spot.row(corner)) }
}

// The source of a pixel that isn't scheduled.
pub spec fn History.source_for(self, expects: Expectation, spot: Spot, is_coarse: Bool) -> Source {
  if not expects.was_there { return :no_history }
  if not @contains(spot) { return :off_screen }
  if not @has_object_around(expects, spot) { return :other_object }
  if not @agrees_around(expects, spot) { return :other_depth }
  if @offer(spot) is none { return :too_old }
  if is_coarse { :too_coarse } else { :reused }
}

// Whether the pixel at (x, y) has the source that it should, and if it's reused, the color.
pub spec fn History.decides(
  self,
  turn: Int,
  track: Track,
  x: Int,
  y: Int,
  source: Source,
  color: u32,
) -> Bool {
  opaque
  if (x + y + turn) % 2 == 0 { return source == :scheduled }

  spot = Spot.of(track.warp, x, y)
  source == @source_for(track.expects, spot, is_too_coarse(track.warp, x, y))
    and (source != :reused or @offer(spot) == color)
}

// Whether the old pixel was shaded, and not reused, and got this color.
pub spec fn History.shaded(self, x: Int, y: Int, color: u32) -> Bool { @fresh_color(x, y) == color }

// Whether this color was shaded, and not reused, at some pixel that showed this object.
pub spec fn History.has_fresh(self, color: u32, object: u32) -> Bool {
  any y in 0..@height {
    any x in 0..@width { @shaded(x, y, color) and @face(x, y).object == object }
  }
}

pub inline fn History.lanes_on_screen(self, landing: Landing) -> Mask {
  claim every k in 0..lanes { has(result, k) == @contains(landing.spot(k)) }

  (last_across, last_down) = (i32((@width - 1) * steps), i32((@height - 1) * steps))
  lanes_where(k => {
    (across, down) = (landing.across[k], landing.down[k])
    (min(across, down) >= 0) & (across <= last_across) & (down <= last_down)
  })
}

// A stretch of two old rows, and the lanes whose corners are all in it. Neighboring pixels move
// almost alike, so one window usually serves them all.
pub data Window {
  left: Coordinate,
  top: Coordinate,
  bottom: Coordinate,
  // Where those two rows' stretches begin.
  upper: Size,
  lower: Size,
  serves: Mask,
}

pub spec fn History.holds_window(self, window: Window) -> Bool {
  window.left + stretch <= @stride
    and window.left < @width
    and window.top < @height
    and window.bottom == min(window.top + 1, @height - 1)
    and window.upper == window.top * @stride + window.left
    and window.lower == window.bottom * @stride + window.left
}

pub spec fn Window.has_corners(self, spot: Spot) -> Bool {
  @left * steps <= spot.across <= (@left + stretch - 1) * steps
    and @top * steps <= spot.down <= @bottom * steps
    and spot.down < (@top + 1) * steps
}

pub spec fn History.is_window(self, landing: Landing, window: Window) -> Bool {
  @holds_window(window) and every k in 0..lanes {
    if has(window.serves, k) { window.has_corners(landing.spot(k)) }
  }
}

// Finds the window for the first of the pending lanes, which have to be on the screen.
internal inline fn History.window(self, landing: Landing, pending: Mask) -> Window {
  require pending != 0
  proved require every k in 0..lanes {
    if has(pending, k) { @contains(landing.spot(k)) }
  }

  claim never panics
  claim @is_window(landing, result)
  claim result.serves != 0 and result.serves & ~pending == 0

  leader = pending.trailing_zeros()
  left: Coordinate = min(Int(before(landing.across[leader])), @stride - stretch)
  top: Coordinate = before(landing.down[leader])
  bottom = min(top + 1, @height - 1)
  (from, to) = (i32(left * steps), i32((left + stretch - 1) * steps))
  serves = pending & lanes_where(k => {
    (before(landing.down[k]) == i32(top)) & (landing.across[k] >= from) & (landing.across[k] <= to)
  })

  Window { left, top, bottom, upper: top * @stride + left, lower: bottom * @stride + left, serves }
}

// A column's place in the window. This means nothing in a lane that the window doesn't serve.
inline fn Window.place(self, column: i32) -> Int {
  claim 0 <= result < stretch
  claim if @left <= column < @left + stretch { result == column - @left }

  Int((column - i32(@left)) & (stretch - 1))
}

// The next row of this frame will want the next row of the old one.
pub inline fn History.prefetch_below(self, window: Window) {
  start = window.lower + @stride
  @ids.prefetch(start)
  @sources.prefetch(start)
  @colors.prefetch(start)
  @colors.prefetch(start + lanes)
}

// Asks for the faces that were in these rows, which are most of those that will be looked for.
pub fn History.prefetch_faces(self, top: Coordinate, bottom: Size) {
  end = if bottom < @height { Int(@first_faces[bottom]) } else { @faces.size }
  for index in Int(@first_faces[top])..end by 2 { @faces.prefetch(index) }
}

// Returns the lanes that have a freshly shaded color to take, and those colors.
internal inline fn History.fresh_colors(self, landing: Landing, window: Window) -> (Mask, Words) {
  proved require @is_window(landing, window)
  claim never panics
  claim every k in 0..lanes {
    has(result.0, k) == (has(window.serves, k) and @offer(landing.spot(k)) is not none)
  }

  claim every k in 0..lanes {
    if has(result.0, k) { @offer(landing.spot(k)) == result.1[k] }
  }

  (upper_fresh, lower_fresh) = (@fresh_bits(window.upper), @fresh_bits(window.lower))
  chosen = words(k => window.choose(landing.across[k], landing.down[k], upper_fresh, lower_fresh))
  columns =
    ints(k => before(landing.across[k]) + (if chosen[k] & right_corners != 0 { i32(1) } else { 0 }))
  (upper, lower) = (stretch_at(@colors, window.upper), stretch_at(@colors, window.lower))
  above = words(k => upper[window.place(columns[k])])
  below = words(k => lower[window.place(columns[k])])
  colors = words(k => if chosen[k] & lower_corners != 0 { below[k] } else { above[k] })
  prove every k in 0..lanes {
    if has(window.serves, k) {
      @offer(landing.spot(k)) == if chosen[k] != 0 { some(colors[k]) } else { none }
    }
  } by {
    chooses_offer(self, window, landing.across[k], landing.down[k], upper_fresh, lower_fresh)
  }

  (window.serves & lanes_where(k => chosen[k] != 0), colors)
}

inline fn Window.choose(self, across: i32, down: i32, upper_fresh: u32, lower_fresh: u32) -> u32 {
  place = @place(before(across))
  choose(across, down, ((upper_fresh >> place) & 0b11) | ((lower_fresh >> place) <<% 2))
}

// Has a bit for each pixel of a stretch that was shaded.
inline fn History.fresh_bits(self, start: Size) -> u32 {
  claim every j in 0..stretch { has_bit32(result, j) == (@sources.get(start + j) != :reused) }

  sources = @sources[start..start + stretch]
  masks.bitmask_x32(j => sources[j] != :reused)
}

// A quick way to see that a whole window agrees: it shows one face, which has just the plane that's
// expected, and that plane is within the face's range there.
internal inline fn History.shows_only(self, window: Window, track: PackedTrack) -> Bool {
  proved require @holds_window(window), @has_every_face()
  claim never panics
  claim if result {
    every y in window.top..window.bottom + 1 {
      every x in window.left..window.left + stretch { @agrees(Track.of(track).expects, x, y) }
    }
  }

  (above, below) = (stretch_at(@ids, window.upper), stretch_at(@ids, window.lower))
  id = @ids[window.upper]
  first_face = @first_faces[window.top]
  if masks.bitmask_x32(j => (above[j] != id) | (below[j] != id)) != 0
      or first_face != @first_faces[window.bottom] {
    return false
  }

  index = Int(first_face) + id
  nearness = Nearness.unpack(j => @faces[index][j])

  // A track begins with the same words as a face: the plane, the range and the object.
  differences = masks.bitmask_x16(j => @faces[index][j % 8] != track[j])
  matters: Mask = if Track.of(track).expects.is_still { 0b11_1111 } else { 0b10_0111 }

  // Even with rounding, a plane is highest and lowest at a window's corners.
  ends = floats(k => {
    nearness.plane.at(F32(i32(window.left) + window_xs[k]), F32(i32(window.top) + window_ys[k]))
  })

  // A nearness that's negative or infinite doesn't even agree with itself.
  (least, most) = (max(0, nearness.least), min(F32.max_value(), nearness.most))
  in_range = lanes_where(k => (least <= ends[k]) & (ends[k] <= most))
  is_plain = (differences & matters) | ~in_range == 0
  proof if is_plain {
    prove every j in 0..6 {
      if has(matters, j) { not has(differences, j) }
    }

    prove every j in 0..6 {
      if has(matters, j) { @faces[index][j] == track[j] }
    }

    prove every y in window.top..window.bottom + 1 {
      every x in window.left..window.left + stretch { @face_index(x, y) == index }
    } by {
      prove above[x - window.left] == id and below[x - window.left] == id
    }

    prove every y in window.top..window.bottom + 1 {
      every x in window.left..window.left + stretch { @agrees(Track.of(track).expects, x, y) }
    } by {
      prove least <= nearness.plane.at(F32(window.left), F32(y)) <= most
      stays_between(nearness.plane, window.left, x, window.left + 31, F32(y), least, most)
      prove identical(@face(x, y), Face.of(@faces[index]))
      agrees_in_range(self, Track.of(track).expects, x, y)
    }
  }

  is_plain
}

const window_xs: Ints = [0, 31, 0, 31, 0, 31, 0, 31, 0, 31, 0, 31, 0, 31, 0, 31]
const window_ys: Ints = [0, 0, 1, 1, 0, 0, 1, 1, 0, 0, 1, 1, 0, 0, 1, 1]

// For each corner, the index of the face that it shows in each lane.
pub type CornerFaces = [Words; 4]

pub spec fn History.has_faces(self, corners: CornerFaces, k: Lane, spot: Spot) -> Bool {
  every corner in 0..4 {
    corners[corner][k] == @face_index(spot.column(corner), spot.row(corner))
  }
}

// Every lane is read when corners are compared, even one that means nothing.
pub spec fn History.are_faces(self, corners: CornerFaces) -> Bool {
  every corner in 0..4 {
    every k in 0..lanes { corners[corner][k] < @faces.size }
  }
}

// Sets the lanes that the window serves.
internal inline fn History.find_faces(
  self,
  landing: Landing,
  window: Window,
  edit corners: CornerFaces,
) {
  proved require @is_window(landing, window)
  claim every k in 0..lanes {
    if has(window.serves, k) {
      @has_faces(corners, k, landing.spot(k))
    } else {
      every corner in 0..4 { corners[corner][k] == (old corners)[corner][k] }
    }
  }

  upper = @faces_along(window.upper, window.top)
  lower = @faces_along(window.lower, window.bottom)
  for side in 0..2 {
    invariant every k in 0..lanes {
      every corner in 0..4 {
        spot = landing.spot(k)
        corners[corner][k]
          == if has(window.serves, k) and corner % 2 < side {
            @face_index(spot.column(corner), spot.row(corner))
          } else {
            (old corners)[corner][k]
          }
      }
    }

    above = words(k => upper[window.place(landing.column(k, side))])
    below = words(k => lower[window.place(landing.column(k, side))])
    under = words(k => if past(landing.down[k]) == 0 { above[k] } else { below[k] })
    prove every k in 0..lanes {
      spot = landing.spot(k)
      if has(window.serves, k) {
        above[k] == @face_index(spot.column(side), spot.row(side))
          and under[k] == @face_index(spot.column(side + 2), spot.row(side + 2))
      }
    } by {
      corner_in_window(self, window, landing.spot(k), side + 2)
    }

    corners[side] = blend(window.serves, above, corners[side])
    corners[side + 2] = blend(window.serves, under, corners[side + 2])
  }
}

inline fn History.faces_along(self, start: Size, y: Coordinate) -> [u32; stretch] {
  claim every j in 0..stretch {
    result[j] == Int(@first_faces.get(y) else 0) + (@ids.get(start + j) else 0)
  }

  ids = stretch_at(@ids, start)
  first_face = @first_faces[y]
  var faces = [u32(0); stretch]
  for j in 0..stretch { faces[j] = first_face + ids[j] }
  faces
}

// An Expectation in each lane.
pub type Expectations = [Words; expectation_size]

// Returns the lanes where one corner has the expected object, and those where it has the expected
// depth.
internal inline fn History.compare(
  self,
  landing: Landing,
  expected: Expectations,
  corners: CornerFaces,
  corner: Int,
) -> (Mask, Mask) {
  require 0 <= corner < 4
  proved require @are_faces(corners)
  claim never panics
  claim every k in 0..lanes {
    spot = landing.spot(k)
    expects = Expectation.unpack(j => expected[j][k])
    if @has_faces(corners, k, spot) {
      has(result.0, k) == @has_object(expects, spot.column(corner), spot.row(corner))
        and has(result.1, k) == @has_depth(expects, spot.column(corner), spot.row(corner))
    }
  }

  faces = gather(@faces, k => corners[corner][k])
  xs = floats(k => F32(landing.column(k, corner)))
  ys = floats(k => F32(landing.row(k, corner)))
  found = floats(k => Face.unpack(j => faces[j][k]).nearness.at(xs[k], ys[k]))
  wanted = floats(k => Expectation.unpack(j => expected[j][k]).nearness_at(xs[k], ys[k]))
  prove every k in 0..lanes {
    if @has_faces(corners, k, landing.spot(k)) {
      identical(
        Face.unpack(j => faces[j][k]),
        @face(landing.spot(k).column(corner), landing.spot(k).row(corner)),
      )
    }
  }

  prove every k in 0..lanes {
    if @has_faces(corners, k, landing.spot(k)) {
      ((found[k] - wanted[k]).abs() <= @tolerance * found[k]) == @has_depth(
        Expectation.unpack(j => expected[j][k]),
        landing.spot(k).column(corner),
        landing.spot(k).row(corner),
      )
    }
  }

  (
    lanes_where(
      k => Face.unpack(j => faces[j][k]).object == Expectation.unpack(j => expected[j][k]).object
    ),
    lanes_where(k => (found[k] - wanted[k]).abs() <= @tolerance * found[k]),
  )
}
