// Reads the frame before, for sixteen pixels at a time.

import masks
import ./camera { Coordinate, Side }
import ./canvas { FaceId }
import ./face { Face, Nearness, PackedFace }
import ./landing { Landing, before, choose, lower_corners, past, right_corners }
import ./lanes {
  Floats, Mask, Words, floats, gather, has, ints, lanes, lanes_where, stretch, stretch_at, words,
}
import ./motion { Expectation, PackedTrack, Track, expectation_size, steps }
import ./visibility { FirstFace }

// How a pixel was obtained. Every case but `:reused` means that it was shaded in this frame, and
// says why.
pub type Source =
  // It was this pixel's turn in the checkerboard.
  | scheduled
  // Its color was shaded in the frame before.
  | reused
  // There's no frame before, or this object or this side of it wasn't in that frame's scene.
  | no_history
  // Its motion leads out of the frame before.
  | off_screen
  // The frame before showed another object there, or right beside there.
  | other_object
  // The frame before showed this object there, but at another depth.
  | other_depth
  // The color there had itself been reused.
  | too_old

// How far two depths may differ and still agree, as a fraction of the depth.
pub type Tolerance = F32 where 0 <= it <= F32.max_value()

// The frame before. `ids`, `sources` and `colors` have an item for each pixel, in rows of `stride`.
pub data History {
  width: Side,
  height: Side,
  stride: Stride,
  ids: [FaceId],
  sources: [Source],
  colors: [u32],
  // These are as in Visibility.
  faces: [PackedFace],
  first_faces: [FirstFace],
  tolerance: Tolerance,
}
  where width <= stride
    and ids.size == stride * height
    and sources.size == ids.size
    and colors.size == ids.size
    and first_faces.size >= height

// The rows of a narrow frame are padded, so that a whole stretch can be read from any of them.
pub type Stride = Int where stretch <= it <= 32_768

pub spec fn History.face(self, x: Coordinate, y: Coordinate) -> Face {
  Face.of(@faces[Int(@first_faces[y]) + @ids[y * @stride + x]])
}

// Whether an old pixel has the object and the depth that are expected there.
pub spec fn History.agrees(self, expects: Expectation, x: Coordinate, y: Coordinate) -> Bool {
  found = @face(x, y).nearness.at(F32(x), F32(y))
  @face(x, y).object == expects.object
    and (found - expects.nearness_at(F32(x), F32(y))).abs() <= @tolerance * found
}

// Whether the old pixel was shaded, and not reused, and got this color.
pub spec fn History.shaded(self, x: Int, y: Int, color: u32) -> Bool {
  @sources[y * @stride + x] != :reused and @colors[y * @stride + x] == color
}

// Whether this color was shaded, and not reused, at some pixel that showed this object.
pub spec fn History.has_fresh(self, color: u32, object: u32) -> Bool {
  any y in 0..@height {
    any x in 0..@width { @shaded(x, y, color) and @face(x, y).object == object }
  }
}

pub inline fn History.lanes_on_screen(self, landing: Landing) -> Mask {
  (last_across, last_down) = (i32((@width - 1) * steps), i32((@height - 1) * steps))
  lanes_where(k => {
    (across, down) = (landing.across[k], landing.down[k])
    (min(across, down) >= 0) & (across <= last_across) & (down <= last_down)
  })
}

// A stretch of two old rows, and the lanes whose corners are all in it. Neighboring pixels move
// almost alike, so one window usually serves them all.
pub data Window {
  left: Coordinate,
  top: Coordinate,
  bottom: Coordinate,
  // Where those two rows' stretches begin.
  upper: Size,
  lower: Size,
  serves: Mask,
}

// Finds the window for the first of the pending lanes, which have to be on the screen.
pub inline fn History.window(self, landing: Landing, pending: Mask) -> Window {
  require pending != 0

  leader = pending.trailing_zeros()
  left: Coordinate = min(Int(before(landing.across[leader])), @stride - stretch)
  top: Coordinate = before(landing.down[leader])
  bottom = min(top + 1, @height - 1)
  (from, to) = (i32(left * steps), i32((left + stretch - 1) * steps))
  serves = pending & lanes_where(k => {
    (before(landing.down[k]) == i32(top)) & (landing.across[k] >= from) & (landing.across[k] <= to)
  })

  Window { left, top, bottom, upper: top * @stride + left, lower: bottom * @stride + left, serves }
}

// A column's place in the window. This means nothing in a lane that the window doesn't serve.
inline fn Window.place(self, column: i32) -> Int { Int((column - i32(@left)) & (stretch - 1)) }

// The next row of this frame will want the next row of the old one.
pub inline fn History.prefetch_below(self, window: Window) {
  start = window.lower + @stride
  @ids.prefetch(start)
  @sources.prefetch(start)
  @colors.prefetch(start)
  @colors.prefetch(start + lanes)
}

// Asks for the faces that were in these rows, which are most of those that will be looked for.
pub fn History.prefetch_faces(self, top: Coordinate, bottom: Size) {
  end = if bottom < @height { Int(@first_faces[bottom]) } else { @faces.size }
  for index in Int(@first_faces[top])..end by 2 { @faces.prefetch(index) }
}

// Returns the lanes that have a freshly shaded color to take, and those colors.
pub inline fn History.fresh_colors(self, landing: Landing, window: Window) -> (Mask, Words) {
  (upper_fresh, lower_fresh) = (@fresh_bits(window.upper), @fresh_bits(window.lower))
  chosen = words(k => {
    place = window.place(before(landing.across[k]))
    fresh = ((upper_fresh >> place) & 0b11) | ((lower_fresh >> place) <<% 2)
    choose(landing.across[k], landing.down[k], fresh)
  })

  columns =
    ints(k => before(landing.across[k]) + (if chosen[k] & right_corners != 0 { i32(1) } else { 0 }))
  (upper, lower) = (stretch_at(@colors, window.upper), stretch_at(@colors, window.lower))
  above = words(k => upper[window.place(columns[k])])
  below = words(k => lower[window.place(columns[k])])
  colors = words(k => if chosen[k] & lower_corners != 0 { below[k] } else { above[k] })
  (window.serves & lanes_where(k => chosen[k] != 0), colors)
}

// Has a bit for each pixel of a stretch that was shaded.
inline fn History.fresh_bits(self, start: Size) -> u32 {
  sources = @sources[start..start + stretch]
  masks.bitmask_x32(j => sources[j] != :reused)
}

// A quick way to see that a whole window agrees: it shows one face, which has just the plane that's
// expected, and that plane is within the face's range there.
pub inline fn History.shows_only(self, window: Window, track: PackedTrack) -> Bool {
  (upper, lower) = (stretch_at(@ids, window.upper), stretch_at(@ids, window.lower))
  id = @ids[window.upper]
  first_face = @first_faces[window.top]
  if masks.bitmask_x32(j => (upper[j] != id) | (lower[j] != id)) != 0
      or first_face != @first_faces[window.bottom] {
    return false
  }

  index = Int(first_face) + id
  nearness = Nearness.unpack(j => @faces[index][j])

  // A track begins with the same words as a face: the plane, the range and the object.
  differences = masks.bitmask_x16(j => @faces[index][j % 8] != track[j])
  matters: Mask = if Track.of(track).expects.is_still { 0b11_1111 } else { 0b10_0111 }

  // Even with rounding, a plane is highest and lowest at a window's corners.
  ends =
    floats(k => nearness.plane.at(F32(window.left) + window_xs[k], F32(window.top) + window_ys[k]))
  in_range = lanes_where(k => (nearness.least <= ends[k]) & (ends[k] <= nearness.most))
  (differences & matters) | ~in_range == 0
}

const window_xs: Floats = [0, 31, 0, 31, 0, 31, 0, 31, 0, 31, 0, 31, 0, 31, 0, 31]
const window_ys: Floats = [0, 0, 1, 1, 0, 0, 1, 1, 0, 0, 1, 1, 0, 0, 1, 1]

// For each corner, the index of the face that it shows in each lane.
pub type CornerFaces = [Words; 4]

// Sets the lanes that the window serves.
pub inline fn History.find_faces(
  self,
  landing: Landing,
  window: Window,
  edit corners: CornerFaces,
) {
  upper = @faces_along(window.upper, window.top)
  lower = @faces_along(window.lower, window.bottom)
  for side in 0..2 {
    above = words(k => upper[window.place(landing.column(k, side))])
    below = words(k => lower[window.place(landing.column(k, side))])
    for k in 0..lanes {
      under = if past(landing.down[k]) == 0 { above[k] } else { below[k] }
      corners[side][k] = if has(window.serves, k) { above[k] } else { corners[side][k] }
      corners[side + 2][k] = if has(window.serves, k) { under } else { corners[side + 2][k] }
    }
  }
}

inline fn History.faces_along(self, start: Size, y: Coordinate) -> [u32; stretch] {
  ids = stretch_at(@ids, start)
  first_face = @first_faces[y]
  var faces = [u32(0); stretch]
  for j in 0..stretch { faces[j] = first_face + ids[j] }
  faces
}

// An Expectation in each lane.
pub type Expectations = [Words; expectation_size]

// Returns the lanes where one corner has the expected object, and those where it has the expected
// depth.
pub inline fn History.compare(
  self,
  landing: Landing,
  expected: Expectations,
  corners: CornerFaces,
  corner: Int,
) -> (Mask, Mask) {
  faces = gather(@faces, k => corners[corner][k])
  xs = floats(k => F32(landing.column(k, corner)))
  ys = floats(k => F32(landing.row(k, corner)))
  found = floats(k => Face.unpack(j => faces[j][k]).nearness.at(xs[k], ys[k]))
  wanted = floats(k => Expectation.unpack(j => expected[j][k]).nearness_at(xs[k], ys[k]))
  (
    lanes_where(
      k => Face.unpack(j => faces[j][k]).object == Expectation.unpack(j => expected[j][k]).object
    ),
    lanes_where(k => (found[k] - wanted[k]).abs() <= @tolerance * found[k]),
  )
}
