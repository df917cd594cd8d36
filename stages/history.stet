// Decides whether the frame before has a color that a pixel may reuse.

import hint
import masks
import ./camera { Coordinate, Side }
import ./canvas { FaceId }
import ./face { Face, PackedFace }
import ./lanes {
  Floats, Ints, Lane, Mask, Words, floats, gather, has, ints, lanes, lanes_where, spread, stretch,
  stretch_at, words,
}
import ./motion { Expectation, Motion, Track, expectation_size, no_motion, steps }
import ./visibility { FirstFace }

// How a pixel was obtained. Every case but `:reused` means that it was shaded in this frame, and
// says why.
pub type Source =
  // It was this pixel's turn in the checkerboard.
  | scheduled
  // Its color was shaded in the frame before.
  | reused
  // There's no frame before, or this object or this side of it wasn't in that frame's scene.
  | no_history
  // Its motion leads out of the frame before.
  | off_screen
  // The frame before showed another object there, or right beside there.
  | other_object
  // The frame before showed this object there, but at another depth.
  | other_depth
  // The color there had itself been reused.
  | too_old

// How far two depths may differ and still agree, as a fraction of the depth.
pub type Tolerance = F32 where 0 <= it <= F32.max_value()

// The frame before. `ids`, `sources` and `colors` have an item for each pixel, in rows of `stride`.
pub data History {
  width: Side,
  height: Side,
  stride: Stride,
  ids: [FaceId],
  sources: [Source],
  colors: [u32],
  // These are as in Visibility.
  faces: [PackedFace],
  first_faces: [FirstFace],
  tolerance: Tolerance,
}
  where width <= stride
    and ids.size == stride * height
    and sources.size == ids.size
    and colors.size == ids.size
    and first_faces.size >= height

// The rows of a narrow frame are padded, so that a whole stretch can be read from any of them.
pub type Stride = Int where stretch <= it <= 32_768

spec fn History.face(self, x: Coordinate, y: Coordinate) -> Face {
  Face.of(@faces[Int(@first_faces[y]) + @ids[y * @stride + x]])
}

// What every other pixel of a stretch expects to find in the frame before. Lane k is about the
// pixel at (x + 2k, y), and only the lanes in `asked` are looked for.
pub data Search { x: Coordinate, y: Coordinate, asked: Mask, tracks: [Words; 16] }

pub inline fn Search.track(self, k: Lane) -> Track { Track.unpack(j => @tracks[j][k]) }

pub inline fn Search.motion(self, k: Lane) -> Motion {
  @track(k).warp.motion(F32(@x) + lane_offsets[k], F32(@y))
}

const lane_offsets: Floats = [0, 2, 4, 6, 8, 10, 12, 14, 16, 18, 20, 22, 24, 26, 28, 30]

// Whether a lane's motion leads to less than a pixel from (x, y), both across and down.
pub spec fn Search.lands_by(self, k: Lane, x: Int, y: Int) -> Bool {
  ((x - @x - 2 * k) * steps - @motion(k).dx).abs() < steps
    and ((y - @y) * steps - @motion(k).dy).abs() < steps
}

// Whether an old pixel has the object and the depth that are expected there.
pub spec fn History.agrees(self, track: Track, x: Coordinate, y: Coordinate) -> Bool {
  found = @face(x, y).nearness.at(F32(x), F32(y))
  @face(x, y).object == track.expects.object
    and (found - track.expects.nearness_at(F32(x), F32(y))).abs() <= @tolerance * found
}

// Whether the old pixel was shaded, and not reused, and got this color.
pub spec fn History.shaded(self, x: Int, y: Int, color: u32) -> Bool {
  @sources[y * @stride + x] != :reused and @colors[y * @stride + x] == color
}

// Whether this color was shaded, and not reused, at some pixel that showed this object.
pub spec fn History.has_fresh(self, color: u32, object: u32) -> Bool {
  any y in 0..@height {
    any x in 0..@width { @shaded(x, y, color) and @face(x, y).object == object }
  }
}

// Each mask has the lanes that passed one more test than those in the mask before it.
pub data Findings {
  had_history: Mask,
  on_screen: Mask,
  same_object: Mask,
  same_depth: Mask,
  usable: Mask,
  // These only mean anything in the usable lanes.
  colors: Words,
}

pub inline fn Findings.source(self, k: Lane) -> Source {
  passed = [@had_history, @on_screen, @same_object, @same_depth, @usable]
  verdicts[passed.count(mask => has(mask, k))]
}

const verdicts: [Source; 6] = [
  :no_history,
  :off_screen,
  :other_object,
  :other_depth,
  :too_old,
  :reused,
]

// Motion usually lands between four old pixels. All of them have to agree, since the point may have
// been hidden if any one of them shows something else.
pub inline fn History.find(self, search: Search) -> Findings {
  // A color that's reused was shaded in the frame before, less than a pixel from where motion
  // leads.
  tested claim every k in 0..lanes {
    if has(result.usable, k) {
      any y in 0..@height {
        search.lands_by(k, search.x + 2 * k + search.motion(k).dx / steps, y)
          and any x in 0..@width { search.lands_by(k, x, y) and @shaded(x, y, result.colors[k]) }
      }
    }
  }

  // Nothing is reused if any old pixel around that place showed another object or another depth.
  tested claim every k in 0..lanes {
    if has(result.usable, k) {
      every y in 0..@height {
        every x in 0..@width {
          if search.lands_by(k, x, y) { @agrees(search.track(k), x, y) }
        }
      }
    }
  }

  // A pixel that hasn't moved gets its own old color, if that agrees and is fresh.
  tested claim every k in 0..lanes {
    (x, y) = (search.x + 2 * k, search.y)
    is_known = has(search.asked, k) and search.track(k).expects.was_there
    if is_known and search.motion(k) == no_motion and x < @width and y < @height {
      if @agrees(search.track(k), x, y) and @sources[y * @stride + x] != :reused {
        has(result.usable, k) and result.colors[k] == @colors[y * @stride + x]
      } else {
        not has(result.usable, k)
      }
    }
  }

  had_history = search.asked & lanes_where(k => search.track(k).expects.was_there)
  var across = [i32(0); lanes], down = [i32(0); lanes]
  for k in 0..lanes {
    motion = search.motion(k)
    across[k] = i32(search.x * steps) + i32(2 * k * steps) + motion.dx
    down[k] = i32(search.y * steps) + motion.dy
  }

  (last_across, last_down) = (i32((@width - 1) * steps), i32((@height - 1) * steps))
  on_screen = had_history & lanes_where(k => {
    (across[k] >= 0) & (down[k] >= 0) & (across[k] <= last_across) & (down[k] <= last_down)
  })

  if on_screen == 0 {
    return Findings {
      had_history,
      on_screen,
      same_object: 0,
      same_depth: 0,
      usable: 0,
      colors: [0; lanes],
    }
  }

  landing = Landing { across, down }
  fetched = @fetch(landing, on_screen)
  (objects_agree, depths_agree) = if fetched.only_face is some(index) {
    @compare(landing, search.tracks, 4, _ => spread(@faces[index]))
  } else {
    var expected = [[u32(0); lanes]; expectation_size]
    for j in 0..expectation_size {
      for k in 0..lanes { expected[j][k] = search.tracks[j][k] }
    }

    @compare_each(landing, expected, on_screen)
  }

  same_object = on_screen & objects_agree
  same_depth = same_object & depths_agree
  usable = same_depth & fetched.fresh
  Findings { had_history, on_screen, same_object, same_depth, usable, colors: fetched.colors }
}

// Where each lane's motion leads, in steps. The old pixels around that place are its corners, which
// are numbered 0 and 1 in the upper row, and 2 and 3 in the lower. On a center, they coincide.
data Landing { across: Ints, down: Ints }

inline fn before(position: i32) -> i32 { position >> 4 }
inline fn past(position: i32) -> i32 { position & (steps - 1) }
inline fn after(position: i32) -> i32 { before(position) + min(past(position), 1) }
inline fn gap(position: i32) -> i32 { min(past(position), steps - past(position)) }

// Returns a bit for the nearest corner, which is tried first.
inline fn first_choice(across: i32, down: i32) -> u32 {
  upper: u32 = if past(across) > steps / 2 { 0b0010 } else { 0b0001 }
  if past(down) > steps / 2 { upper << 2 } else { upper }
}

// The pixels beside a reused one had their turn in the checkerboard, so the nearer of those is
// next.
inline fn second_choice(across: i32, down: i32) -> u32 {
  first = first_choice(across, down)
  beside = if past(across) > steps / 2 { first >> 1 } else { first << 1 }
  opposite = if past(down) > steps / 2 { first >> 2 } else { first << 2 }
  if gap(across) < gap(down) { opposite } else if past(across) == 0 { first } else { beside }
}

// A stretch of two old rows, and the lanes whose corners are all in it. Neighboring pixels move
// almost alike, so one window usually serves them all.
data Window { left: Coordinate, top: Coordinate, bottom: Coordinate, serves: Mask }

// Finds the window for the first of the lanes.
inline fn History.window(self, landing: Landing, pending: Mask) -> Window {
  require pending != 0

  leader = pending.trailing_zeros()
  left = min(before(landing.across[leader]), i32(@stride - stretch))
  top = before(landing.down[leader])
  (from, to) = (left * steps, (left + stretch - 1) * steps)
  serves = pending & lanes_where(k => {
    (before(landing.down[k]) == top) & (landing.across[k] >= from) & (landing.across[k] <= to)
  })

  Window { left, top, bottom: min(Int(top) + 1, @height - 1), serves }
}

// A column's place in the window. This means nothing in a lane that the window doesn't serve.
inline fn Window.place(self, column: i32) -> i32 { (column - i32(@left)) & (stretch - 1) }

data Fetched {
  // The lanes that have a freshly shaded color to take, and that color.
  fresh: Mask,
  colors: Words,
  // If all of the corners show one face, its index.
  only_face: Size?,
}

inline fn History.fetch(self, landing: Landing, wanted: Mask) -> Fetched {
  require wanted != 0

  first = words(k => first_choice(landing.across[k], landing.down[k]))
  second = words(k => second_choice(landing.across[k], landing.down[k]))
  var colors = [u32(0); lanes], fresh: Mask = 0, pending = wanted, face = -1, is_one_face = true
  while pending != 0 {
    window = @window(landing, pending)
    (upper, lower) = (window.top * @stride + window.left, window.bottom * @stride + window.left)
    @prefetch(lower + @stride)
    (upper_fresh, lower_fresh) = (@fresh_bits(upper), @fresh_bits(lower))
    places = ints(k => window.place(before(landing.across[k])))
    corners = words(k => {
      ((upper_fresh >> Int(places[k] & 31)) & 3) | ((lower_fresh >> Int(places[k] & 31)) <<% 2)
    })

    chosen =
      words(k => corners[k] & (if corners[k] & first[k] != 0 { first[k] } else { second[k] }))
    columns = ints(k => if chosen[k] & 0b1010 != 0 { places[k] + 1 } else { places[k] })
    (upper_colors, lower_colors) = (stretch_at(@colors, upper), stretch_at(@colors, lower))
    above = words(k => upper_colors[columns[k] & 31])
    below = words(k => lower_colors[columns[k] & 31])
    found = words(k => if chosen[k] & 0b1100 != 0 { below[k] } else { above[k] })
    colors = words(k => if has(window.serves, k) { found[k] } else { colors[k] })
    fresh |= window.serves & lanes_where(k => chosen[k] != 0)

    (upper_ids, lower_ids) = (stretch_at(@ids, upper), stretch_at(@ids, lower))
    id = @ids[upper]
    here = Int(@first_faces[window.top]) + id
    is_one_face = is_one_face
      & (masks.bitmask_x32(j => (upper_ids[j] != id) | (lower_ids[j] != id)) == 0)
      & (@first_faces[window.top] == @first_faces[window.bottom])
      & ((face == here) | (face < 0))
    face = here
    pending &= ~window.serves
  }

  Fetched { fresh, colors, only_face: if is_one_face { face } else { none } }
}

// The next row of this frame will want the next row of the old one.
inline fn History.prefetch(self, start: Size) {
  @ids.prefetch(start)
  @sources.prefetch(start)
  @colors.prefetch(start)
  @colors.prefetch(start + lanes)
}

// Has a bit for each pixel of a stretch that was shaded.
inline fn History.fresh_bits(self, start: Size) -> u32 {
  sources = @sources[start..start + stretch]
  masks.bitmask_x32(j => sources[j] != :reused)
}

// Like `compare`, where the corners show several faces.
simd fn History.compare_each(
  self,
  landing: Landing,
  tracks: [Words; expectation_size],
  wanted: Mask,
) -> (Mask, Mask) {
  hint.no_inline()
  var corners = [[u32(0); lanes]; 4], pending = wanted
  while pending != 0 {
    window = @window(landing, pending)
    upper = @faces_along(window.left, window.top)
    lower = @faces_along(window.left, window.bottom)
    for corner in 0..4 {
      places = ints(k => window.place(landing.column(k, corner)))
      above = words(k => upper[places[k] & 31])
      below = words(k => lower[places[k] & 31])
      found =
        words(k => if corner >= 2 and past(landing.down[k]) != 0 { below[k] } else { above[k] })
      corners[corner] =
        words(k => if has(window.serves, k) { found[k] } else { corners[corner][k] })
    }

    pending &= ~window.serves
  }

  is_on_centers = wanted & lanes_where(k => past(landing.across[k] | landing.down[k]) != 0) == 0
  @compare(
    landing,
    tracks,
    if is_on_centers { 1 } else { 4 },
    corner => gather(@faces, k => corners[corner][k]),
  )
}

inline fn History.faces_along(self, x: Coordinate, y: Coordinate) -> [u32; stretch] {
  ids = stretch_at(@ids, y * @stride + x)
  first_face = @first_faces[y]
  var faces = [u32(0); stretch]
  for j in 0..stretch { faces[j] = first_face + ids[j] }
  faces
}

inline fn Landing.column(self, k: Lane, corner: Int) -> i32 {
  if corner % 2 == 0 { before(@across[k]) } else { after(@across[k]) }
}

inline fn Landing.row(self, k: Lane, corner: Int) -> i32 {
  if corner < 2 { before(@down[k]) } else { after(@down[k]) }
}

// Returns the lanes whose corners all have the expected object, and those whose corners all have
// the expected depth.
inline fn History.compare(
  self,
  landing: Landing,
  tracks: [Words],
  corners: Int,
  faces_at: fn(Int) -> [Words; 8],
) -> (Mask, Mask) {
  var same_object: Mask = 0xffff, same_depth: Mask = 0xffff
  for corner in 0..corners {
    faces = faces_at(corner)
    xs = floats(k => F32(landing.column(k, corner)))
    ys = floats(k => F32(landing.row(k, corner)))
    same_object &= lanes_where(
      k => Face.unpack(j => faces[j][k]).object == Expectation.unpack(j => tracks[j][k]).object
    )
    same_depth &= lanes_where(k => {
      found = Face.unpack(j => faces[j][k]).nearness.at(xs[k], ys[k])
      (found - Expectation.unpack(j => tracks[j][k]).nearness_at(xs[k], ys[k])).abs()
        <= @tolerance * found
    })
  }

  (same_object, same_depth)
}
