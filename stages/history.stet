// Decides whether the frame before has a color that a pixel may reuse.

import ./camera { Coordinate, Side }
import ./motion { Motion, Track, no_motion, steps }
import ./visibility { Visibility }

// How a pixel was obtained. Every case but `:reused` means that it was shaded in this frame, and
// says why.
pub type Source =
  // It was this pixel's turn in the checkerboard.
  | scheduled
  // Its color was shaded in the frame before.
  | reused
  // There's no frame before, or this object or this side of it wasn't in that frame's scene.
  | no_history
  // Its motion leads out of the frame before.
  | off_screen
  // The frame before showed another object there, or right beside there.
  | other_object
  // The frame before showed this object there, but at another depth.
  | other_depth
  // The color there had itself been reused.
  | too_old

// How far two depths may differ and still agree, as a fraction of the depth.
pub type Tolerance = F32 where 0 <= it <= F32.max_value()

// The frame before. Each slice has an item for each pixel, row by row.
pub data History {
  width: Side,
  height: Side,
  visibility: read Visibility,
  sources: [Source],
  colors: [u32],
  tolerance: Tolerance,
} where sources.size == width * height and colors.size == sources.size

// What a pixel expects to find in the frame before.
pub data Search { x: Coordinate, y: Coordinate, motion: Motion, track: Track }

// Whether the motion leads to less than a pixel from (x, y), both across and down.
pub spec fn Search.lands_by(self, x: Int, y: Int) -> Bool {
  ((x - @x) * steps - @motion.dx).abs() < steps and ((y - @y) * steps - @motion.dy).abs() < steps
}

// Whether an old pixel has the object and the depth that are expected there.
pub spec fn History.agrees(self, search: Search, x: Coordinate, y: Coordinate) -> Bool {
  found = @visibility.face(x, y).nearness.at(F32(x), F32(y))
  @visibility.face(x, y).object == search.track.object
    and (found - search.track.expected(F32(x), F32(y))).abs() <= @tolerance * found
}

// Whether this color was shaded, and not reused, at some pixel that showed this object.
pub spec fn History.has_fresh(self, color: u32, object: u32) -> Bool {
  any at in 0..@colors.size {
    @colors[at] == color
      and @visibility.face(at % @width, at / @width).object == object
      and @sources[at] != :reused
  }
}

pub type Finding = usable(column: Coordinate, row: Coordinate) | rejected(Source)

// Motion usually lands between four old pixels. All of them have to agree, since the point may have
// been hidden if any one of them shows something else.
pub inline fn History.find(self, search: Search) -> Finding {
  // A color that's reused was shaded in the frame before, less than a pixel from where motion
  // leads.
  tested claim if result is :usable(x, y) {
    x < @width and y < @height and search.lands_by(x, y) and @sources[y * @width + x] != :reused
  }

  // Nothing is reused if any old pixel around that place showed another object or another depth.
  tested claim if result is :usable(_, _) {
    every x in 0..@width {
      every y in 0..@height {
        if search.lands_by(x, y) { @agrees(search, x, y) }
      }
    }
  }

  // A pixel that hasn't moved gets its own old color, if that agrees and is fresh.
  tested claim if search.motion == no_motion and search.x < @width and search.y < @height {
    is_good =
      @agrees(search, search.x, search.y) and @sources[search.y * @width + search.x] != :reused
    if is_good {
      result is :usable(x, y) and x == search.x and y == search.y
    } else {
      result is :rejected(_)
    }
  }

  tested claim result is not :rejected(:reused | :scheduled)

  across = search.x * steps + search.motion.dx
  down = search.y * steps + search.motion.dy
  if across < 0 or down < 0 or across > (@width - 1) * steps or down > (@height - 1) * steps {
    return :rejected(:off_screen)
  }

  (near_x, far_x, gap_x) = neighbors(across)
  (near_y, far_y, gap_y) = neighbors(down)
  is_same_object = @shows(search, near_x, near_y)
    & @shows(search, far_x, near_y)
    & @shows(search, near_x, far_y)
    & @shows(search, far_x, far_y)
  if not is_same_object { return :rejected(:other_object) }

  is_same_depth = @is_level(search, near_x, near_y)
    & @is_level(search, far_x, near_y)
    & @is_level(search, near_x, far_y)
    & @is_level(search, far_x, far_y)
  if not is_same_depth { return :rejected(:other_depth) }

  if @is_fresh(near_x, near_y) { return :usable(near_x, near_y) }

  // The pixels beside a reused one had their turn in the checkerboard, so try the nearer of those.
  (column, row) = if gap_x >= gap_y { (far_x, near_y) } else { (near_x, far_y) }
  if @is_fresh(column, row) { :usable(column, row) } else { :rejected(:too_old) }
}

// Returns the nearer and the farther of the pixels on either side of a position, which are the same
// if it's on a center, and how many steps away the nearer is.
inline fn neighbors(position: Size) -> (Size, Size, Size) {
  before = position / steps
  after = (position + steps - 1) / steps
  past = position % steps
  if past <= steps / 2 { (before, after, past) } else { (after, before, steps - past) }
}

inline fn History.shows(self, search: Search, x: Coordinate, y: Coordinate) -> Bool {
  @visibility.face(x, y).object == search.track.object
}

inline fn History.is_level(self, search: Search, x: Coordinate, y: Coordinate) -> Bool {
  found = @visibility.face(x, y).nearness.at(F32(x), F32(y))
  (found - search.track.expected(F32(x), F32(y))).abs() <= @tolerance * found
}

inline fn History.is_fresh(self, x: Coordinate, y: Coordinate) -> Bool {
  @sources[y * @width + x] != :reused
}
