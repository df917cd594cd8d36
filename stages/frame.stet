// A finished picture, with what's known about each of its pixels.

import shading { Vec2, vec2 }
import ./camera { Coordinate, Side }
import ./face { Face }
import ./history { Source }
import ./motion { Warp, steps }
import ./scene { background }
import ./visibility { Visibility }

pub type Frame {
  // What the shading function returned for each pixel, row by row from the top.
  pub colors: List<u32>,
  // How each pixel was obtained, in the same order.
  pub sources: List<Source>,
  internal visibility: Visibility,
  internal shaded: Size = 0,
}

internal spec fn Frame.has_size(self, width: Side, height: Side) -> Bool {
  @width() == width
    and @height() == height
    and @colors.size == width * height
    and @sources.size == @colors.size
    and @visibility.ids.size == @colors.size
}

internal spec fn Frame.has_every_face(self) -> Bool {
  @visibility.first_faces.size >= @height() and every y in 0..@height() {
    every x in 0..@width() { @visibility.has_face(x, y) }
  }
}

// The rules are stated in these terms, which the methods below are proved to read.
internal spec fn Frame.color_at(self, x: Int, y: Int) -> u32 {
  @colors.get(y * @width() + x) else 0
}

internal spec fn Frame.source_at(self, x: Int, y: Int) -> Source {
  @sources.get(y * @width() + x) else :no_history
}

internal spec fn Frame.face_at(self, x: Int, y: Int) -> Face { @visibility.face_at(x, y) }
internal spec fn Frame.warp_at(self, x: Int, y: Int) -> Warp { @visibility.warp_at(x, y) }

internal fn Frame.blank(width: Side, height: Side) -> Frame {
  Frame {
    colors: List.filled(width * height, u32(0)),
    sources: List.filled(width * height, Source.no_history),
    visibility: Visibility(width, height),
  }
}

pub fn Frame.width(self) -> Side { @visibility.width }
pub fn Frame.height(self) -> Side { @visibility.height }

pub fn Frame.color(self, x: Coordinate, y: Coordinate) -> u32 {
  claim result == @color_at(x, y)

  @colors[@visibility.index(x, y)]
}

pub fn Frame.source(self, x: Coordinate, y: Coordinate) -> Source {
  claim result == @source_at(x, y)

  @sources[@visibility.index(x, y)]
}

// How many times the shading function was called for this frame.
pub fn Frame.shaded_count(self) -> Size { @shaded }

// The number of the object that a pixel shows, or none for the background.
pub fn Frame.object(self, x: Coordinate, y: Coordinate) -> u32? {
  claim (result else background) == @face_at(x, y).object and result != background

  number = @visibility.face(x, y).object
  if number == background { none } else { number }
}

// This is infinite for the background.
pub fn Frame.depth(self, x: Coordinate, y: Coordinate) -> F32 {
  claim identical(result, 1 / @face_at(x, y).nearness.at(F32(x), F32(y)))

  1 / @visibility.face(x, y).nearness.at(F32(x), F32(y))
}

// The way from a pixel's center to where the same point was in the frame before, in pixels, to the
// nearest sixteenth. It's none if that isn't known, as for a new object or a point that was behind
// the eye.
pub fn Frame.motion(self, x: Coordinate, y: Coordinate) -> Vec2? {
  spec exact = @warp_at(x, y).motion(F32(x), F32(y))
  claim (result is not none) == exact.is_known()
  claim if result is some(way) { identical(way, vec2(F32(exact.dx), F32(exact.dy)) / steps) }

  motion = @visibility.motion(x, y)
  if motion.is_known() { vec2(F32(motion.dx), F32(motion.dy)) / steps } else { none }
}
