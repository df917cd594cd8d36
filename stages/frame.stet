// A finished picture, with what's known about each of its pixels.

import shading { Vec2, vec2 }
import ./camera { Coordinate, Side }
import ./history { Source }
import ./motion { steps }
import ./scene { background }
import ./visibility { Visibility }

pub type Frame {
  // What the shading function returned for each pixel, row by row from the top.
  pub colors: List<u32>,
  // How each pixel was obtained, in the same order.
  pub sources: List<Source>,
  internal visibility: Visibility,
  internal shaded: Size = 0,
}

internal fn Frame.blank(width: Side, height: Side) -> Frame {
  Frame {
    colors: List.filled(width * height, u32(0)),
    sources: List.filled(width * height, Source.no_history),
    visibility: Visibility(width, height),
  }
}

pub fn Frame.width(self) -> Side { @visibility.width }
pub fn Frame.height(self) -> Side { @visibility.height }

pub fn Frame.color(self, x: Coordinate, y: Coordinate) -> u32 { @colors[@visibility.index(x, y)] }

pub fn Frame.source(self, x: Coordinate, y: Coordinate) -> Source {
  @sources[@visibility.index(x, y)]
}

// How many times the shading function was called for this frame.
pub fn Frame.shaded_count(self) -> Size { @shaded }

// The number of the object that a pixel shows, or none for the background.
pub fn Frame.object(self, x: Coordinate, y: Coordinate) -> u32? {
  number = @visibility.face(x, y).object
  if number == background { none } else { number }
}

// This is infinite for the background.
pub fn Frame.depth(self, x: Coordinate, y: Coordinate) -> F32 {
  1 / @visibility.face(x, y).nearness.at(F32(x), F32(y))
}

// The way from a pixel's center to where the same point was in the frame before, in pixels, to the
// nearest sixteenth. It's none if that isn't known, as for a new object or a point that was behind
// the eye.
pub fn Frame.motion(self, x: Coordinate, y: Coordinate) -> Vec2? {
  motion = @visibility.motion(x, y)
  if motion.is_known() { vec2(F32(motion.dx), F32(motion.dy)) / steps } else { none }
}
