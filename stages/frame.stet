// A finished picture, with what's known about each of its pixels.

import ./camera { Coordinate, Side }
import ./scene { background }
import ./visibility { Visibility }

pub type Frame {
  // What the shading function returned for each pixel, row by row from the top.
  pub colors: List<u32>,
  internal visibility: Visibility,
}

internal fn Frame.blank(width: Side, height: Side) -> Frame {
  Frame { colors: List.filled(width * height, u32(0)), visibility: Visibility(width, height) }
}

pub fn Frame.width(self) -> Side { @visibility.width }
pub fn Frame.height(self) -> Side { @visibility.height }

pub fn Frame.color(self, x: Coordinate, y: Coordinate) -> u32 { @colors[@index(x, y)] }

// The number of the object that a pixel shows, or none for the background.
pub fn Frame.object(self, x: Coordinate, y: Coordinate) -> u32? {
  number = @visibility.objects[@index(x, y)]
  if number == background { none } else { number }
}

// This is infinite for the background.
pub fn Frame.depth(self, x: Coordinate, y: Coordinate) -> F32 {
  1 / @visibility.nearness[@index(x, y)]
}

fn Frame.index(self, x: Coordinate, y: Coordinate) -> Size {
  require x < @width(), y < @height()

  y * @width() + x
}
