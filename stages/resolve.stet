// The costly pass, which gives each pixel a color, from history where it can.

import ./camera { Coordinate }
import ./geometry { Geometry }
import ./history { Finding, History, Search, Source }
import ./motion { Motion }
import ./pixel { Pixel, Rays }
import ./plane { Plane }

// A pixel is scheduled for shading when x + y + turn is even.
pub type Turn = Int where 0 <= it <= 1

// What the cheap pass found in one row. Each slice has an item for each pixel.
pub data Row { y: Coordinate, nearness: [F32], motions: [Motion], faces: [u32] }
  where faces.size <= 32_768 and nearness.size == faces.size and motions.size == faces.size

// Decides each pixel's source, and copies in the colors that are reused.
pub fn Row.reuse(
  self,
  geometry: Geometry,
  history: History,
  turn: Turn,
  edit sources: [Source],
  edit colors: [u32],
) {
  require sources.size == @faces.size, colors.size == @faces.size

  // Just the pixels of one checkerboard are scheduled, so none of those is reused.
  claim every x in 0..sources.size { (sources[x] == :scheduled) == ((x + @y + turn) % 2 == 0) }

  // Each of the others is reused exactly if history has a color for it, and gets that color.
  claim every x in 0..sources.size {
    if sources[x] != :scheduled {
      records(@look_up(geometry, history, x), history, sources[x], colors[x])
    }
  }

  // Whatever the motion and depths are, a reused color was shaded in the frame before, on the same
  // object.
  claim every x in 0..sources.size {
    if sources[x] == :reused {
      history.has_fresh(colors[x], geometry.face(@faces[x]).object)
    }
  }

  sources.fill(:scheduled)
  var x = (@y + turn + 1) % 2
  while x < sources.size {
    invariant (x + @y + turn) % 2 == 1

    match @look_up(geometry, history, x) {
      :usable(column, row) => {
        sources[x] = :reused
        colors[x] = history.colors[row * history.width + column]
      }
      :rejected(reason) => sources[x] = reason
    }

    x += 2
  }
}

spec fn records(finding: Finding, history: History, source: Source, color: u32) -> Bool {
  match finding {
    :usable(x, y) => source == :reused and history.colors.get(y * history.width + x) == color
    :rejected(reason) => source == reason
  }
}

inline fn Row.look_up(self, geometry: Geometry, history: History, x: Coordinate) -> Finding {
  require x < @faces.size

  face = geometry.face(@faces[x])
  nearness = match face.past {
    :moved(warp) => warp.nearness
    // The pixel's own nearness, unlike its face's plane, is sure to equal what it was.
    :still => Plane.flat(@nearness[x])
    :unseen => return :rejected(:no_history)
  }

  history.find(Search { x, y: @y, motion: @motions[x], object: face.object, nearness })
}

// Shades each pixel that wasn't reused.
pub fn Row.shade<E>(
  self,
  geometry: Geometry,
  rays: Rays,
  sources: [Source],
  edit colors: [u32],
  shade: pure fn(Pixel) -> u32 fails E,
) fails E {
  require sources.size == @faces.size, colors.size == @faces.size
  claim every x in 0..colors.size {
    if sources[x] == :reused { colors[x] == (old colors)[x] }
  }

  for x, source in sources {
    if source != :reused {
      colors[x] = shade(rays.pixel(x, @y, geometry.face(@faces[x]), @nearness[x]))
    }
  }
}
