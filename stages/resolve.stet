// The costly pass, which gives each pixel a color, from history where it can.

import ./camera { Coordinate }
import ./geometry { Geometry }
import ./history { History, Search, Source }
import ./motion { Motion }
import ./pixel { Pixel, Rays }
import ./plane { Plane }

// A pixel is scheduled for shading when x + y + turn is even.
pub type Turn = Int where 0 <= it <= 1

// What the cheap pass found in one row. Each slice has an item for each pixel.
pub data Row { y: Coordinate, nearness: [F32], motions: [Motion], faces: [u32] }
  where faces.size <= 32_768 and nearness.size == faces.size and motions.size == faces.size

// Decides each pixel's source, and copies in the colors that are reused.
pub fn Row.reuse(
  self,
  geometry: Geometry,
  history: History,
  turn: Turn,
  edit sources: [Source],
  edit colors: [u32],
) {
  require sources.size == @faces.size, colors.size == @faces.size

  sources.fill(:scheduled)
  for x in (@y + turn + 1) % 2..sources.size by 2 {
    face = geometry.face(@faces[x])
    nearness = match face.past {
      :moved(warp) => warp.nearness
      :still => Plane.flat(@nearness[x])
      :unseen => {
        sources[x] = :no_history
        continue
      }
    }

    match history.find(Search { x, y: @y, motion: @motions[x], object: face.object, nearness }) {
      :usable(column, row) => {
        sources[x] = :reused
        colors[x] = history.colors[row * history.width + column]
      }
      :rejected(reason) => sources[x] = reason
    }
  }
}

// Shades each pixel that wasn't reused.
pub fn Row.shade<E>(
  self,
  geometry: Geometry,
  rays: Rays,
  sources: [Source],
  edit colors: [u32],
  shade: pure fn(Pixel) -> u32 fails E,
) fails E {
  require sources.size == @faces.size, colors.size == @faces.size

  for x, source in sources {
    if source != :reused {
      colors[x] = shade(rays.pixel(x, @y, geometry.face(@faces[x]), @nearness[x]))
    }
  }
}
