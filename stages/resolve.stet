// Decides which pixels take their colors from history.

import ./camera { Coordinate }
import ./canvas { FaceId }
import ./describe { Details }
import ./face { Face, PackedFace }
import ./history { Finding, History, Search, Source }
import ./motion { Track }

// A pixel is scheduled for shading when x + y + turn is even.
pub type Turn = Int where 0 <= it <= 1

// What the cheap pass found in one row.
pub data Row { y: Coordinate, ids: [FaceId], faces: [PackedFace], details: read Details }
  where ids.size <= 32_768

// Decides each pixel's source, and copies in the colors that are reused.
pub fn Row.reuse(self, history: History, turn: Turn, edit sources: [Source], edit colors: [u32]) {
  require sources.size == @ids.size, colors.size == @ids.size

  // Just the pixels of one checkerboard are scheduled, so none of those is reused.
  tested claim every x in 0..sources.size {
    (sources[x] == :scheduled) == ((x + @y + turn) % 2 == 0)
  }

  // Each of the others is reused exactly if history has a color for it, and gets that color.
  tested claim every x in 0..sources.size {
    if sources[x] != :scheduled {
      records(@look_up(history, x), history, sources[x], colors[x])
    }
  }

  // Whatever the motion and depths are, a reused color was shaded in the frame before, on the same
  // object.
  tested claim every x in 0..sources.size {
    if sources[x] == :reused {
      history.has_fresh(colors[x], Face.of(@faces[@ids[x]]).object)
    }
  }

  sources.fill(:scheduled)
  var x = (@y + turn + 1) % 2
  while x < sources.size {
    match @look_up(history, x) {
      :usable(column, row) => {
        sources[x] = :reused
        colors[x] = history.colors[row * history.width + column]
      }
      :rejected(reason) => sources[x] = reason
    }

    x += 2
  }
}

spec fn records(finding: Finding, history: History, source: Source, color: u32) -> Bool {
  match finding {
    :usable(x, y) => source == :reused and history.colors.get(y * history.width + x) == color
    :rejected(reason) => source == reason
  }
}

inline fn Row.look_up(self, history: History, x: Coordinate) -> Finding {
  require x < @ids.size

  track = Track.of(@details.tracks[@ids[x]])
  if not track.was_there { return :rejected(:no_history) }

  history.find(Search { x, y: @y, motion: track.warp.motion(F32(x), F32(@y)), track })
}
