// Decides which pixels take their colors from history.

import hint
import masks
import ./camera { Coordinate }
import ./canvas { FaceId }
import ./history { Findings, History, Search, Source }
import ./lanes { Mask, all_lanes, gather, has, lanes, next_lane, spread, stretch, padded, words }
import ./motion { PackedTrack, Track }

// A pixel is scheduled for shading when x + y + turn is even.
pub type Turn = Int where 0 <= it <= 1

// What the cheap pass found in one row.
pub data Row { y: Coordinate, ids: [FaceId], tracks: [PackedTrack] } where ids.size <= 32_768

// Decides each pixel's source, copies in the colors that are reused, and returns how many those
// are. The other colors are left to be shaded.
pub fn Row.reuse(
  self,
  history: History,
  turn: Turn,
  edit sources: [Source],
  edit colors: [u32],
) -> Size {
  require sources.size == @ids.size, colors.size == @ids.size

  // Just the pixels of one checkerboard are scheduled, so none of those is reused.
  tested claim every x in 0..sources.size {
    (sources[x] == :scheduled) == ((x + @y + turn) % 2 == 0)
  }

  // Whatever the motion and depths are, a reused color was shaded in the frame before, on the same
  // object.
  tested claim every x in 0..sources.size {
    if sources[x] == :reused {
      history.has_fresh(colors[x], Track.of(@tracks[@ids[x]]).expects.object)
    }
  }

  tested claim result == sources.count(source => source == :reused)

  first = (@y + turn + 1) % 2
  whole = @ids.size - @ids.size % stretch
  var reused = @reuse_stretches(
    history,
    first,
    all_lanes,
    @ids[..whole],
    edit sources[..whole],
    edit colors[..whole],
  )
  if whole < @ids.size {
    rest = @ids.size - whole
    asked = Mask((1 << ((rest + 1 - first) / 2)) - 1)
    var last_sources = [Source.scheduled; stretch], last_colors = [u32(0); stretch]
    reused += @reuse_stretches(
      history,
      whole + first,
      asked,
      padded(@ids[whole..], rest),
      edit last_sources,
      edit last_colors,
    )
    sources[whole..].copy_from(last_sources[..rest])
    colors[whole..].copy_from(last_colors[..rest])
  }

  reused
}

// The first pixel to look for is in column `start`, and is the first or the second of `ids`.
simd fn Row.reuse_stretches(
  self,
  history: History,
  start: Coordinate,
  asked: Mask,
  ids: [FaceId],
  edit sources: [Source],
  edit colors: [u32],
) -> Size {
  require sources.size == ids.size, colors.size == ids.size

  first = start % 2
  looked_up = u32(0x5555_5555) << first
  var reused = 0, x = 0
  while x + stretch <= ids.size {
    findings = if masks.bitmask_x32(j => ids[x + j] != ids[x]) == 0 {
      history.find(Search { x: start + x, y: @y, asked, tracks: spread(@tracks[ids[x]]) })
    } else {
      @find_mixed(history, start + x, asked, ids[x + first..x + first + stretch - 1])
    }

    sources.prefetch(x + 4 * stretch)
    colors.prefetch(x + 4 * stretch)
    colors.prefetch(x + 4 * stretch + lanes)
    reused += findings.usable.count_ones()
    usual: Source = if findings.had_history == 0 { :no_history } else { :reused }
    for j in 0..stretch {
      sources[x + j] = if (looked_up >> j) & 1 != 0 { usual } else { :scheduled }
    }

    for j in 0..stretch { colors[x + j] = findings.colors[j / 2] }
    var unusual = if findings.had_history == 0 { 0 } else { ~findings.usable }
    while unusual != 0 {
      k = next_lane(edit unusual)
      sources[x + first + 2 * k] = findings.source(k)
    }

    x += stretch
  }

  reused
}

// Lane k shows the face `ids[2 * k]`.
simd fn Row.find_mixed(
  self,
  history: History,
  x: Coordinate,
  asked: Mask,
  ids: [FaceId],
) -> Findings {
  require ids.size == stretch - 1

  hint.no_inline()
  history.find(Search { x, y: @y, asked, tracks: gather(@tracks, k => ids[2 * k]) })
}
