// Decides which pixels take their colors from history.

import masks
import ./camera { Coordinate, Side }
import ./canvas { FaceId }
import ./history { CornerFaces, Expectations, History, Source }
import ./landing { Landing, past }
import ./lanes {
  Lane, Mask, Words, all_lanes, gather, has, lanes, lanes_where, next_lane, padded, spread, stretch,
  words,
}
import ./motion { Expectation, PackedTrack, Track, expectation_size, no_motion, steps }

// A pixel is scheduled for shading when x + y + turn is even.
pub type Turn = Int where 0 <= it <= 1

// What the cheap pass found in one row.
pub data Row { y: Coordinate, ids: [FaceId], tracks: [PackedTrack] } where ids.size <= 32_768

spec fn Row.track(self, x: Coordinate) -> Track { Track.of(@tracks[@ids[x]]) }

spec fn Row.is_still(self, x: Coordinate) -> Bool {
  @track(x).expects.was_there and @track(x).warp.motion(F32(x), F32(@y)) == no_motion
}

// Whether the motion of the pixel at `x` leads to less than a pixel from (column, row), both across
// and down.
spec fn Row.lands_by(self, x: Coordinate, column: Int, row: Int) -> Bool {
  motion = @track(x).warp.motion(F32(x), F32(@y))
  ((column - x) * steps - motion.dx).abs() < steps
    and ((row - @y) * steps - motion.dy).abs() < steps
}

// Decides each pixel's source, copies in the colors that are reused, and returns how many those
// are. The other colors are left to be shaded.
pub fn Row.reuse(
  self,
  history: History,
  turn: Turn,
  edit search: Search,
  edit sources: [Source],
  edit colors: [u32],
) -> Size {
  require sources.size == @ids.size, colors.size == @ids.size

  // Just the pixels of one checkerboard are scheduled, so none of those is reused.
  tested claim every x in 0..sources.size {
    (sources[x] == :scheduled) == ((x + @y + turn) % 2 == 0)
  }

  // Whatever the motion and depths are, a reused color was shaded in the frame before, on the same
  // object.
  tested claim every x in 0..sources.size {
    if sources[x] == :reused { history.has_fresh(colors[x], @track(x).expects.object) }
  }

  // It was shaded less than a pixel from where motion leads.
  tested claim every x in 0..sources.size {
    if sources[x] == :reused {
      any row in 0..history.height {
        any column in 0..history.width {
          @lands_by(x, column, row) and history.shaded(column, row, colors[x])
        }
      }
    }
  }

  // Nothing is reused if any old pixel around that place showed another object or another depth.
  tested claim every x in 0..sources.size {
    if sources[x] == :reused {
      every row in 0..history.height {
        every column in 0..history.width {
          if @lands_by(x, column, row) { history.agrees(@track(x).expects, column, row) }
        }
      }
    }
  }

  // A pixel that hasn't moved gets its own old color, if that agrees and is fresh.
  tested claim every x in 0..sources.size {
    if sources[x] != :scheduled and @is_still(x) and x < history.width and @y < history.height {
      color = history.colors[@y * history.stride + x]
      if history.agrees(@track(x).expects, x, @y) and history.shaded(x, @y, color) {
        sources[x] == :reused and colors[x] == color
      } else {
        sources[x] != :reused
      }
    }
  }

  tested claim result == sources.count(source => source == :reused)

  first = (@y + turn + 1) % 2
  whole = @ids.size - @ids.size % stretch
  var reused = 0
  for x in 0..whole by part_size {
    end = min(x + part_size, whole)
    part = Part { x: x + first, y: @y, asked: all_lanes, ids: @ids[x..end], tracks: @tracks }
    reused += search.run(history, part, edit sources[x..end], edit colors[x..end])
  }

  if whole < @ids.size {
    rest = @ids.size - whole
    asked = Mask((1 << ((rest + 1 - first) / 2)) - 1)
    ids = padded(@ids[whole..], rest)
    var last_sources = [Source.scheduled; stretch], last_colors = [u32(0); stretch]
    last = Part { x: whole + first, y: @y, asked, ids, tracks: @tracks }
    reused += search.run(history, last, edit last_sources, edit last_colors)
    sources[whole..].copy_from(last_sources[..rest])
    colors[whole..].copy_from(last_colors[..rest])
  }

  reused
}

// A row is searched this many pixels at a time, so that a Search stays in the fastest cache.
const part_size = 20 * stretch

// Some whole stretches of a row. Every other pixel is looked for, beginning at column `x`, which is
// the first or the second of `ids`. In each stretch, that goes only for the lanes in `asked`.
data Part { x: Size, y: Coordinate, asked: Mask, ids: [FaceId], tracks: [PackedTrack] }

// What's known of one stretch. The first five masks each have the lanes that passed one more test.
data Findings {
  had_history: Mask = 0,
  on_screen: Mask = 0,
  same_object: Mask = 0,
  same_depth: Mask = 0,
  // This test is made before those of objects and depths, but counts after them.
  fresh: Mask = 0,
  // The lanes whose corners have yet to be compared one by one.
  doubtful: Mask = 0,
  is_one_face: Bool = false,
}

inline fn Findings.source(self, k: Lane) -> Source {
  if not has(@had_history, k) { return :no_history }
  if not has(@on_screen, k) { return :off_screen }
  if not has(@same_object, k) { return :other_object }
  if not has(@same_depth, k) { return :other_depth }
  if has(@fresh, k) { :reused } else { :too_old }
}

// Room for a search along part of a row, with an item in each list for each stretch. The search is
// made in several short passes, since a processor can overlap the stretches of those, but not of
// one long one.
pub type Search {
  findings: List<Findings>,
  landings: List<Landing>,
  expected: List<Expectations>,
  corners: List<CornerFaces>,
}

pub fn Search.new(width: Side) -> Search {
  count = min(width, part_size).ceil_div(stretch)
  Search {
    findings: List.filled(count, Findings {}),
    landings: List.filled(count, Landing {}),
    expected: List.filled(count, [[u32(0); lanes]; expectation_size]),
    corners: List.filled(count, [[u32(0); lanes]; 4]),
  }
}

fn Search.run(
  edit self,
  history: History,
  part: Part,
  edit sources: [Source],
  edit colors: [u32],
) -> Size {
  count = part.ids.size / stretch
  edit findings = @findings[..count]
  edit landings = @landings[..count]
  edit expected = @expected[..count]
  edit corners = @corners[..count]
  follow_motion(history, part, edit findings, edit landings, edit expected)
  fetch_colors(history, part, landings, edit findings, edit corners, edit colors)
  compare_corners(history, part, landings, corners, edit expected, edit findings)
  write_sources(findings, part.x % 2, edit sources)
}

simd fn follow_motion(
  history: History,
  part: Part,
  edit findings: [Findings],
  edit landings: [Landing],
  edit expected: [Expectations],
) {
  require landings.size == findings.size, expected.size == findings.size
  require part.ids.size == findings.size * stretch

  for i in 0..findings.size {
    ids = part.ids[i * stretch..(i + 1) * stretch]
    x: Coordinate = part.x + i * stretch
    is_one_face = masks.bitmask_x32(j => ids[j] != ids[0]) == 0
    var had_history = part.asked, on_screen: Mask = 0
    if is_one_face {
      track = part.tracks[ids[0]]
      if not Track.of(track).expects.was_there { had_history = 0 }
      landing = Landing(x, part.y, spread(track))
      on_screen = history.lanes_on_screen(landing)
      landings[i] = landing
    } else {
      tracks = gather(part.tracks, k => ids[2 * k + part.x % 2])
      had_history &= lanes_where(k => Expectation.unpack(j => tracks[j][k]).was_there)
      landing = Landing(x, part.y, tracks)
      on_screen = history.lanes_on_screen(landing)
      landings[i] = landing
      for j in 0..expectation_size { expected[i][j] = words(k => tracks[j][k]) }
    }

    on_screen &= had_history
    findings[i] = Findings {
      had_history,
      on_screen,
      same_object: on_screen,
      same_depth: on_screen,
      is_one_face,
    }
  }
}

simd fn fetch_colors(
  history: History,
  part: Part,
  landings: [Landing],
  edit findings: [Findings],
  edit corners: [CornerFaces],
  edit colors: [u32],
) {
  require landings.size == findings.size, corners.size == findings.size
  require part.ids.size == findings.size * stretch, colors.size == part.ids.size

  for i, edit found in findings {
    var pending = found.on_screen, taken = [u32(0); lanes]
    while pending != 0 {
      window = history.window(landings[i], pending)
      history.prefetch_below(window)
      (fresh, offered) = history.fresh_colors(landings[i], window)
      taken = words(k => if has(window.serves, k) { offered[k] } else { taken[k] })
      found.fresh |= fresh
      if not (found.is_one_face
          and history.shows_only(window, part.tracks[part.ids[i * stretch]])) {
        history.find_faces(landings[i], window, edit corners[i])
        found.doubtful |= window.serves
      }

      pending &= ~window.serves
    }

    // Each color goes to the scheduled pixel beside its own too, which will be shaded over.
    colors.prefetch((i + 4) * stretch)
    colors.prefetch((i + 4) * stretch + lanes)
    for j in 0..stretch { colors[i * stretch + j] = taken[j / 2] }
  }
}

// Motion usually lands between four old pixels. All of them have to agree, since the point may have
// been hidden if any one of them shows something else.
simd fn compare_corners(
  history: History,
  part: Part,
  landings: [Landing],
  corners: [CornerFaces],
  edit expected: [Expectations],
  edit findings: [Findings],
) {
  require landings.size == findings.size,
    expected.size == findings.size,
    corners.size == findings.size

  for i, edit found in findings {
    if found.doubtful == 0 { continue }

    if found.is_one_face {
      track = part.tracks[part.ids[i * stretch]]
      for j in 0..expectation_size { expected[i][j] = [track[j]; lanes] }
    }

    landing = landings[i]
    between = found.doubtful & lanes_where(k => past(landing.across[k] | landing.down[k]) != 0)
    for corner in 0..4 {
      if corner > 0 and between == 0 { break }

      (same_object, same_depth) = history.compare(landing, expected[i], corners[i], corner)
      found.same_object &= same_object | ~found.doubtful
      found.same_depth &= (same_object & same_depth) | ~found.doubtful
    }
  }
}

// Returns how many pixels are reused. Those that were looked for begin with pixel `first`.
simd fn write_sources(findings: [Findings], first: Turn, edit sources: [Source]) -> Size {
  require sources.size == findings.size * stretch

  looked_for = u32(0x5555_5555) << first
  var reused = 0
  for i, found in findings {
    usable = found.same_depth & found.fresh
    reused += usable.count_ones()
    usual: Source = if found.had_history == 0 { :no_history } else { :reused }
    for j in 0..stretch {
      sources[i * stretch + j] = if (looked_for >> j) & 1 != 0 { usual } else { :scheduled }
    }

    var unusual = if found.had_history == 0 { 0 } else { ~usable }
    while unusual != 0 {
      k = next_lane(edit unusual)
      sources[i * stretch + first + 2 * k] = found.source(k)
    }
  }

  reused
}
