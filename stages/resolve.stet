// Decides which pixels take their colors from history.

part proofs/resolve

import masks
import ./camera { Coordinate, Side }
import ./canvas { FaceId }
import ./history {
  CornerFaces, Expectations, History, Source, Window, corners_are_faces, corners_are_near,
  near_pixels_agree,
}
import ./landing { Landing, Spot, coarse_lanes, is_too_coarse, past }
import ./lanes {
  Lane, Mask, Words, all_lanes, blend, first_lanes, gather, has, lanes, lanes_where, next_lane,
  padded, spread, stretch, words,
}
import ./motion { Expectation, PackedTrack, Track, expectation_size, no_motion, steps }

// A pixel is scheduled for shading when x + y + turn is even.
pub type Turn = Int where 0 <= it <= 1

// What the cheap pass found in one row.
pub data Row { y: Coordinate, ids: [FaceId], tracks: [PackedTrack] } where ids.size <= 32_768

pub spec fn Row.track(self, x: Int) -> Track {
  Track.of(@tracks.get(@ids.get(x) else 0) else [0; 16])
}

spec fn Row.is_still(self, x: Coordinate) -> Bool {
  @track(x).expects.was_there and @track(x).warp.motion(F32(x), F32(@y)) == no_motion
}

// Whether the motion of the pixel at `x` leads to less than a pixel from (column, row), both across
// and down.
spec fn Row.lands_by(self, x: Coordinate, column: Int, row: Int) -> Bool {
  motion = @track(x).warp.motion(F32(x), F32(@y))
  ((column - x) * steps - motion.dx).abs() < steps
    and ((row - @y) * steps - motion.dy).abs() < steps
}

// Whatever the motion and depths are, a reused color was shaded in the frame before, on the same
// object, and less than a pixel from where motion leads.
spec fn Row.is_fresh(self, history: History, x: Coordinate, color: u32) -> Bool {
  opaque
  history.has_fresh(color, @track(x).expects.object) and any row in 0..history.height {
    any column in 0..history.width {
      @lands_by(x, column, row) and history.shaded(column, row, color)
    }
  }
}

// No old pixel around that place showed another object or another depth.
spec fn Row.was_seen(self, history: History, x: Coordinate) -> Bool {
  opaque
  every row in 0..history.height {
    every column in 0..history.width {
      if @lands_by(x, column, row) { history.agrees(@track(x).expects, column, row) }
    }
  }
}

// A pixel that hasn't moved gets its own old color, if that agrees and is fresh, unless its surface
// has grown around it.
spec fn Row.stays_put(self, history: History, x: Coordinate, source: Source, color: u32) -> Bool {
  opaque
  if source != :scheduled and @is_still(x) and x < history.width and @y < history.height {
    if not is_too_coarse(@track(x).warp, x, @y)
        and history.agrees(@track(x).expects, x, @y)
        and history.fresh_color(x, @y) is some(own) {
      source == :reused and color == own
    } else {
      source != :reused
    }
  }
}

// Decides each pixel's source, copies in the colors that are reused, and returns how many those
// are. The other colors are left to be shaded.
internal fn Row.reuse(
  self,
  history: History,
  turn: Turn,
  edit search: Search,
  edit sources: [Source],
  edit colors: [u32],
) -> Size {
  require sources.size == @ids.size, colors.size == @ids.size
  proved require history.has_every_face(), search.suits(history, @ids.size)
  proved require every id in @ids { id < @tracks.size }
  claim never panics
  claim terminates
  claim search.suits(history, @ids.size)

  // Each pixel gets just what a search for that pixel alone would find. The rest follows from this.
  claim every x in 0..sources.size {
    history.decides(turn, @track(x), x, @y, sources[x], colors[x])
  }

  // Just the pixels of one checkerboard are scheduled, so none of those is reused.
  claim every x in 0..sources.size { (sources[x] == :scheduled) == ((x + @y + turn) % 2 == 0) }

  claim every x in 0..sources.size { sources[x] != :reused or @is_fresh(history, x, colors[x]) }
  claim every x in 0..sources.size { sources[x] != :reused or @was_seen(history, x) }
  claim every x in 0..sources.size { @stays_put(history, x, sources[x], colors[x]) }
  claim result == sources.count_of(:reused)

  first = (@y + turn + 1) % 2
  whole = @ids.size - @ids.size % stretch
  var reused = 0, x = 0
  while x < whole {
    invariant search.suits(history, @ids.size)
    invariant x % stretch == 0 and 0 <= x <= whole
    invariant every at in 0..x {
      history.decides(turn, @track(at), at, @y, sources[at], colors[at])
    }

    invariant reused == sources[..x].count_of(:reused)

    end = min(x + part_size, whole)
    part = Part { x: x + first, y: @y, asked: all_lanes, ids: @ids[x..end], tracks: @tracks }
    reused += search.run(history, part, edit sources[x..end], edit colors[x..end])
    prove part.turn() == turn and part.x % 2 == first
    prove every at in x..end {
      history.decides(turn, @track(at), at, @y, sources[at], colors[at])
    } by {
      prove identical(part.track_at(at - x), @track(at))
      prove has(all_lanes, (at - x) % stretch / 2)
    }

    x = end
  }

  if whole < @ids.size {
    rest = @ids.size - whole
    asked = first_lanes((rest + 1 - first) / 2)
    ids = padded(@ids[whole..], rest)
    var last_sources = [Source.scheduled; stretch], last_colors = [u32(0); stretch]
    last = Part { x: whole + first, y: @y, asked, ids, tracks: @tracks }
    reused += search.run(history, last, edit last_sources, edit last_colors)
    sources[whole..].copy_from(last_sources[..rest])
    colors[whole..].copy_from(last_colors[..rest])
    prove last.turn() == turn and last.x % 2 == first
    prove every at in whole..@ids.size {
      history.decides(turn, @track(at), at, @y, sources[at], colors[at])
    } by {
      prove identical(last.track_at(at - whole), @track(at))
      prove last_sources[at - whole] == sources[at] and last_colors[at - whole] == colors[at]
    }

    prove every j in rest..stretch { last_sources[j] != :reused }

    prove last_sources[rest..].count_of(:reused) == 0
  }

  prove every at in 0..sources.size {
    @stays_put(history, at, sources[at], colors[at])
      and (sources[at] != :reused
        or (@is_fresh(history, at, colors[at]) and @was_seen(history, at)))
  } by {
    decided_pixel_keeps_rules(self, history, turn, at, sources[at], colors[at])
  }

  reused
}

// A row is searched this many pixels at a time, so that a Search stays in the fastest cache.
const part_size = 20 * stretch

// Some whole stretches of a row. Every other pixel is looked for, beginning at column `x`, which is
// the first or the second of `ids`. In each stretch, that goes only for the lanes in `asked`.
data Part { x: Size, y: Coordinate, asked: Mask, ids: [FaceId], tracks: [PackedTrack] }

// What's known of one stretch. The first five masks each have the lanes that passed one more test.
data Findings {
  had_history: Mask = 0,
  on_screen: Mask = 0,
  same_object: Mask = 0,
  same_depth: Mask = 0,
  // This test is made before those of objects and depths, but counts after them.
  fresh: Mask = 0,
  // The lanes whose history is too coarse. That's found first, but counts last.
  coarse: Mask = 0,
  // The lanes whose corners have yet to be compared one by one.
  doubtful: Mask = 0,
  is_one_face: Bool = false,
}

inline fn Findings.source(self, k: Lane) -> Source {
  if not has(@had_history, k) { return :no_history }
  if not has(@on_screen, k) { return :off_screen }
  if not has(@same_object, k) { return :other_object }
  if not has(@same_depth, k) { return :other_depth }
  if not has(@fresh, k) { return :too_old }
  if has(@coarse, k) { :too_coarse } else { :reused }
}

// Room for a search along part of a row, with an item in each list for each stretch. The search is
// made in several short passes, since a processor can overlap the stretches of those, but not of
// one long one.
pub type Search {
  findings: List<Findings>,
  landings: List<Landing>,
  expected: List<Expectations>,
  corners: List<CornerFaces>,
}
  claim @landings.size == @findings.size
    and @expected.size == @findings.size
    and @corners.size == @findings.size

// Whether it has room for a row this wide, and only refers to faces that history has.
pub spec fn Search.suits(self, history: History, width: Int) -> Bool {
  @findings.size * stretch >= min(width, part_size)
    and every corners in @corners { history.are_faces(corners) }
}

pub fn Search.new(width: Side) -> Search {
  claim result.findings.size * stretch >= min(width, part_size)
  claim every corners in result.corners { corners == [[u32(0); lanes]; 4] }

  count = min(width, part_size).ceil_div(stretch)
  Search {
    findings: List.filled(count, Findings {}),
    landings: List.filled(count, Landing {}),
    expected: List.filled(count, [[u32(0); lanes]; expectation_size]),
    corners: List.filled(count, [[u32(0); lanes]; 4]),
  }
}

fn Search.run(
  edit self,
  history: History,
  part: Part,
  edit sources: [Source],
  edit colors: [u32],
) -> Size {
  require sources.size == part.ids.size, colors.size == part.ids.size
  proved require part.is_sound(),
    history.has_every_face(),
    @suits(history, part.ids.size),
    part.ids.size <= part_size
  claim never panics
  claim @findings.size == old @findings.size and @suits(history, part.ids.size)
  claim result == sources.count_of(:reused)
  claim every at in 0..part.ids.size {
    if at % 2 != part.x % 2 or has(part.asked, at % stretch / 2) {
      history.decides(
        part.turn(),
        part.track_at(at),
        part.x - part.x % 2 + at,
        part.y,
        sources[at],
        colors[at],
      )
    } else {
      sources[at] != :reused
    }
  }

  count = part.ids.size / stretch
  edit findings = @findings[..count]
  edit landings = @landings[..count]
  edit expected = @expected[..count]
  edit corners = @corners[..count]
  follow_motion(history, part, edit findings, edit landings, edit expected)
  fetch_colors(history, part, landings, edit findings, edit corners, edit colors)
  compare_corners(history, part, landings, corners, edit expected, edit findings)

  reused = write_sources(findings, part.x % 2, edit sources)
  prove every at in 0..part.ids.size {
    if at % 2 != part.x % 2 or has(part.asked, at % stretch / 2) {
      history.decides(
        part.turn(),
        part.track_at(at),
        part.x - part.x % 2 + at,
        part.y,
        sources[at],
        colors[at],
      )
    } else {
      sources[at] != :reused
    }
  } by {
    lane_is_pixel(part, history, findings[at / stretch], at, sources[at], colors[at])
  }

  reused
}

simd fn follow_motion(
  history: History,
  part: Part,
  edit findings: [Findings],
  edit landings: [Landing],
  edit expected: [Expectations],
) {
  require landings.size == findings.size, expected.size == findings.size
  require part.ids.size == findings.size * stretch
  proved require part.is_sound()
  claim never panics
  claim every i in 0..findings.size { part.is_ready_to_fetch(history, i, findings[i], landings[i]) }
  claim every i in 0..findings.size { findings[i].is_one_face or part.is_expected(i, expected[i]) }

  for i in 0..findings.size {
    findings[i] = part.follow(history, i, edit landings[i], edit expected[i])
  }
}

// Follows the motion of stretch i. `expected` is left for later if the stretch shows one face.
inline fn Part.follow(
  self,
  history: History,
  i: Size,
  edit landed: Landing,
  edit expected: Expectations,
) -> Findings {
  proved require @is_sound(), (i + 1) * stretch <= @ids.size
  claim never panics
  claim @is_ready_to_fetch(history, i, result, landed)
  claim result.is_one_face or @is_expected(i, expected)

  ids = @ids[i * stretch..(i + 1) * stretch]
  x: Coordinate = @x + i * stretch
  is_one_face = masks.bitmask_x32(j => ids[j] != ids[0]) == 0
  var had_history = @asked, on_screen: Mask = 0, coarse: Mask = 0
  if is_one_face {
    track = @tracks[ids[0]]
    if not Track.of(track).expects.was_there { had_history = 0 }
    landing = Landing(x, @y, spread(track))
    coarse = coarse_lanes(x, @y, spread(track))
    on_screen = history.lanes_on_screen(landing)
    landed = landing
    prove every k in 0..lanes {
      identical(@expects(i, k), Track.of(track).expects)
        and landing.spot(k) == @spot(i, k)
        and has(coarse, k) == @is_coarse(i, k)
    }
  } else {
    tracks = gather(@tracks, k => ids[2 * k + @x % 2])
    had_history &= lanes_where(k => Expectation.unpack(j => tracks[j][k]).was_there)
    landing = Landing(x, @y, tracks)
    coarse = coarse_lanes(x, @y, tracks)
    on_screen = history.lanes_on_screen(landing)
    landed = landing
    for j in 0..expectation_size {
      invariant every row in 0..j {
        every k in 0..lanes { expected[row][k] == tracks[row][k] }
      }

      expected[j] = words(k => tracks[j][k])
    }

    prove every k in 0..lanes {
      identical(@track_at(@pixel(i, k)), Track.unpack(j => tracks[j][k]))
    }

    prove every k in 0..lanes {
      identical(@expects(i, k), Expectation.unpack(j => tracks[j][k]))
        and landing.spot(k) == @spot(i, k)
        and has(coarse, k) == @is_coarse(i, k)
    }
  }

  on_screen &= had_history
  found = Findings {
    had_history,
    on_screen,
    same_object: on_screen,
    same_depth: on_screen,
    coarse,
    is_one_face,
  }

  found
}

simd fn fetch_colors(
  history: History,
  part: Part,
  landings: [Landing],
  edit findings: [Findings],
  edit corners: [CornerFaces],
  edit colors: [u32],
) {
  require landings.size == findings.size, corners.size == findings.size
  require part.ids.size == findings.size * stretch, colors.size == part.ids.size
  proved require every i in 0..findings.size {
    part.is_ready_to_fetch(history, i, findings[i], landings[i])
  }

  proved require part.is_sound(), history.has_every_face()
  proved require every faces in corners { history.are_faces(faces) }
  claim never panics
  claim every faces in corners { history.are_faces(faces) }

  claim every i in 0..findings.size {
    part.is_ready_to_compare(history, i, findings[i], landings[i], corners[i])
  }

  claim every i in 0..findings.size { findings[i].is_one_face == (old findings)[i].is_one_face }
  claim every at in 0..colors.size {
    part.is_offered(history, at / stretch, at % stretch / 2, colors[at])
  }

  for i, edit found in findings {
    invariant every later in i..findings.size { findings[later] == (old findings)[later] }
    invariant every faces in corners { history.are_faces(faces) }
    invariant every done in 0..i {
      part.is_ready_to_compare(history, done, findings[done], landings[done], corners[done])
    }

    spec was = found
    var pending = found.on_screen, taken = [u32(0); lanes]
    proof begins_to_fetch(part, history, i, found, landings[i], corners[i], taken)
    while pending != 0 {
      invariant found == Findings { ..was, fresh: found.fresh, doubtful: found.doubtful }
      invariant every done in 0..i {
        part.is_ready_to_compare(history, done, findings[done], landings[done], corners[done])
      }

      invariant every k in 0..lanes {
        part.is_fetching(history, i, k, pending, found, corners[i], taken)
      }

      decreases pending

      window = history.window(landings[i], pending)
      history.prefetch_below(window)
      (fresh, offered) = history.fresh_colors(landings[i], window)
      taken = blend(window.serves, offered, taken)
      found.fresh |= fresh
      if found.is_one_face and history.shows_only(window, part.tracks[part.ids[i * stretch]]) {
        proof served_lanes_agree(part, history, i, was, landings[i], window)
      } else {
        history.find_faces(landings[i], window, edit corners[i])
        prove every k in 0..lanes {
          every corner in 0..4 { corners[i][corner][k] < history.faces.size }
        }

        found.doubtful |= window.serves
      }

      pending &= ~window.serves
    }

    proof has_fetched(part, history, i, was, found, landings[i], corners[i], taken)

    // Each color goes to the scheduled pixel beside its own too, which will be shaded over.
    colors.prefetch((i + 4) * stretch)
    colors.prefetch((i + 4) * stretch + lanes)
    for j in 0..stretch { colors[i * stretch + j] = taken[j / 2] }
  }
}

// Motion usually lands between four old pixels. All of them have to agree, since the point may have
// been hidden if any one of them shows something else.
simd fn compare_corners(
  history: History,
  part: Part,
  landings: [Landing],
  corners: [CornerFaces],
  edit expected: [Expectations],
  edit findings: [Findings],
) {
  require landings.size == findings.size,
    expected.size == findings.size,
    corners.size == findings.size
  proved require every i in 0..findings.size {
    part.is_ready_to_compare(history, i, findings[i], landings[i], corners[i])
  }

  proved require every i in 0..findings.size {
    findings[i].is_one_face or part.is_expected(i, expected[i])
  }

  proved require part.is_sound(), part.ids.size == findings.size * stretch
  proved require every faces in corners { history.are_faces(faces) }
  claim never panics
  claim every i in 0..findings.size { part.is_decided(history, i, findings[i]) }

  for i, edit found in findings {
    invariant every later in i..findings.size {
      findings[later] == (old findings)[later] and expected[later] == (old expected)[later]
    }

    part.compare(history, i, landings[i], corners[i], edit expected, edit found)
  }
}

// Compares the corners of stretch i. An item of a list would be copied in and out if it were passed
// by itself, which is slow for one as large as an item of `expected`.
inline fn Part.compare(
  self,
  history: History,
  i: Size,
  landing: Landing,
  corners: CornerFaces,
  edit expected: [Expectations],
  edit found: Findings,
) {
  require i < expected.size
  proved require @is_sound(), i * stretch < @ids.size, history.are_faces(corners)
  claim never panics
  proved require @is_ready_to_compare(history, i, found, landing, corners)
  proved require found.is_one_face or @is_expected(i, expected[i])
  claim every other in i + 1..expected.size { expected[other] == (old expected)[other] }
  claim @is_decided(history, i, found)

  if found.doubtful == 0 { return }

  if found.is_one_face {
    track = @tracks[@ids[i * stretch]]
    for j in 0..expectation_size {
      invariant every row in 0..j {
        every k in 0..lanes { expected[i][row][k] == track[row] }
      }

      expected[i][j] = [track[j]; lanes]
    }

    prove every k in 0..lanes {
      identical(Expectation.unpack(j => expected[i][j][k]), Track.of(track).expects)
    }
  }

  prove every k in 0..lanes {
    identical(Expectation.unpack(j => expected[i][j][k]), @expects(i, k))
  } by {
    unfold @is_expected(i, expected[i])
  }

  between = found.doubtful & lanes_where(k => past(landing.across[k] | landing.down[k]) != 0)
  prove every k in 0..lanes {
    if between == 0 and has(found.doubtful, k) { @spot(i, k).is_on_center() }
  } by {
    on_center(landing.across[k], landing.down[k])
    prove not has(between, k)
  }

  for corner in 0..4 {
    invariant every k in 0..lanes {
      has(found.same_depth, k)
        == (has(found.on_screen, k) and @agrees_before(history, i, k, corner))
    }

    if corner > 0 and between == 0 { return }

    (same_object, same_depth) = history.compare(landing, expected[i], corners, corner)
    prove every k in 0..lanes {
      spot = @spot(i, k)
      if has(found.on_screen, k) {
        has(same_object | ~found.doubtful, k)
            == history.has_object(@expects(i, k), spot.column(corner), spot.row(corner))
          and has((same_object & same_depth) | ~found.doubtful, k)
            == history.agrees(@expects(i, k), spot.column(corner), spot.row(corner))
      }
    }

    found.same_object &= same_object | ~found.doubtful
    found.same_depth &= (same_object & same_depth) | ~found.doubtful
  }

  proof is_decided_by_masks(self, history, i, landing, found)
}

// Returns how many pixels are reused. Those that were looked for begin with pixel `first`.
simd fn write_sources(findings: [Findings], first: Turn, edit sources: [Source]) -> Size {
  require sources.size == findings.size * stretch
  proved require every found in findings { found.is_nested() }
  claim every at in 0..sources.size {
    sources[at] == findings[at / stretch].source_at(first, at % stretch)
  }

  claim result == sources.count_of(:reused)

  var reused = 0
  for i, found in findings {
    invariant reused == sources[..i * stretch].count_of(:reused)

    reused += found.write(first, edit sources[i * stretch..(i + 1) * stretch])
  }

  reused
}

inline fn Findings.write(self, first: Turn, edit sources: [Source]) -> Size {
  require sources.size == stretch
  proved require @is_nested()
  claim every j in 0..stretch { sources[j] == @source_at(first, j) }
  claim result == sources.count_of(:reused)

  looked_for = u32(0x5555_5555) << first
  usable = @same_depth & @fresh & ~@coarse
  usual: Source = if @had_history == 0 { :no_history } else { :reused }
  for j in 0..stretch {
    sources[j] = if (looked_for >> j) & 1 != 0 { usual } else { :scheduled }
  }

  var unusual = if @had_history == 0 { 0 } else { ~usable }
  prove every k in 0..lanes { (@source(k) == :reused) == has(usable, k) }
  while unusual != 0 {
    invariant every j in 0..stretch {
      (j % 2 == first and has(unusual, j / 2)) or sources[j] == @source_at(first, j)
    }

    k = next_lane(edit unusual)
    sources[first + 2 * k] = @source(k)
  }

  prove every j in 0..stretch { sources[j] == @source_at(first, j) }
  proof counts_lanes(sources, first, usable, lanes)
  usable.count_ones()
}
