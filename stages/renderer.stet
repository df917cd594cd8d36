// Draws one frame after another, and keeps what the next one needs.

part films, proofs/checked, proofs/renderer

import parallel
import ./camera { Camera, Coordinate, Side, View }
import ./canvas { FaceId, band_rows, is_in_row }
import ./describe { Details, expects_itself, facet_of, is_described, track_of }
import ./draw
import ./face { Face, PackedFace }
import ./frame { Frame }
import ./geometry { Geometry, Pose, was_drawn_as }
import ./history { History, Source, Tolerance, corners_are_near, near_is_a_corner }
import ./landing { Spot, is_too_coarse }
import ./lanes { is_padded, padded, stretch }
import ./motion { Expectation, Track, Warp, steps }
import ./neighbors { ColorCheck, ColorTolerance, is_checkable, is_rejected }
import ./numbers { NumberPair, RenumberError, are_distinct, check_pairs, gives_up, is_repeated }
import ./paint { Painter, are_counted, counts_one_more, is_rows_later, reused_in_chunk, total }
import ./pixel { Pixel, Rays }
import ./resolve { Turn }
import ./rules {
  color_for, fits_in, is_drawn, is_its_color, is_other_color, shows_depth, shows_object, source_for,
  was_shaded,
}
import ./scene { Object, SceneError }
import ./shade as shading { Shader, Visible, has_stray, is_shaded, pixel_at }
import ./visibility { Visibility }

pub type Renderer {
  depth_tolerance: Tolerance,
  color_tolerance: ColorTolerance?,
  latest: Frozen<Frame>,
  // The next frame is drawn here, and only becomes `latest` once it's complete.
  spare: Frozen<Frame>,
  // The scene as `latest` saw it. While this is none, nothing is reused.
  pose: Pose? = none,
  turn: Turn = 0,
}
  claim @latest.has_size(@latest.width(), @latest.height())
    and @spare.has_size(@latest.width(), @latest.height())
  claim @latest.has_every_face()
  // The pixels that the last frame reused are all among those that the next will shade.
  claim reuses_only(@latest.value, @turn)

spec fn reuses_only(frame: Frame, turn: Turn) -> Bool {
  every y in 0..frame.height() {
    every x in 0..frame.width() { frame.source_at(x, y) != :reused or (x + y + turn) % 2 == 0 }
  }
}

// History is rejected if its depth is off by more than `depth_tolerance`, as a fraction of the
// depth. For `color_tolerance`, see `set_color_tolerance`.
pub fn Renderer.new(
  width: Side,
  height: Side,
  depth_tolerance: Tolerance = 0.001,
  color_tolerance: ColorTolerance? = none,
) -> Renderer {
  claim result.pose is none and result.latest.has_size(width, height)
  claim identical(result.depth_tolerance, depth_tolerance)
  claim result.color_tolerance == color_tolerance

  Renderer {
    depth_tolerance,
    color_tolerance,
    latest: Frozen.of(Frame.blank(width, height)),
    spare: Frozen.of(Frame.blank(width, height)),
  }
}

// Has the next frame shaded in full. Call it at a cut, or when the lighting changes all at once.
pub fn Renderer.forget_history(edit self) {
  claim identical(self, Renderer { ..old self, pose: none })

  @pose = none
}

// With a tolerance, history is also rejected if any byte of its color is further than that from a
// neighboring pixel's, unless the pixel hasn't moved and that neighbor hasn't changed. With none,
// colors aren't compared. Either way, history is kept.
pub fn Renderer.set_color_tolerance(edit self, tolerance: ColorTolerance?) {
  claim identical(self, Renderer { ..old self, color_tolerance: tolerance })

  @color_tolerance = tolerance
}

// Says which objects have changed their numbers since the last frame, so that they keep their
// history. The pairs apply all at once, and one does nothing if history has no object with its old
// number. An object whose number is taken, and that isn't given another, loses its history.
pub fn Renderer.renumber(edit self, pairs: [NumberPair]) fails RenumberError {
  spec was = old self

  claim succeeds == are_distinct(pairs)
  claim if fails failure { is_repeated(pairs, failure) and identical(self, was) }

  // The last frame, the turn and the tolerances stay as they are.
  claim identical(self, Renderer { ..was, pose: @pose })
  claim (@pose is none) == (was.pose is none)
  claim if succeeds and was.pose is some(before) and @pose is some(after) {
    after.follows(before, pairs)
  }

  check_pairs(pairs)
  if edit @pose is some(pose) { pose.renumber(pairs) }
}

// Draws the next frame. `shade` returns a pixel's color, as any 32 bits that you like, and is
// called on all cores, in no fixed order. The frame never changes, so keep it as long as you like.
// If this fails, the next call carries on from the last frame that succeeded.
pub fn Renderer.render<E>(
  edit self,
  camera: Camera,
  objects: [Object],
  shade: pure fn(Pixel) -> u32 fails E,
) -> Frozen<Frame> fails SceneError | E {
  spec was = old self
  spec last = was.latest.value
  spec seen = View(camera, last.width(), last.height())

  // It only refuses a scene that's at fault. Any other failure is the shading function's.
  claim (fails SceneError) == not scene.is_valid(objects)

  // A frame that fails leaves the history as it was, and one that succeeds is the next history.
  claim if fails { identical(self, Renderer { ..was, spare: @spare }) }
  claim if succeeds {
    identical(@latest, result)
      and (@pose is some(pose) and pose.is_of(seen, objects))
      and @turn == 1 - was.turn
      and identical(@depth_tolerance, was.depth_tolerance)
      and @color_tolerance == was.color_tolerance
  }

  claim if succeeds { result.has_size(last.width(), last.height()) }

  // Just the pixels of one checkerboard are scheduled. The turn changes, so it alternates.
  claim if succeeds {
    every y in 0..last.height() {
      every x in 0..last.width() {
        (result.source_at(x, y) == :scheduled) == ((x + y + was.turn) % 2 == 0)
      }
    }
  }

  // A pixel that isn't marked as reused holds what `shade` returns for it.
  claim if succeeds {
    every y in 0..last.height() {
      every x in 0..last.width() {
        result.source_at(x, y) == :reused
          or is_its_color(seen, objects, result.face_at(x, y), x, y, result.color_at(x, y), shade)
      }
    }
  }

  // A reused color was shaded in the last frame, less than a pixel from where motion leads. Every
  // old pixel that close showed the same object, by the number that it had then, at a depth that
  // agrees.
  claim if succeeds {
    every y in 0..last.height() {
      every x in 0..last.width() {
        face = result.face_at(x, y)
        spot = Spot.of(result.warp_at(x, y), x, y)
        expects = track_of(seen, objects, was.pose, face).expects
        if result.source_at(x, y) == :reused {
          was.pose is not none
            and result.color_at(x, y) == color_for(last, spot)
            and was_shaded(last, spot, result.color_at(x, y))
            and was_drawn_as(was.pose, face.object, expects.object)
            and shows_object(last, spot, expects.object)
            and shows_depth(last, spot, expects, was.depth_tolerance)
        }
      }
    }
  }

  // No color is reused where the frame's own motion says that its surface has grown over twice as
  // large.
  claim if succeeds {
    every y in 0..last.height() {
      every x in 0..last.width() {
        result.source_at(x, y) != :reused or not is_too_coarse(result.warp_at(x, y), x, y)
      }
    }
  }

  // With a color tolerance, no reused color differs from a neighbor's, unless its pixel hasn't
  // moved and that neighbor hasn't changed.
  claim if succeeds and was.color_tolerance is some(tolerance) {
    every y in 0..last.height() {
      every x in 0..last.width() {
        result.source_at(x, y) != :reused or fits_in(result.value, last, tolerance, x, y)
      }
    }
  }

  // A pixel that isn't scheduled is reused if its history is usable, and otherwise the map says why
  // it isn't. Its color is the last reason, and only if there's a tolerance.
  claim if succeeds {
    every y in 0..last.height() {
      every x in 0..last.width() {
        track = track_of(seen, objects, was.pose, result.face_at(x, y))
        spot = Spot.of(track.warp, x, y)
        unchecked = source_for(
          last,
          spot,
          track.expects,
          was.depth_tolerance,
          is_too_coarse(track.warp, x, y),
        )
        is_wrong = unchecked == :reused
          and was.color_tolerance is some(tolerance)
          and is_other_color(result.value, last, tolerance, x, y, color_for(last, spot))
        identical(result.warp_at(x, y), track.warp)
          and (result.source_at(x, y) == :scheduled
            or result.source_at(x, y) == if is_wrong { :other_color } else { unchecked })
      }
    }
  }

  // What a pixel shows doesn't depend on earlier frames.
  claim if succeeds {
    every y in 0..last.height() {
      every x in 0..last.width() { is_drawn(seen, objects, x, y, result.face_at(x, y)) }
    }
  }

  // The count agrees with the map.
  claim if succeeds {
    result.shaded_count() == result.sources.size - result.sources.count_of(:reused)
  }

  scene.check_objects(objects)
  view = View(camera, @latest.width(), @latest.height())
  geometry = Geometry(view, objects)
  padding = Padding(@latest.value)
  history = padding.history(@latest.value, @depth_tolerance)
  job = Job { geometry, before: @pose, history, turn: @turn, rays: Rays(view) }
  faces = @spare.edit_value(next => job.draw(edit next, shade))
  spec painted = @spare.value
  prove every y in 0..view.height {
    every x in 0..view.width { was.is_next(view, objects, painted, x, y, shade) }
  } by {
    follows_the_rule(was, job, painted, x, y, shade)
  }

  if @color_tolerance is some(tolerance) {
    @spare.edit_value(next => job.check_colors(faces, @latest.value, tolerance, edit next, shade))
  }

  prove every y in 0..view.height {
    every x in 0..view.width { was.is_final(view, objects, @spare.value, x, y, shade) }
  } by {
    follows_the_check(was, view, objects, painted, @spare.value, x, y, shade)
  }

  swap(edit @latest, edit @spare)
  @pose = Pose(view, objects)
  @turn = 1 - @turn
  @latest
}

// The rows of a frame that's narrower than a stretch, filled out to one. For any other, it's empty.
data Padding { ids: List<FaceId> = [], sources: List<Source> = [], colors: List<u32> = [] }

fn Padding.new(frame: Frame) -> Padding {
  proved require frame.has_size(frame.width(), frame.height())
  claim result.is_of(frame)

  width = frame.width()
  if width >= stretch { return Padding {} }

  Padding {
    ids: padded(frame.visibility.ids, width),
    sources: padded(frame.sources, width),
    colors: padded(frame.colors, width),
  }
}

fn Padding.history(self, frame: Frame, tolerance: Tolerance) -> History {
  from self, frame
  proved require frame.has_size(frame.width(), frame.height()),
    frame.has_every_face(),
    @is_of(frame)
  claim never panics
  claim result.has_every_face()
  claim identical(result.tolerance, tolerance) and mirrors(result, frame)

  Visibility { width, height, ids, faces, first_faces, .. } = frame.visibility
  is_narrow = width < stretch
  history = History {
    width,
    height,
    stride: max(width, stretch),
    ids: if is_narrow { @ids[..] } else { ids[..] },
    sources: if is_narrow { @sources[..] } else { frame.sources[..] },
    colors: if is_narrow { @colors[..] } else { frame.colors[..] },
    faces,
    first_faces,
    tolerance,
  }

  history
}

// What's the same for all of a frame's bands.
data Job { geometry: read Geometry, before: read Pose?, history: History, turn: Turn, rays: Rays }

// Draws the bands on all cores, and returns each one's faces. If this fails, `next` may be partly
// drawn.
fn Job.draw<E>(
  self,
  edit next: Frame,
  shade: pure fn(Pixel) -> u32 fails E,
) -> List<List<PackedFace>> fails E {
  spec view = @geometry.view
  proved require @is_whole(), next.has_size(view.width, view.height)
  claim next.has_size(view.width, view.height)
  claim if succeeds { next.has_every_face() and has_bands(next.visibility, result) }
  claim if succeeds {
    next.shaded == next.sources.size - next.sources.count_of(:reused)
  }

  claim if succeeds {
    every y in 0..view.height {
      every x in 0..view.width {
        @is_right(
          x,
          y,
          next.face_at(x, y),
          next.warp_at(x, y),
          next.source_at(x, y),
          next.color_at(x, y),
          shade,
        )
      }
    }
  }

  rows = band_rows(@geometry.view.width)
  size = rows * @geometry.view.width
  var reused: List<Size?> = List.filled(@geometry.bands.size, none)
  var faces = List.filled(reused.size, List<PackedFace>())
  proof bands_cover(view.width, view.height, rows, reused.size)
  next.visibility.warps.grow_to(reused.size, [])
  edit warps = next.visibility.warps[..]
  edit ids = next.visibility.ids[..]
  edit sources = next.sources[..]
  edit colors = next.colors[..]
  parallel.each_index(reused.size, band => {
    invariant every at in 0..ids.size {
      reused[at / size] is none
        or @is_right_at(
          at,
          ids[at],
          faces[at / size],
          warps[at / size],
          sources[at],
          colors[at],
          shade,
        )
    }

    spec (counts, was) = (reused, sources)
    proof band_is_rows(view.width, view.height, rows, band)
    edit band_ids = ids.chunk_up_to(band, size)
    edit band_sources = sources.chunk_up_to(band, size)
    edit band_colors = colors.chunk_up_to(band, size)
    reused[band] = @draw_band(
      band,
      edit band_ids,
      edit faces[band],
      edit warps[band],
      edit band_sources,
      edit band_colors,
      shade,
    )

    proof counts_one_more(counts, was, sources, band, size)
    prove reused[band] == reused_in_chunk(sources, band, size)
  })

  next.shaded = next.colors.size - total(reused, next.sources, size)
  next.visibility.set_faces(faces)
  prove every y in 0..view.height {
    every x in 0..view.width {
      next.visibility.has_face(x, y)
        and @is_right(
          x,
          y,
          next.face_at(x, y),
          next.warp_at(x, y),
          next.source_at(x, y),
          next.color_at(x, y),
          shade,
        )
    }
  } by {
    (at, band) = (y * view.width + x, y / rows)
    is_in_band(view.width, view.height, rows, x, y)
    prove @is_right_at(
      at,
      next.visibility.ids[at],
      faces[band],
      next.visibility.warps[band],
      next.sources[at],
      next.colors[at],
      shade,
    )
    prove identical(next.face_at(x, y), Face.of(faces[band][next.visibility.ids[at]]))
  }

  // Each id is within its own band's faces. Without this step, the proof takes half as long again.
  prove every at in 0..next.visibility.ids.size {
    next.visibility.ids[at] < faces[at / size].size
  } by {
    unfold @is_right_at(
      at,
      next.visibility.ids[at],
      faces[at / size],
      next.visibility.warps[at / size],
      next.sources[at],
      next.colors[at],
      shade,
    )
  }

  faces
}

// A band is painted as soon as it has been rasterized, while its faces are still in the cache.
// Returns how many of its pixels were reused.
fn Job.draw_band<E>(
  self,
  band: Size,
  edit ids: [FaceId],
  edit faces: List<PackedFace>,
  edit warps: List<Warp>,
  edit sources: [Source],
  edit colors: [u32],
  shade: pure fn(Pixel) -> u32 fails E,
) -> Size fails E {
  require sources.size == ids.size, colors.size == ids.size
  spec size = band_rows(@geometry.view.width) * @geometry.view.width
  proved require @is_whole()
  claim if succeeds { result == sources.count_of(:reused) }
  claim if succeeds {
    every at in 0..ids.size {
      @is_right_at(band * size + at, ids[at], faces, warps, sources[at], colors[at], shade)
    }
  }

  width = @geometry.view.width
  top = band * band_rows(width)
  canvas = draw.draw_band(@geometry, band)
  spec drawn = canvas
  faces = canvas.finish(edit ids)
  details = Details(@geometry, @before, faces)
  @history.prefetch_faces(top, top + band_rows(width))
  painter = Painter { rays: @rays, history: @history, turn: @turn, width, faces, details }
  reused = painter.paint(top, ids, edit sources, edit colors, shade)
  details.copy_warps(edit warps)
  prove every at in 0..ids.size {
    @is_right_at(band * size + at, ids[at], faces, warps, sources[at], colors[at], shade)
  } by {
    (x, y, id) = (at % width, top + at / width, ids[at])
    prove at / width < drawn.rows
    is_in_row(y, band_rows(width), band)
    prove id == drawn.id_at(x, y % band_rows(width))
    prove is_drawn(@geometry.view, @geometry.objects, x, y, Face.of(faces[id]))

    prove details.describes(@geometry, @before, faces, id)
    painted_is_right(self, painter, top, at, id, warps[id], sources[at], colors[at], shade)
  }

  reused
}

// Shades the pixels that the color check rejects. This waits until every band has been drawn, since
// a neighbor may be in the next band, and since any other pixel's failure comes first.
fn Job.check_colors<E>(
  self,
  faces: [List<PackedFace>],
  last: Frame,
  tolerance: ColorTolerance,
  edit next: Frame,
  shade: pure fn(Pixel) -> u32 fails E,
) fails E {
  spec view = @geometry.view
  spec painted = old next
  proved require @is_whole(),
    next.has_size(view.width, view.height),
    has_bands(next.visibility, faces)
  proved require is_checkable(next, last, @turn)
  claim next.has_size(view.width, view.height) and identical(next.visibility, painted.visibility)
  claim if succeeds {
    next.shaded == next.sources.size - next.sources.count_of(:reused)
  }

  claim if succeeds {
    every y in 0..view.height {
      every x in 0..view.width {
        is_checked(view, @geometry.objects, painted, last, tolerance, next, x, y, shade)
      }
    }
  }

  rows = band_rows(@geometry.view.width)
  size = rows * @geometry.view.width
  rejected = ColorCheck { frame: next, last, turn: @turn, tolerance }.rejected()
  var reused: List<Size?> = List.filled(faces.size, none)
  proof bands_cover(view.width, view.height, rows, reused.size)
  ids = next.visibility.ids[..]
  edit sources = next.sources[..]
  edit colors = next.colors[..]
  parallel.each_index(reused.size, band => {
    invariant every later in band..reused.size { reused[later] is none }
    invariant are_counted(reused, sources, size)
    invariant every at in band * size..ids.size {
      sources[at] == painted.sources[at] and colors[at] == painted.colors[at]
    }

    invariant every at in 0..ids.size {
      reused[at / size] is none
        or @is_reshaded(
          at,
          has_stray(rejected[at / size], at % size),
          ids[at],
          faces[at / size],
          (painted.sources[at], painted.colors[at]),
          (sources[at], colors[at]),
          shade,
        )
    }

    proof band_is_rows(view.width, view.height, rows, band)
    edit band_sources = sources.chunk_up_to(band, size)
    edit band_colors = colors.chunk_up_to(band, size)
    reused[band] = @reshade_band(
      band,
      rejected[band],
      ids.chunk_up_to(band, size),
      faces[band],
      edit band_sources,
      edit band_colors,
      shade,
    )
  })

  next.shaded = next.colors.size - total(reused, next.sources, size)
  prove every y in 0..view.height {
    every x in 0..view.width {
      is_checked(view, @geometry.objects, painted, last, tolerance, next, x, y, shade)
    }
  } by {
    is_in_band(view.width, view.height, rows, x, y)
    reshaded_is_checked(self, faces, rejected, painted, last, tolerance, next, x, y, shade)
  }
}

// Returns how many of the band's pixels are still reused.
fn Job.reshade_band<E>(
  self,
  band: Size,
  rejected: List<u16>,
  ids: [FaceId],
  faces: [PackedFace],
  edit sources: [Source],
  edit colors: [u32],
  shade: pure fn(Pixel) -> u32 fails E,
) -> Size fails E {
  require sources.size == ids.size, colors.size == ids.size
  spec size = band_rows(@geometry.view.width) * @geometry.view.width
  proved require @is_whole(),
    ids.size <= size,
    band * size + ids.size <= 32_768 * @geometry.view.width
  proved require (every id in ids { id < faces.size }), every at in rejected { at < ids.size }
  claim if succeeds { result == sources.count_of(:reused) }
  claim if succeeds {
    every at in 0..ids.size {
      @is_reshaded(
        band * size + at,
        has_stray(rejected, at),
        ids[at],
        faces,
        ((old sources)[at], (old colors)[at]),
        (sources[at], colors[at]),
        shade,
      )
    }
  }

  if rejected.is_empty() { return count_reused(sources) }

  // Working these out again saves keeping every band's until the frame's end.
  details = Details(@geometry, none, faces)
  width = @geometry.view.width
  visible = Visible {
    rays: @rays,
    width,
    top: band * band_rows(width),
    ids,
    faces,
    facets: details.facets,
  }

  var shader = Shader(rejected)
  shader.shade_strays(visible, edit colors, shade) catch failure {
    // Pixels are shaded out of order, but the failure is always that of the first.
    for at in rejected { _ = visible.shade_one(at, shade) }
    fail failure
  }

  for i, at in rejected {
    invariant every j in 0..sources.size {
      sources[j] == if has_stray(rejected[..i], j) { :other_color } else { (old sources)[j] }
    }

    sources[at] = :other_color
  }

  prove every at in 0..ids.size {
    @is_reshaded(
      band * size + at,
      has_stray(rejected, at),
      ids[at],
      faces,
      ((old sources)[at], (old colors)[at]),
      (sources[at], colors[at]),
      shade,
    )
  } by {
    if has_stray(rejected, at) {
      shaded_is_its_color(
        self,
        visible,
        details,
        ids[at],
        at % width,
        visible.top + at / width,
        colors[at],
        shade,
      )
    }
  }

  count_reused(sources)
}

simd fn count_reused(sources: [Source]) -> Size {
  claim result == sources.count_of(:reused)

  sources.count(source => source == :reused)
}
