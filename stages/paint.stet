// Gives each pixel of a band its source and its color, once the band has been rasterized.

part proofs/paint

import parallel
import ./camera { Coordinate, Side }
import ./canvas { FaceId, is_in_row }
import ./describe { Details }
import ./face { PackedFace }
import ./history { History, Source, color_is_free }
import ./motion { Track }
import ./pixel { Pixel, Rays }
import ./resolve { Row, Search, Turn }
import ./shade as shading { Shader, Visible, has_stray, is_shaded }

// A band is shared out in strips of this many rows, so that cores with no band of their own can
// help with a costly shading function.
const strip_rows = 8

pub data Painter {
  rays: Rays,
  history: History,
  turn: Turn,
  width: Side,
  faces: [PackedFace],
  details: read Details,
}

// Whether these are rows of a band, and every id in them or in history leads to a face.
pub spec fn Painter.can_paint(self, top: Int, ids: [FaceId]) -> Bool {
  ids.size <= 1 << 16
    and top * @width + ids.size <= 32_768 * @width
    and @history.has_every_face()
    and @details.tracks.size == @faces.size
    and @details.facets.size == @faces.size
    and every id in ids { id < @faces.size }
}

spec fn Painter.decides(self, id: FaceId, x: Int, y: Int, source: Source, color: u32) -> Bool {
  @history.decides(@turn, Track.of(@details.tracks.get(id) else [0; 16]), x, y, source, color)
}

// Whether a pixel has the right source and color. It's `at` pixels from the start of row `top`.
pub spec fn Painter.is_painted<E>(
  self,
  top: Int,
  at: Int,
  id: FaceId,
  source: Source,
  color: u32,
  shade: pure fn(Pixel) -> u32 fails E,
) -> Bool {
  opaque
  (x, y) = (at % @width, top + at / @width)
  @decides(id, x, y, source, color)
    and (source == :reused or is_shaded(@rays, @faces, @details.facets, id, x, y, color, shade))
}

// Each count is that of the reused pixels in one chunk, unless that chunk isn't done.
pub spec fn are_counted(counts: [Size?], sources: [Source], size: Size) -> Bool {
  every i, count in counts { count is none or count == reused_in_chunk(sources, i, size) }
}

pub spec fn reused_in_chunk(sources: [Source], i: Size, size: Size) -> Int {
  opaque
  sources[min(i * size, sources.size)..min(i * size + size, sources.size)].count_of(:reused)
}

// Adds up the counts from a parallel loop that succeeded. The prover can't see by itself that each
// pass of such a loop did, so that's checked here.
internal fn total(counts: [Size?], sources: [Source], size: Size) -> Size {
  require counts.size * size >= sources.size
  proved require are_counted(counts, sources, size)
  claim every count in counts { count is not none }
  claim result == sources.count_of(:reused)

  var sum = 0
  for i, count in counts {
    sum += count else panic("a loop that succeeded has made every pass")
    spec (from, to) = (min(i * size, sources.size), min(i * size + size, sources.size))
    prove count == sources[from..to].count_of(:reused)
  }

  sum
}

// `top` is the first row of `ids`. Returns how many pixels were reused.
internal fn Painter.paint<E>(
  self,
  top: Coordinate,
  ids: [FaceId],
  edit sources: [Source],
  edit colors: [u32],
  shade: pure fn(Pixel) -> u32 fails E,
) -> Size fails E {
  require sources.size == ids.size, colors.size == ids.size, ids.size % @width == 0
  proved require @can_paint(top, ids)
  claim if succeeds {
    every at in 0..ids.size {
      @is_painted(top, at, ids[at], sources[at], colors[at], shade)
    }
  }

  claim if succeeds { result == sources.count_of(:reused) }

  size = strip_rows * @width
  var reused: List<Size?> = List.filled(ids.size.ceil_div(size), none)
  parallel.each_index(reused.size, strip => {
    invariant every later in strip..reused.size { reused[later] is none }
    invariant are_counted(reused, sources, size)
    invariant every at in 0..ids.size {
      reused[at / size] is none or @is_painted(top, at, ids[at], sources[at], colors[at], shade)
    }

    spec (counts, was) = (reused, sources)
    proof is_whole_rows(ids.size, @width, strip * strip_rows, strip_rows)
    edit strip_sources = sources.chunk_up_to(strip, size)
    edit strip_colors = colors.chunk_up_to(strip, size)
    visible = Visible {
      rays: @rays,
      width: @width,
      top: top + strip * strip_rows,
      ids: ids.chunk_up_to(strip, size),
      faces: @faces,
      facets: @details.facets,
    }

    reused[strip] = @paint_strip(
      visible,
      edit strip_sources,
      edit strip_colors,
      shade,
    ) catch failure {
      // Pixels are shaded out of order, but the failure is always that of the first. The rows up to
      // that one have their sources.
      for at, source in strip_sources {
        if source != :reused { _ = visible.shade_one(u16(at), shade) }
      }

      proof counts_one_more(counts, was, sources, strip, size)
      fail failure
    }

    proof counts_one_more(counts, was, sources, strip, size)
    prove reused[strip] == reused_in_chunk(sources, strip, size)

    prove every at in strip * size..strip * size + strip_sources.size {
      @is_painted(top, at, ids[at], sources[at], colors[at], shade)
    } by {
      is_the_same_pixel(self, top, strip * strip_rows, at, ids[at], sources[at], colors[at], shade)
    }
  })

  total(reused, sources, size)
}

fn Painter.paint_strip<E>(
  self,
  visible: Visible,
  edit sources: [Source],
  edit colors: [u32],
  shade: pure fn(Pixel) -> u32 fails E,
) -> Size fails E {
  require sources.size == visible.ids.size, colors.size == sources.size, visible.width == @width
  proved require visible.ids.size % @width == 0, @can_paint(visible.top, visible.ids)
  proved require identical(visible.rays, @rays),
    identical(visible.faces, @faces),
    identical(visible.facets, @details.facets)
  claim if succeeds {
    every at, id in visible.ids {
      @is_painted(visible.top, at, id, sources[at], colors[at], shade)
    }
  }

  claim if succeeds { result == sources.count_of(:reused) }

  var search = Search(@width), shader = Shader(), reused = 0
  for i in 0..visible.ids.size / @width {
    invariant every at in shader.strays { at < i * @width and sources[at] != :reused }
    invariant every at in 0..i * @width {
      @is_begun(visible, at, sources[at], colors[at], has_stray(shader.strays, at), shade)
    }

    spec (start, done, strays) = (i * @width, sources[..i * @width], shader.strays)
    row = Row { y: visible.top + i, ids: visible.ids.chunk(i, @width), tracks: @details.tracks }
    edit row_sources = sources.chunk(i, @width)
    edit row_colors = colors.chunk(i, @width)
    reused += row.reuse(@history, @turn, edit search, edit row_sources, edit row_colors)
    spec found = row_colors
    shader.shade_row(visible, i, row_sources, edit row_colors, shade)
    prove every at in start..start + @width {
      @is_begun(visible, at, sources[at], colors[at], has_stray(shader.strays, at), shade)
    } by {
      x = at - start
      is_in_row(at, @width, i)
      prove sources[at] == row_sources[x]
        and colors[at] == row_colors[x]
        and row.ids[x] == visible.ids[at]
      color_is_free(@history, @turn, row.track(x), x, row.y, sources[at], found[x], colors[at])
    }
  }

  spec begun = colors
  shader.shade_strays(visible, edit colors, shade)
  prove every at, id in visible.ids {
    @is_painted(visible.top, at, id, sources[at], colors[at], shade)
  } by {
    prove @is_begun(visible, at, sources[at], begun[at], has_stray(shader.strays, at), shade)
    color_is_free(
      @history,
      @turn,
      Track.of(@details.tracks.get(id) else [0; 16]),
      at % @width,
      visible.top + at / @width,
      sources[at],
      begun[at],
      colors[at],
    )
  }

  reused
}
