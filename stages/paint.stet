// Gives each pixel of a band its source and its color, once the band has been rasterized.

import parallel
import ./camera { Coordinate, Side }
import ./canvas { FaceId }
import ./describe { Details }
import ./face { PackedFace }
import ./history { History, Source }
import ./pixel { Pixel, Rays }
import ./resolve { Row, Search, Turn }
import ./shade as shading { Shader, Visible }

// A band is shared out in strips of this many rows, so that cores with no band of their own can
// help with a costly shading function.
const strip_rows = 8

pub data Painter {
  rays: Rays,
  history: History,
  turn: Turn,
  width: Side,
  faces: [PackedFace],
  details: read Details,
}

// `top` is the first row of `ids`. Returns how many pixels were reused.
pub fn Painter.paint<E>(
  self,
  top: Coordinate,
  ids: [FaceId],
  edit sources: [Source],
  edit colors: [u32],
  shade: pure fn(Pixel) -> u32 fails E,
) -> Size fails E {
  size = strip_rows * @width
  var reused = List.filled(ids.size.ceil_div(size), 0)
  parallel.each_index(reused.size, strip => {
    edit strip_sources = sources.chunk_up_to(strip, size)
    edit strip_colors = colors.chunk_up_to(strip, size)
    visible = Visible {
      rays: @rays,
      width: @width,
      top: top + strip * strip_rows,
      ids: ids.chunk_up_to(strip, size),
      faces: @faces,
      facets: @details.facets,
    }

    reused[strip] = @paint_strip(
      visible,
      edit strip_sources,
      edit strip_colors,
      shade,
    ) catch failure {
      // Pixels are shaded out of order, but the failure is always that of the first. The rows up to
      // that one have their sources.
      for at, source in strip_sources {
        if source != :reused { _ = visible.shade_one(u16(at), shade) }
      }

      fail failure
    }
  })

  reused.sum()
}

fn Painter.paint_strip<E>(
  self,
  visible: Visible,
  edit sources: [Source],
  edit colors: [u32],
  shade: pure fn(Pixel) -> u32 fails E,
) -> Size fails E {
  var search = Search(@width), shader = Shader(), reused = 0
  for i in 0..visible.ids.size / @width {
    row = Row { y: visible.top + i, ids: visible.ids.chunk(i, @width), tracks: @details.tracks }
    edit row_sources = sources.chunk(i, @width)
    edit row_colors = colors.chunk(i, @width)
    reused += row.reuse(@history, @turn, edit search, edit row_sources, edit row_colors)
    shader.shade_row(visible, i, row_sources, edit row_colors, shade)
  }

  shader.shade_strays(visible, edit colors, shade)
  reused
}
