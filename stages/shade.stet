// The costly pass, which calls the caller's function for each pixel of a band that wasn't reused.

import hint
import masks
import ./camera { Coordinate, Side }
import ./canvas { FaceId }
import ./face { PackedFace }
import ./history { Source }
import ./lanes { Words, gather, lanes, spread, stretch, words }
import ./pixel { PackedFacet, Pixel, Pixels, Places, Rays }

// Shades one band. Its pixels are numbered from 0, row by row.
pub data Shader {
  rays: Rays,
  width: Side,
  top: Coordinate,
  ids: [FaceId],
  faces: [PackedFace],
  facets: [PackedFacet],
  // Pixels that didn't fill a vector where they stood.
  stray_surfaces: List<u16> = [],
  stray_background: List<u16> = [],
  pixels: Pixels = Pixels {},
}

const even_pixels: u32 = 0x5555_5555

// Shades the pixels of the band's row `i` that weren't reused, or leaves them for `shade_strays`.
pub simd fn Shader.shade_row<E>(
  edit self,
  i: Coordinate,
  sources: [Source],
  edit colors: [u32],
  shade: pure fn(Pixel) -> u32 fails E,
) fails E {
  require sources.size == @width, colors.size == @width
  tested claim every x in 0..colors.size {
    if sources[x] == :reused { colors[x] == (old colors)[x] }
  }

  ids = @ids.chunk(i, @width)
  y: Coordinate = @top + i
  whole = @width - @width % stretch
  for x in 0..whole by stretch {
    var wanted = masks.bitmask_x32(j => sources[x + j] != :reused)
    has_background = masks.bitmask_x32(j => ids[x + j] == 0) != 0
    is_one_face = masks.bitmask_x32(j => ids[x + j] != ids[x]) == 0
    while is_one_face or not has_background {
      decreases wanted

      first = Int(wanted & even_pixels != even_pixels)
      half = even_pixels << first
      if wanted & half != half { break }

      places = Places.of_stretch(x + first, y)
      shaded = if has_background {
        shade_background(@rays, places, shade)
      } else {
        if is_one_face {
          @pixels.set(@rays, places, spread(@faces[ids[x]]), spread(@facets[ids[x]]))
        } else {
          @describe(places, ids[x + first..x + first + stretch - 1])
        }

        shade_surfaces(@pixels, shade)
      }

      for j in 0..stretch {
        colors[x + j] = if (half >> j) & 1 != 0 { shaded[j / 2] } else { colors[x + j] }
      }

      wanted -= half
    }

    while wanted != 0 {
      @leave(i * @width + x + wanted.trailing_zeros())
      wanted &= wanted - 1
    }
  }

  for x in whole..@width {
    if sources[x] != :reused { @leave(i * @width + x) }
  }
}

inline fn Shader.leave(edit self, at: Size) {
  if @ids[at] == 0 { @stray_background.push(u16(at)) } else { @stray_surfaces.push(u16(at)) }
}

// `colors` are those of the whole band.
pub fn Shader.shade_strays<E>(edit self, edit colors: [u32], shade: pure fn(Pixel) -> u32 fails E)
    fails E {
  for strays in [replace(edit @stray_surfaces, []), replace(edit @stray_background, [])] {
    for group in strays.chunks(lanes) { @shade_group(group, edit colors, shade) }
  }
}

// Shades up to sixteen pixels, which either all show surfaces or all show the background.
pub fn Shader.shade_group<E>(
  edit self,
  group: [u16],
  edit colors: [u32],
  shade: pure fn(Pixel) -> u32 fails E,
) fails E {
  require 1 <= group.size <= lanes

  var places = Places {}, ids = [FaceId(0); stretch - 1]
  for k, at in group {
    places.x[k] = i32(u32(at) % u32(@width))
    places.y[k] = i32(@top + u32(at) / u32(@width))
    ids[2 * k] = @ids[at]
  }

  is_background = ids[0] == 0
  if not is_background { @describe(places, ids) }
  if group.size == lanes {
    shaded = if is_background {
      shade_background(@rays, places, shade)
    } else {
      shade_surfaces(@pixels, shade)
    }

    for k, at in group { colors[at] = shaded[k] }
  } else {
    for k, at in group {
      pixel = if is_background {
        @rays.background_pixel(places.x[k], places.y[k])
      } else {
        @pixels.at(k)
      }

      colors[at] = shade(pixel)
    }
  }
}

// Lane k shows the face `ids[2 * k]`.
simd fn Shader.describe(edit self, places: Places, ids: [FaceId]) {
  require ids.size == stretch - 1

  @pixels.set(@rays, places, gather(@faces, k => ids[2 * k]), gather(@facets, k => ids[2 * k]))
}

// The compiler puts as much of `shade` in vectors as it can. For the rest, such as finding a texel,
// it's quickest to read each lane from memory, which is why this isn't inlined.
simd fn shade_surfaces<E>(pixels: Pixels, shade: pure fn(Pixel) -> u32 fails E) -> Words fails E {
  hint.no_inline()
  var colors = [u32(0); lanes]
  for k in 0..lanes { colors[k] = shade(pixels.at(k)) }
  colors
}

simd fn shade_background<E>(
  rays: Rays,
  places: Places,
  shade: pure fn(Pixel) -> u32 fails E,
) -> Words fails E {
  var colors = [u32(0); lanes]
  for k in 0..lanes {
    colors[k] = shade(rays.background_pixel(places.x[k], places.y[k]))
  }

  colors
}
