// The costly pass, which calls the caller's function for each pixel that wasn't reused.

import masks
import ./camera { Coordinate, Side }
import ./canvas { FaceId }
import ./face { PackedFace }
import ./history { Source }
import ./lanes { Words, gather, lanes, spread, stretch, words }
import ./pixel { PackedFacet, Pixel, Pixels, Place, Places, Rays }

// What the cheap pass found in a strip of rows. Its pixels are numbered from 0, row by row.
pub data Visible {
  rays: Rays,
  width: Side,
  top: Coordinate,
  ids: [FaceId],
  faces: [PackedFace],
  facets: [PackedFacet],
}

// Vectors are described and shaded this many at a time, which stay in the fastest cache.
const batch_size = 12

// Every other pixel of a stretch, beginning at this column.
data Half { x: u16, is_one_face: Bool }

pub type Shader {
  // What there is to shade in the current row.
  surfaces: List<Half> = [],
  background: List<Half> = [],
  // The pixels of the strip, so far, that didn't fill a vector where they stood.
  strays: List<u16> = [],
  pixels: List<Pixels> = List.filled(batch_size, Pixels {}),
  shaded: List<Words> = List.filled(batch_size, [u32(0); lanes]),
}

pub fn Shader.new() -> Shader { Shader {} }

// Shades the pixels of the strip's row `i` that weren't reused, or leaves them for `shade_strays`.
pub fn Shader.shade_row<E>(
  edit self,
  visible: Visible,
  i: Coordinate,
  sources: [Source],
  edit colors: [u32],
  shade: pure fn(Pixel) -> u32 fails E,
) fails E {
  require sources.size == visible.width, colors.size == visible.width
  tested claim every x in 0..colors.size {
    if sources[x] == :reused { colors[x] == (old colors)[x] }
  }

  ids = visible.ids.chunk(i, visible.width)
  @sort_out(ids, sources, i * visible.width)
  for halves in @surfaces.chunks(batch_size) {
    visible.describe_halves(halves, ids, visible.top + i, edit @pixels)
    shade_surfaces(@pixels[..halves.size], edit @shaded[..halves.size], shade)
    weave(halves, @shaded[..halves.size], edit colors)
  }

  for halves in @background.chunks(batch_size) {
    shade_background(visible.rays, halves, visible.top + i, edit @shaded[..halves.size], shade)
    weave(halves, @shaded[..halves.size], edit colors)
  }
}

const even_pixels: u32 = 0x5555_5555

// `start` is the number of the row's first pixel.
simd fn Shader.sort_out(edit self, ids: [FaceId], sources: [Source], start: Size) {
  require sources.size == ids.size, start + ids.size <= 1 << 16

  @surfaces.clear()
  @background.clear()
  whole = ids.size - ids.size % stretch
  for x in 0..whole by stretch {
    var wanted = masks.bitmask_x32(j => sources[x + j] != :reused)
    has_background = masks.bitmask_x32(j => ids[x + j] == 0) != 0
    is_one_face = masks.bitmask_x32(j => ids[x + j] != ids[x]) == 0
    for first in 0..2 {
      bits = even_pixels << first
      if wanted & bits == bits and (is_one_face | (not has_background)) {
        half = Half { x: u16(x + first), is_one_face }
        if has_background { @background.push(half) } else { @surfaces.push(half) }
        wanted &= ~bits
      }
    }

    if wanted != 0 { add_strays(start + x, wanted, edit @strays) }
  }

  for x in whole..ids.size {
    if sources[x] != :reused { @strays.push(u16(start + x)) }
  }
}

fn add_strays(start: Size, which: u32, edit strays: List<u16>) {
  var pending = which
  while pending != 0 {
    strays.push(u16(start + pending.trailing_zeros()))
    pending &= pending - 1
  }
}

simd fn Visible.describe_halves(
  self,
  halves: [Half],
  row: [FaceId],
  y: Coordinate,
  edit pixels: [Pixels],
) {
  for i, half in halves {
    places = Places.of_stretch(half.x, y)
    ids = row[half.x..Int(half.x) + stretch - 1]
    (faces, facets) = if half.is_one_face {
      (spread(@faces[ids[0]]), spread(@facets[ids[0]]))
    } else {
      (gather(@faces, k => ids[2 * k]), gather(@facets, k => ids[2 * k]))
    }

    pixels[i].set(@rays, places, faces, facets)
  }
}

// The compiler puts as much of `shade` in vectors as it can. For the rest, such as finding a texel,
// it's quickest to read each lane from memory, which is why this is a pass of its own.
simd fn shade_surfaces<E>(
  pixels: [Pixels],
  edit colors: [Words],
  shade: pure fn(Pixel) -> u32 fails E,
) fails E {
  require colors.size == pixels.size

  for i in 0..pixels.size {
    var shaded = [u32(0); lanes]
    for k in 0..lanes { shaded[k] = shade(pixels[i].at(k)) }
    colors[i] = shaded
  }
}

simd fn shade_background<E>(
  rays: Rays,
  halves: [Half],
  y: Coordinate,
  edit colors: [Words],
  shade: pure fn(Pixel) -> u32 fails E,
) fails E {
  require colors.size == halves.size

  for i, half in halves {
    places = Places.of_stretch(half.x, y)
    var shaded = [u32(0); lanes]
    for k in 0..lanes {
      shaded[k] = shade(rays.background_pixel(places.x[k], places.y[k]))
    }

    colors[i] = shaded
  }
}

// Puts each half's colors in their places, between those of the other half.
simd fn weave(halves: [Half], shaded: [Words], edit colors: [u32]) {
  require shaded.size == halves.size

  for i, half in halves {
    first = half.x % 2
    start = Int(half.x - first)
    bits = even_pixels << first
    edit both = colors[start..start + stretch]
    new = words(k => shaded[i][k])
    for j in 0..stretch {
      both[j] = if (bits >> j) & 1 != 0 { new[j / 2] } else { both[j] }
    }
  }
}

// Shades the pixels that `shade_row` left. `colors` are those of the whole strip.
pub fn Shader.shade_strays<E>(
  edit self,
  visible: Visible,
  edit colors: [u32],
  shade: pure fn(Pixel) -> u32 fails E,
) fails E {
  var surfaces = List<u16>()
  for at in @strays {
    if visible.ids[at] == 0 { colors[at] = visible.shade_one(at, shade) } else { surfaces.push(at) }
  }

  for group in surfaces.chunks(lanes) {
    visible.describe_strays(group, edit @pixels[0])
    if group.size == lanes {
      shade_surfaces(@pixels[..1], edit @shaded[..1], shade)
      for k, at in group { colors[at] = @shaded[0][k] }
    } else {
      for k, at in group { colors[at] = shade(@pixels[0].at(k)) }
    }
  }
}

pub inline fn Visible.shade_one<E>(self, at: u16, shade: pure fn(Pixel) -> u32 fails E) -> u32
    fails E {
  if @ids[at] == 0 {
    (x, y) = @place_of(at)
    return shade(@rays.background_pixel(x, y))
  }

  var pixels = Pixels {}
  @describe_strays([at], edit pixels)
  shade(pixels.at(0))
}

simd fn Visible.describe_strays(self, group: [u16], edit pixels: Pixels) {
  require group.size <= lanes

  var places = Places {}, ids = [FaceId(0); lanes]
  for k, at in group {
    (places.x[k], places.y[k]) = @place_of(at)
    ids[k] = @ids[at]
  }

  pixels.set(@rays, places, gather(@faces, k => ids[k]), gather(@facets, k => ids[k]))
}

inline fn Visible.place_of(self, at: u16) -> (Place, Place) {
  (i32(u32(at) % u32(@width)), i32(@top + u32(at) / u32(@width)))
}
