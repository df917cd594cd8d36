// The costly pass, which calls the caller's function for each pixel that wasn't reused.

part proofs/shade

import masks
import ./camera { Coordinate, Side }
import ./canvas { FaceId }
import ./face { Face, PackedFace }
import ./history { Source }
import ./lanes { Lane, Words, gather, lanes, spread, stretch, words }
import ./pixel { Facet, PackedFacet, Pixel, Pixels, Place, Places, Rays }

// What the cheap pass found in a strip of rows. Its pixels are numbered from 0, row by row.
pub data Visible {
  rays: Rays,
  width: Side,
  top: Coordinate,
  ids: [FaceId],
  faces: [PackedFace],
  facets: [PackedFacet],
}

// Whether each of these ids leads to a face.
pub spec fn Visible.has_faces(self, ids: [FaceId]) -> Bool {
  @facets.size == @faces.size and every id in ids { id < @faces.size }
}

// Whether the strip is small enough to number its pixels, and each has a face.
pub spec fn Visible.is_sound(self) -> Bool {
  @ids.size <= 1 << 16 and @top * @width + @ids.size <= 32_768 * @width and @has_faces(@ids)
}

// Whether the shading function gives this color for the pixel at (x, y), which shows the face with
// this id.
pub spec fn is_shaded<E>(
  rays: Rays,
  faces: [PackedFace],
  facets: [PackedFacet],
  id: FaceId,
  x: Int,
  y: Int,
  color: u32,
  shade: pure fn(Pixel) -> u32 fails E,
) -> Bool {
  opaque
  0 <= x < 32_768
    and 0 <= y < 32_768
    and gives(shade, pixel_at(rays, faces, facets, id, i32(x), i32(y)), color)
}

// The call returns, and returns this color. Put this way round, it's false if the call panics.
pub spec fn gives<E>(shade: pure fn(Pixel) -> u32 fails E, pixel: Pixel, color: u32) -> Bool {
  opaque
  not (if answer(shade, pixel) returns given { given != color })
}

// Without this, the proofs fail for a long shading function, such as the benchmark's.
fn answer<E>(shade: pure fn(Pixel) -> u32 fails E, pixel: Pixel) -> u32 fails E { shade(pixel) }

pub spec fn pixel_at(
  rays: Rays,
  faces: [PackedFace],
  facets: [PackedFacet],
  id: FaceId,
  x: Place,
  y: Place,
) -> Pixel {
  opaque
  if id == 0 { return rays.background_pixel(x, y) }

  facet = facets.get(id) else [0; 16]
  rays.surface_pixel(Face.of(faces.get(id) else [0; 8]), Facet.unpack(j => facet[j]), x, y)
}

pub spec fn Visible.has_color<E>(
  self,
  id: FaceId,
  x: Int,
  y: Int,
  color: u32,
  shade: pure fn(Pixel) -> u32 fails E,
) -> Bool {
  is_shaded(@rays, @faces, @facets, id, x, y, color, shade)
}

// The same, for the strip's pixel with this number.
pub spec fn Visible.has_color_at<E>(
  self,
  at: Int,
  color: u32,
  shade: pure fn(Pixel) -> u32 fails E,
) -> Bool {
  @has_color(@ids.get(at) else 0, at % @width, @top + at / @width, color, shade)
}

pub spec fn has_stray(strays: [u16], at: Int) -> Bool {
  any stray in strays { stray == at }
}

// Vectors are described and shaded this many at a time, which stay in the fastest cache.
const batch_size = 12

// Every other pixel of a stretch, beginning at this column.
data Half { x: u16, is_one_face: Bool }

pub type Shader {
  // What there is to shade in the current row.
  surfaces: List<Half> = [],
  background: List<Half> = [],
  // The pixels of the strip, so far, that didn't fill a vector where they stood.
  pub readonly strays: List<u16> = [],
  pixels: List<Pixels> = List.filled(batch_size, Pixels {}),
  shaded: List<Words> = List.filled(batch_size, [u32(0); lanes]),
}
  claim @pixels.size == batch_size and @shaded.size == batch_size

pub fn Shader.new(take strays: List<u16> = []) -> Shader {
  claim result.strays == old strays

  Shader { strays }
}

// Shades the pixels of the strip's row `i` that weren't reused, or leaves them for `shade_strays`.
internal fn Shader.shade_row<E>(
  edit self,
  visible: Visible,
  i: Coordinate,
  sources: [Source],
  edit colors: [u32],
  shade: pure fn(Pixel) -> u32 fails E,
) fails E {
  require sources.size == visible.width, colors.size == visible.width
  proved require visible.is_sound(), (i + 1) * visible.width <= visible.ids.size
  claim every x in 0..colors.size {
    if sources[x] == :reused { colors[x] == (old colors)[x] }
  }

  spec start = i * visible.width
  claim if succeeds {
    every x in 0..colors.size {
      sources[x] == :reused
        or has_stray(@strays, start + x)
        or visible.has_color(
          visible.ids.get(start + x) else 0,
          x,
          visible.top + i,
          colors[x],
          shade,
        )
    }
  }

  claim adds_strays(old @strays, @strays, sources, start)

  ids = visible.ids.chunk(i, visible.width)
  @sort_out(ids, sources, i * visible.width)
  @shade_surface_halves(visible, visible.top + i, ids, edit colors, shade)
  @shade_background_halves(visible, visible.top + i, ids, edit colors, shade)
}

// Whether the list only grew, and only by pixels of this row that weren't reused.
pub spec fn adds_strays(before: [u16], after: [u16], sources: [Source], start: Int) -> Bool {
  before.size <= after.size
    and (every j in 0..before.size { after[j] == before[j] })
    and every j in before.size..after.size {
      start <= after[j] < start + sources.size and sources[after[j] - start] != :reused
    }
}

fn Shader.shade_surface_halves<E>(
  edit self,
  visible: Visible,
  y: Coordinate,
  ids: [FaceId],
  edit colors: [u32],
  shade: pure fn(Pixel) -> u32 fails E,
) fails E {
  require colors.size == ids.size
  proved require ids.size <= 32_768, visible.has_faces(ids)
  proved require every half in @surfaces { half.fits(ids, false) }
  claim every x in 0..colors.size { covers(@surfaces, x) or colors[x] == (old colors)[x] }
  claim if succeeds {
    every x in 0..colors.size {
      if covers(@surfaces, x) { visible.has_color(ids[x], x, y, colors[x], shade) }
    }
  }

  for batch in 0..@surfaces.size.ceil_div(batch_size) {
    invariant every x in 0..colors.size {
      every j in 0..min(batch * batch_size, @surfaces.size) {
        if @surfaces[j].covers(x) { visible.has_color(ids[x], x, y, colors[x], shade) }
      }
    }

    halves = @surfaces.chunk_up_to(batch, batch_size)
    visible.describe_halves(halves, ids, y, edit @pixels)
    shade_surfaces(@pixels[..halves.size], edit @shaded[..halves.size], shade)
    prove every j, half in halves {
      every x in 0..colors.size {
        if half.covers(x) {
          visible.has_color(ids[x], x, y, @shaded[j][x % stretch / 2], shade)
        }
      }
    } by {
      described_is_shaded(
        visible,
        ids[x],
        x,
        y,
        @pixels[j].at(x % stretch / 2),
        @shaded[j][x % stretch / 2],
        shade,
      )
    }

    weave(halves, @shaded[..halves.size], edit colors)
  }
}

fn Shader.shade_background_halves<E>(
  edit self,
  visible: Visible,
  y: Coordinate,
  ids: [FaceId],
  edit colors: [u32],
  shade: pure fn(Pixel) -> u32 fails E,
) fails E {
  require colors.size == ids.size
  proved require every half in @background { half.fits(ids, true) }
  claim every x in 0..colors.size { covers(@background, x) or colors[x] == (old colors)[x] }
  claim if succeeds {
    every x in 0..colors.size {
      if covers(@background, x) { visible.has_color(ids[x], x, y, colors[x], shade) }
    }
  }

  for batch in 0..@background.size.ceil_div(batch_size) {
    invariant every x in 0..colors.size { covers(@background, x) or colors[x] == (old colors)[x] }
    invariant every x in 0..colors.size {
      every j in 0..min(batch * batch_size, @background.size) {
        if @background[j].covers(x) { visible.has_color(ids[x], x, y, colors[x], shade) }
      }
    }

    halves = @background.chunk_up_to(batch, batch_size)
    visible.shade_background(halves, y, edit @shaded[..halves.size], shade)
    weave(halves, @shaded[..halves.size], edit colors)
  }
}

const even_pixels: u32 = 0x5555_5555

// `start` is the number of the row's first pixel.
simd fn Shader.sort_out(edit self, ids: [FaceId], sources: [Source], start: Size) {
  require sources.size == ids.size, start + ids.size <= 1 << 16, ids.size <= 32_768
  proved require start + ids.size <= 1 << 16
  claim never panics
  claim @is_sorted_out(ids, sources, start, ids.size)
  claim adds_strays(old @strays, @strays, sources, start)

  @surfaces.clear()
  @background.clear()
  for i in 0..ids.size / stretch {
    x = i * stretch
    var wanted = masks.bitmask_x32(j => sources[x + j] != :reused)
    has_background = masks.bitmask_x32(j => ids[x + j] == 0) != 0
    is_one_face = masks.bitmask_x32(j => ids[x + j] != ids[x]) == 0
    for first in 0..2 {
      invariant @is_sorted_out(ids, sources, start, x)
      invariant every j in 0..stretch { not has_bit32(wanted, j) or sources[x + j] != :reused }
      invariant every j in 0..stretch {
        sources[x + j] == :reused
          or has_bit32(wanted, j)
          or covers(@surfaces, x + j)
          or covers(@background, x + j)
      }

      bits = even_pixels << first
      proof picks_every_other(first, wanted)
      if wanted & bits == bits and (is_one_face | (not has_background)) {
        half = Half { x: u16(x + first), is_one_face }
        prove half.fits(ids, has_background) and half.is_wanted(sources)

        if has_background { @background.push(half) } else { @surfaces.push(half) }
        wanted &= ~bits
      }
    }

    if wanted != 0 { add_strays(start + x, wanted, edit @strays) }
  }

  for x in ids.size - ids.size % stretch..ids.size {
    if sources[x] != :reused { @strays.push(u16(start + x)) }
  }
}

fn add_strays(start: Size, which: u32, edit strays: List<u16>) {
  proved require start + stretch <= 1 << 16
  claim (old strays).size <= strays.size
    and every j in 0..(old strays).size { strays[j] == (old strays)[j] }
  claim every j in (old strays).size..strays.size { has_bit32(which, strays[j] - start) }
  claim every j in 0..stretch { not has_bit32(which, j) or has_stray(strays, start + j) }

  var pending = which
  while pending != 0 {
    invariant every j in 0..stretch { not has_bit32(pending, j) or has_bit32(which, j) }
    invariant every j in 0..stretch {
      not has_bit32(which, j) or has_bit32(pending, j) or has_stray(strays, start + j)
    }

    strays.push(u16(start + pending.trailing_zeros()))
    pending &= pending - 1
  }
}

simd fn Visible.describe_halves(
  self,
  halves: [Half],
  row: [FaceId],
  y: Coordinate,
  edit pixels: [Pixels],
) {
  require halves.size <= pixels.size
  proved require every half in halves { half.fits(row, false) }
  proved require row.size <= 32_768, @has_faces(row)
  claim never panics
  claim every i, half in halves {
    every k in 0..lanes {
      @describes(row[half.x + 2 * k], half.x + 2 * k, y, pixels[i].at(k))
    }
  }

  for i, half in halves {
    places = Places.of_stretch(half.x, y)
    ids = row[half.x..Int(half.x) + stretch - 1]
    (faces, facets) = if half.is_one_face {
      (spread(@faces[ids[0]]), spread(@facets[ids[0]]))
    } else {
      (gather(@faces, k => ids[2 * k]), gather(@facets, k => ids[2 * k]))
    }

    pixels[i].set(@rays, places, faces, facets)
    prove every k in 0..lanes {
      @describes(row[half.x + 2 * k], half.x + 2 * k, y, pixels[i].at(k))
    } by {
      lane_is_described(self, row[half.x + 2 * k], faces, facets, k, places.x[k], places.y[k])
    }
  }
}

// The compiler puts as much of `shade` in vectors as it can. For the rest, such as finding a texel,
// it's quickest to read each lane from memory, which is why this is a pass of its own.
simd fn shade_surfaces<E>(
  pixels: [Pixels],
  edit colors: [Words],
  shade: pure fn(Pixel) -> u32 fails E,
) fails E {
  require colors.size == pixels.size
  claim if succeeds {
    every i in 0..pixels.size {
      every k in 0..lanes { gives(shade, pixels[i].at(k), colors[i][k]) }
    }
  }

  for i in 0..pixels.size {
    var shaded = [u32(0); lanes]
    for k in 0..lanes { shaded[k] = shade(pixels[i].at(k)) }
    colors[i] = shaded
  }
}

simd fn Visible.shade_background<E>(
  self,
  halves: [Half],
  y: Coordinate,
  edit colors: [Words],
  shade: pure fn(Pixel) -> u32 fails E,
) fails E {
  require colors.size == halves.size
  claim if succeeds {
    every i, half in halves {
      every k in 0..lanes { @has_color(0, half.x + 2 * k, y, colors[i][k], shade) }
    }
  }

  for i, half in halves {
    places = Places.of_stretch(half.x, y)
    var shaded = [u32(0); lanes]
    for k in 0..lanes {
      invariant every done in 0..k { @has_color(0, half.x + 2 * done, y, shaded[done], shade) }

      shaded[k] = shade(@rays.background_pixel(places.x[k], places.y[k]))
      proof described_is_shaded(
        self,
        0,
        half.x + 2 * k,
        y,
        @rays.background_pixel(places.x[k], places.y[k]),
        shaded[k],
        shade,
      )
    }

    colors[i] = shaded
  }
}

// Puts each half's colors in their places, between those of the other half.
simd fn weave(halves: [Half], shaded: [Words], edit colors: [u32]) {
  require shaded.size == halves.size
  proved require every half in halves {
    half.x % stretch < 2 and half.x - half.x % 2 + stretch <= colors.size
  }

  claim never panics
  claim every x in 0..colors.size {
    is_woven(halves, shaded, halves.size, x, (old colors)[x], colors[x])
  }

  for i, half in halves {
    first = half.x % 2
    start = Int(half.x - first)
    bits = even_pixels << first
    spec was = colors
    proof picks_every_other(first, 0)
    edit both = colors[start..start + stretch]
    new = words(k => shaded[i][k])
    for j in 0..stretch {
      both[j] = if (bits >> j) & 1 != 0 { new[j / 2] } else { both[j] }
    }

    prove every x in 0..colors.size {
      colors[x] == if half.covers(x) { shaded[i][x % stretch / 2] } else { was[x] }
    }
  }
}

// Shades the pixels that `shade_row` left. `colors` are those of the whole strip.
internal fn Shader.shade_strays<E>(
  edit self,
  visible: Visible,
  edit colors: [u32],
  shade: pure fn(Pixel) -> u32 fails E,
) fails E {
  proved require visible.is_sound(), colors.size == visible.ids.size
  proved require every at in @strays { at < colors.size }
  claim every at in 0..colors.size { has_stray(@strays, at) or colors[at] == (old colors)[at] }
  claim if succeeds {
    every at in @strays {
      at < colors.size and visible.has_color_at(at, colors[at], shade)
    }
  }

  var surfaces = List<u16>()
  for i, at in @strays {
    invariant every stray in surfaces {
      has_stray(@strays, stray) and (visible.ids.get(stray) else 0) != 0
    }

    invariant every j in 0..i {
      has_stray(surfaces, @strays[j])
        or (@strays[j] < colors.size
          and visible.has_color_at(@strays[j], colors[@strays[j]], shade))
    }

    if visible.ids[at] == 0 { colors[at] = visible.shade_one(at, shade) } else { surfaces.push(at) }
  }

  spec before = colors
  for number in 0..surfaces.size.ceil_div(lanes) {
    invariant every at in 0..colors.size {
      colors[at] == before[at]
        or (has_stray(@strays, at) and visible.has_color_at(at, colors[at], shade))
    }

    invariant every j in 0..min(number * lanes, surfaces.size) {
      surfaces[j] < colors.size and visible.has_color_at(surfaces[j], colors[surfaces[j]], shade)
    }

    group = surfaces.chunk_up_to(number, lanes)
    @shade_group(visible, group, edit colors, shade)
  }
}

// Shades up to a vector of strays, none of which is background.
fn Shader.shade_group<E>(
  edit self,
  visible: Visible,
  group: [u16],
  edit colors: [u32],
  shade: pure fn(Pixel) -> u32 fails E,
) fails E {
  require group.size <= lanes
  proved require visible.is_sound(), group.size > 0
  proved require every at in group { (visible.ids.get(at) else 0) != 0 }
  claim every at in 0..colors.size {
    colors[at] == (old colors)[at]
      or (has_stray(group, at) and visible.has_color_at(at, colors[at], shade))
  }

  claim if succeeds {
    every at in group {
      at < colors.size and visible.has_color_at(at, colors[at], shade)
    }
  }

  visible.describe_strays(group, edit @pixels[0])
  is_full = group.size == lanes
  if is_full { shade_surfaces(@pixels[..1], edit @shaded[..1], shade) }
  for k, at in group {
    colors[at] = if is_full { @shaded[0][k] } else { shade(@pixels[0].at(k)) }
    proof described_is_shaded(
      visible,
      visible.ids[at],
      at % visible.width,
      visible.top + at / visible.width,
      @pixels[0].at(k),
      colors[at],
      shade,
    )
  }
}

internal inline fn Visible.shade_one<E>(self, at: u16, shade: pure fn(Pixel) -> u32 fails E) -> u32
    fails E {
  proved require @is_sound(), at < @ids.size
  claim if succeeds and (@ids.get(at) else 0) == 0 { @has_color_at(at, result, shade) }

  if @ids[at] == 0 {
    (x, y) = @place_of(at)
    return shade(@rays.background_pixel(x, y))
  }

  var pixels = Pixels {}
  @describe_strays([at], edit pixels)
  shade(pixels.at(0))
}

simd fn Visible.describe_strays(self, group: [u16], edit pixels: Pixels) {
  require group.size <= lanes
  proved require @is_sound(), group.size > 0
  proved require every at in group { at < @ids.size }
  claim never panics
  claim every k, at in group {
    at < @ids.size
      and (@ids[at] == 0 or @describes(@ids[at], at % @width, @top + at / @width, pixels.at(k)))
  }

  var places = Places {}, ids = [FaceId(0); lanes]
  for k, at in group {
    (places.x[k], places.y[k]) = @place_of(at)
    ids[k] = @ids[at]
  }

  (faces, facets) = (gather(@faces, k => ids[k]), gather(@facets, k => ids[k]))
  pixels.set(@rays, places, faces, facets)
  prove every k in 0..group.size {
    ids[k] == 0 or @describes(ids[k], places.x[k], places.y[k], pixels.at(k))
  } by {
    lane_is_described(self, ids[k], faces, facets, k, places.x[k], places.y[k])
  }
}

inline fn Visible.place_of(self, at: u16) -> (Place, Place) {
  (i32(u32(at) % u32(@width)), i32(@top + u32(at) / u32(@width)))
}
