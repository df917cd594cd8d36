// What's known of the pixels that wait to be shaded, and lemmas about them.

part of shade

spec fn Visible.describes(self, id: FaceId, x: Int, y: Int, pixel: Pixel) -> Bool {
  0 <= x < 32_768
    and 0 <= y < 32_768
    and identical(pixel, pixel_at(@rays, @faces, @facets, id, i32(x), i32(y)))
}

spec fn Half.covers(self, x: Int) -> Bool { @x == x - x % stretch + x % 2 }

spec fn covers(halves: [Half], x: Int) -> Bool {
  any half in halves { half.covers(x) }
}

// Whether these pixels are in the row, and all show the background or else none does.
spec fn Half.fits(self, ids: [FaceId], is_background: Bool) -> Bool {
  @x % stretch < 2 and @x - @x % 2 + stretch <= ids.size and every k in 0..lanes {
    (ids[@x + 2 * k] == 0) == is_background and (not @is_one_face or ids[@x + 2 * k] == ids[@x])
  }
}

spec fn Half.is_wanted(self, sources: [Source]) -> Bool {
  every k in 0..lanes { @x + 2 * k < sources.size and sources[@x + 2 * k] != :reused }
}

proof fn described_is_shaded<E>(
  visible: Visible,
  id: FaceId,
  x: Int,
  y: Int,
  pixel: Pixel,
  color: u32,
  shade: pure fn(Pixel) -> u32 fails E,
) {
  require visible.describes(id, x, y, pixel), gives(shade, pixel, color)
  claim visible.has_color(id, x, y, color, shade)
}

// Each pixel before column `end` that wasn't reused is in one of the three lists.
spec fn Shader.is_sorted_out(self, ids: [FaceId], sources: [Source], start: Int, end: Int) -> Bool {
  (every half in @surfaces { half.fits(ids, false) and half.is_wanted(sources) })
    and (every half in @background { half.fits(ids, true) and half.is_wanted(sources) })
    and end <= sources.size
    and every x in 0..end {
      sources[x] == :reused
        or has_stray(@strays, start + x)
        or covers(@surfaces, x)
        or covers(@background, x)
    }
}

proof fn picks_every_other(first: Int, wanted: u32) {
  require 0 <= first < 2

  spec bits = even_pixels << first
  claim every j in 0..stretch { has_bit32(bits, j) == (j % 2 == first) }
  claim every j in 0..stretch {
    has_bit32(wanted & ~u32(bits), j) == (has_bit32(wanted, j) and j % 2 != first)
  }

  claim if wanted & bits == bits {
    every j in 0..stretch { j % 2 != first or has_bit32(wanted, j) }
  }
}

proof fn lane_is_described(
  visible: Visible,
  id: FaceId,
  faces: [Words; 8],
  facets: [Words; 16],
  k: Lane,
  x: Place,
  y: Place,
) {
  require 0 < id < visible.faces.size, id < visible.facets.size
  require every j in 0..8 { faces[j][k] == visible.faces[id][j] }
  require every j in 0..16 { facets[j][k] == visible.facets[id][j] }
  claim visible.describes(
    id,
    x,
    y,
    visible.rays.surface_pixel(
      Face.unpack(j => faces[j][k]),
      Facet.unpack(j => facets[j][k]),
      x,
      y,
    ),
  )
}

// Column x has its color from one of the first `count` halves, or else is in none and is as it was.
spec fn is_woven(
  halves: [Half],
  shaded: [Words],
  count: Int,
  x: Size,
  was: u32,
  color: u32,
) -> Bool {
  count <= halves.size
    and count <= shaded.size
    and ((any i in 0..count { halves[i].covers(x) and color == shaded[i][x % stretch / 2] })
      or (color == was and every i in 0..count { not halves[i].covers(x) }))
}
