// Sets up sixteen small triangles side by side, and fills each by testing its edges at every tile
// that its box touches. All of the numbers are whole and under 2^24, so F32 is exact.

import ./canvas { Canvas, FaceId, lane_x, lane_y, tile_side, uncovered }
import ./face { Face }
import ./lanes { Floats, Ints, Lane, Mask, floats, higher, ints, lanes, lanes_where, lower }
import ./raster { subpixels }

// The widest and tallest that a small triangle can be, in pixels.
const largest = 120

// A snapped corner in each lane.
pub data Corner { x: Floats, y: Floats }

// The first column or row whose center isn't before a snapped position.
inline fn next_center(position: F32) -> F32 { (position * (1.0 / subpixels)).ceil() }

// The pixels of one canvas that each triangle might cover, ending just before `right` and `bottom`.
pub data Boxes { left: Floats, right: Floats, top: Floats, bottom: Floats, small: Mask }

pub inline fn Boxes.new(a: Corner, b: Corner, c: Corner, canvas: Canvas) -> Boxes {
  left = floats(k => next_center(lower(lower(a.x[k], b.x[k]), c.x[k])))
  right = floats(k => next_center(higher(higher(a.x[k], b.x[k]), c.x[k])))
  top = floats(k => next_center(lower(lower(a.y[k], b.y[k]), c.y[k])))
  bottom = floats(k => next_center(higher(higher(a.y[k], b.y[k]), c.y[k])))
  Boxes {
    left,
    right,
    top: floats(k => higher(top[k], F32(canvas.top))),
    bottom: floats(k => lower(bottom[k], F32(canvas.bottom()))),
    small: lanes_where(k => higher(right[k] - left[k], bottom[k] - top[k]) <= largest),
  }
}

pub inline fn Boxes.with_pixels(self) -> Mask {
  lanes_where(k => (@left[k] < @right[k]) & (@top[k] < @bottom[k]))
}

// The pixel that's (i, j) from the first tile's corner is inside the edge if
// `per_x * i + per_y * j + at_first` isn't negative.
data Edge { per_x: Floats, per_y: Floats, at_first: Floats }

inline fn Edge.new(from: Corner, to: Corner, winding: Floats, x: Floats, y: Floats) -> Edge {
  per_x = floats(k => (from.y[k] - to.y[k]) * winding[k])
  per_y = floats(k => (to.x[k] - from.x[k]) * winding[k])
  at_first = floats(k => {
    // A center that's exactly on an edge belongs to the triangle below it or to its right.
    owns_centers = (per_x[k] > 0) | ((per_x[k] == 0) & (per_y[k] > 0))
    (column, row) = (next_center(from.x[k]), next_center(from.y[k]))
    at_center =
      per_x[k] * (column * subpixels - from.x[k]) + per_y[k] * (row * subpixels - from.y[k])
    rounded = ((if owns_centers { at_center } else { at_center - 1 }) * (1.0 / subpixels)).floor()
    rounded + per_x[k] * (x[k] - column) + per_y[k] * (y[k] - row)
  })

  Edge { per_x, per_y, at_first }
}

// Its width and height together, in steps.
inline fn Edge.length(self, k: Lane) -> F32 { @per_x[k].abs() + @per_y[k].abs() }

// Twice the triangle's area, which is negative if its corners run counterclockwise. The two
// products may not be exact, so this is Kahan's way to subtract them, which always gets the sign
// right.
pub inline fn area_of(a: Corner, b: Corner, c: Corner, k: Lane) -> F32 {
  (across, down) = (c.x[k] - a.x[k], b.y[k] - a.y[k])
  product = across * down
  (b.x[k] - a.x[k]).mul_add(c.y[k] - a.y[k], -product) - across.mul_add(down, -product)
}

pub type Smalls {
  edges: [Edge; 3],
  // A pixel is left out if it's inside an edge by less than this.
  margin: Floats,
  // The first tile's corner, and its index.
  x: Floats,
  y: Floats,
  first_tile: Ints,
  // How many tiles the box touches.
  columns: Ints,
  rows: Ints,
}

// This only means anything in the lanes whose boxes are small and have pixels. `rims` says how many
// steps inside its edges each triangle is to be left undrawn, at least.
pub inline fn Smalls.new(
  a: Corner,
  b: Corner,
  c: Corner,
  boxes: Boxes,
  canvas: Canvas,
  rims: Floats = [0; lanes],
) -> Smalls {
  (top, per_pixel) = (F32(canvas.top), F32(1.0 / tile_side))
  column = floats(k => (boxes.left[k] * per_pixel).floor())
  row = floats(k => ((boxes.top[k] - top) * per_pixel).floor())
  x = floats(k => column[k] * tile_side)
  y = floats(k => row[k] * tile_side + top)
  winding = floats(k => if area_of(a, b, c, k) < 0 { -1 } else { 1 })
  edges = [Edge(a, b, winding, x, y), Edge(b, c, winding, x, y), Edge(c, a, winding, x, y)]
  longest = floats(k => higher(higher(edges[0].length(k), edges[1].length(k)), edges[2].length(k)))
  Smalls {
    edges,
    margin: floats(k => rims[k] * (longest[k] + 1) * (1.0 / subpixels)),
    x,
    y,
    first_tile: ints(k => whole(row[k] * F32(canvas.tiles_across) + column[k])),
    columns: ints(k => whole(((boxes.right[k] - x[k]) * per_pixel).ceil())),
    rows: ints(k => whole(((boxes.bottom[k] - y[k]) * per_pixel).ceil())),
  }
}

// No canvas has this many tiles, so only a lane that means nothing is clamped.
inline fn whole(count: F32) -> i32 { i32(count.to_int_clamped(0, 1 << 24)) }

// Draws the triangle in lane k, and returns whether any of it is the nearest, and whether a pixel
// on its rim was left out.
pub inline fn Smalls.draw(
  self,
  k: Lane,
  face: Face,
  id: FaceId,
  edit canvas: Canvas,
) -> (Bool, Bool) {
  claim if (old canvas).has_ids_below(id + 1) { canvas.has_ids_below(id + 1) }
  claim if (old canvas).has_ids_below(id) and not result.0 { canvas.has_ids_below(id) }

  var won: Mask = 0, left_out: Mask = 0, down = lane_y, row_start = Int(@first_tile[k])
  for _ in 0..@rows[k] {
    invariant if (old canvas).has_ids_below(id + 1) { canvas.has_ids_below(id + 1) }
    invariant if (old canvas).has_ids_below(id) and won == 0 { canvas.has_ids_below(id) }

    first = floats(j => @edges[0].per_y[k].mul_add(down[j], @edges[0].at_first[k]))
    second = floats(j => @edges[1].per_y[k].mul_add(down[j], @edges[1].at_first[k]))
    third = floats(j => @edges[2].per_y[k].mul_add(down[j], @edges[2].at_first[k]))
    ys = floats(j => @y[k] + down[j])
    var across = lane_x
    for tile in row_start..row_start + @columns[k] {
      inside = floats(j => {
        lower(
          @edges[0].per_x[k].mul_add(across[j], first[j]),
          lower(
            @edges[1].per_x[k].mul_add(across[j], second[j]),
            @edges[2].per_x[k].mul_add(across[j], third[j]),
          ),
        )
      })

      here = floats(j => {
        nearness = face.nearness.at(@x[k] + across[j], ys[j])
        if inside[j] >= @margin[k] { nearness } else { uncovered }
      })

      left_out |= lanes_where(j => (0 <= inside[j]) & (inside[j] < @margin[k]))
      won |= canvas.paint(tile, here, face, id)
      across = floats(j => across[j] + tile_side)
    }

    down = floats(j => down[j] + tile_side)
    row_start += canvas.tiles_across
  }

  (won != 0, left_out != 0)
}
