// Fills a triangle of any size into a canvas, a span of each row at a time.

import ./canvas { Canvas, id_count, lane_x, lane_y, tile_side, uncovered }
import ./face { Face }
import ./lanes { Doubles, Mask, doubles, floats, has, higher, ints, lanes, lanes_where, lower }

// Corners are snapped to this many steps in a pixel. Coverage is then worked out exactly, so two
// triangles that share an edge leave no crack.
pub const subpixels = 256

pub type Snapped = i32 where -subpixels <= it <= 32_768 * subpixels
pub data Point { x: Snapped, y: Snapped }

// Twice a triangle's area, which is negative if its corners run counterclockwise.
pub fn area(a: Point, b: Point, c: Point) -> Int {
  Int(b.x - a.x) * (c.y - a.y) - Int(c.x - a.x) * (b.y - a.y)
}

// A triangle on the screen, which is all or part of one face.
pub type Patch { top: Point, middle: Point, bottom: Point } where top.y <= middle.y <= bottom.y

pub fn Patch.new(a: Point, b: Point, c: Point) -> Patch {
  (upper, under) = if a.y <= b.y { (a, b) } else { (b, a) }
  if c.y < upper.y {
    Patch { top: c, middle: upper, bottom: under }
  } else if c.y < under.y {
    Patch { top: upper, middle: c, bottom: under }
  } else {
    Patch { top: upper, middle: under, bottom: c }
  }
}

// The first column whose center is on or right of the edge, in row y. This is exact: the products
// have under 48 bits, and a quotient that isn't whole is too far from whole to be rounded to it.
inline fn crossing(upper: Point, under: Point, y: F64) -> F64 {
  drop = F64(under.y - upper.y)
  run = F64(under.x - upper.x)
  ((F64(upper.x) * drop + (y * subpixels - F64(upper.y)) * run) / (drop * subpixels)).ceil()
}

const lane_numbers: Doubles = [0, 1, 2, 3, 4, 5, 6, 7, 8, 9, 10, 11, 12, 13, 14, 15]

// Draws the part of a patch that's in the canvas, and returns whether any of it is the nearest. A
// center that's exactly on an edge belongs to the patch below it or to its right.
internal simd fn Patch.draw(self, face: Face, edit canvas: Canvas) -> Bool {
  proved require canvas.faces.size < id_count
  spec next = old canvas.faces.size
  claim if (old canvas).has_ids_below(next + 1) { canvas.has_ids_below(next + 1) }
  claim if (old canvas).has_ids_below(next) and not result { canvas.has_ids_below(next) }

  first = max(Int(@top.y).ceil_div(subpixels), canvas.top)
  end = min(Int(@bottom.y).ceil_div(subpixels), canvas.bottom())
  if first >= end { return false }

  id = canvas.next_id()
  var won: Mask = 0
  start = first - (first - canvas.top) % tile_side
  for group in 0..(end - start).ceil_div(lanes) {
    from = start + group * lanes

    // Each lane finds the span of one row.
    ys = doubles(k => F64(from) + lane_numbers[k])
    long_side = floats(k => F32(crossing(@top, @bottom, ys[k])))
    upper_side = floats(k => F32(crossing(@top, @middle, ys[k])))
    under_side = floats(k => F32(crossing(@middle, @bottom, ys[k])))
    is_upper = lanes_where(k => ys[k] * subpixels < F64(@middle.y))
    short_side = floats(k => if has(is_upper, k) { upper_side[k] } else { under_side[k] })
    in_patch = lanes_where(k => (F64(first) <= ys[k]) & (ys[k] < F64(end)))
    lefts = floats(k => if has(in_patch, k) { lower(long_side[k], short_side[k]) } else { 32_768 })
    rights = floats(k => if has(in_patch, k) { higher(long_side[k], short_side[k]) } else { 0 })
    for quarter in 0..min((end - from).ceil_div(tile_side), lanes / tile_side) {
      invariant if (old canvas).has_ids_below(id) and won == 0 { canvas.has_ids_below(id) }

      y = from + quarter * tile_side
      rows = ints(k => i32(quarter * tile_side + k / tile_side))
      left = floats(k => lefts[rows[k] & 15])
      right = floats(k => rights[rows[k] & 15])
      leftmost = lower(lower(left[0], left[4]), lower(left[8], left[12]))
      rightmost = higher(higher(right[0], right[4]), higher(right[8], right[12]))
      row_start = (y - canvas.top) / tile_side * canvas.tiles_across
      first_tile = leftmost.to_int_clamped(0, 32_768) / tile_side
      tile_ys = floats(k => F32(y) + lane_y[k])
      var xs = floats(k => F32(first_tile * tile_side) + lane_x[k])
      for tile in first_tile..rightmost.to_int_clamped(0, 32_768).ceil_div(tile_side) {
        invariant if (old canvas).has_ids_below(id) and won == 0 { canvas.has_ids_below(id) }

        here = floats(k => {
          nearness = face.nearness.at(xs[k], tile_ys[k])
          if (left[k] <= xs[k]) & (xs[k] < right[k]) { nearness } else { uncovered }
        })

        won |= canvas.paint(row_start + tile, here, face, id)
        xs = floats(k => xs[k] + tile_side)
      }
    }
  }

  won != 0
}
