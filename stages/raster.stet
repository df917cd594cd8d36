// Fills a triangle of any size into a canvas, a span of each row at a time.

import ./canvas { Canvas, id_count, lane_x, lane_y, tile_side, uncovered }
import ./face { Face }
import ./lanes { Doubles, Mask, doubles, floats, has, higher, ints, lanes, lanes_where, lower }

// Corners are snapped to this many steps in a pixel. Coverage is then worked out exactly, so two
// triangles that share an edge leave no crack.
pub const subpixels = 256

pub type Snapped = i32 where -subpixels <= it <= 32_768 * subpixels
pub data Point { x: Snapped, y: Snapped }

// Twice a triangle's area, which is negative if its corners run counterclockwise.
pub fn area(a: Point, b: Point, c: Point) -> Int {
  Int(b.x - a.x) * (c.y - a.y) - Int(c.x - a.x) * (b.y - a.y)
}

// A triangle on the screen, which is all or part of one face.
pub type Patch { top: Point, middle: Point, bottom: Point } where top.y <= middle.y <= bottom.y

pub fn Patch.new(a: Point, b: Point, c: Point) -> Patch {
  (upper, under) = if a.y <= b.y { (a, b) } else { (b, a) }
  if c.y < upper.y {
    Patch { top: c, middle: upper, bottom: under }
  } else if c.y < under.y {
    Patch { top: upper, middle: c, bottom: under }
  } else {
    Patch { top: upper, middle: under, bottom: c }
  }
}

// The first column whose center is on or right of the edge, in row y. This is exact: the products
// have under 48 bits, and a quotient that isn't whole is too far from whole to be rounded to it.
inline fn crossing(upper: Point, under: Point, y: F64) -> F64 {
  drop = F64(under.y - upper.y)
  run = F64(under.x - upper.x)
  ((F64(upper.x) * drop + (y * subpixels - F64(upper.y)) * run) / (drop * subpixels)).ceil()
}

// A pixel, or the end of a row. These are ordered as pixels are read.
pub data Cursor { y: Size, x: Size }

pub Cursor is Ordered

// The pixels from one cursor up to another. By default, that's all of them.
pub data Run { from: Cursor = Cursor { y: 0, x: 0 }, to: Cursor = Cursor { y: 32_768, x: 0 } }

// The canvas's rows that the patch reaches, ending just before the second.
inline fn Patch.rows(self, canvas: Canvas) -> (Int, Int) {
  (
    max(Int(@top.y).ceil_div(subpixels), canvas.top),
    min(Int(@bottom.y).ceil_div(subpixels), canvas.bottom()),
  )
}

// Adds the canvas's pixels that the patch covers within this many steps of an edge.
pub fn Patch.add_rim(self, canvas: Canvas, width: F32, edit rim: List<Cursor>) {
  (first, end) = @rows(canvas)
  for y in first..end {
    long_side = crossing(@top, @bottom, F64(y))
    short_side = if y * subpixels < @middle.y {
      crossing(@top, @middle, F64(y))
    } else {
      crossing(@middle, @bottom, F64(y))
    }

    // Whatever is between two pixels that aren't on the rim isn't on it either.
    var left = lower(long_side, short_side).to_int() else panic("it's in view")
    var right = higher(long_side, short_side).to_int() else panic("it's in view")
    while left < right and @is_on_rim(left, y, width) {
      rim.push(Cursor { y, x: left })
      left += 1
    }

    while left < right and @is_on_rim(right - 1, y, width) {
      right -= 1
      rim.push(Cursor { y, x: right })
    }
  }
}

fn Patch.is_on_rim(self, x: Int, y: Int, width: F32) -> Bool {
  center = Point { x: i32(x * subpixels), y: i32(y * subpixels) }
  [(@top, @middle), (@middle, @bottom), (@bottom, @top)].any(((from, to)) => {
    length = Int(to.x - from.x).abs() + Int(to.y - from.y).abs()
    F64(area(from, to, center).abs()) <= F64(width) * F64(length)
  })
}

const lane_numbers: Doubles = [0, 1, 2, 3, 4, 5, 6, 7, 8, 9, 10, 11, 12, 13, 14, 15]

// Draws the part of a patch that's in the canvas and the run, and returns whether any of it is the
// nearest. A center that's exactly on an edge belongs to the patch below it or to its right.
internal simd fn Patch.draw(self, face: Face, edit canvas: Canvas, run: Run = Run {}) -> Bool {
  proved require canvas.faces.size < id_count
  spec next = old canvas.faces.size
  claim if (old canvas).has_ids_below(next + 1) { canvas.has_ids_below(next + 1) }
  claim if (old canvas).has_ids_below(next) and not result { canvas.has_ids_below(next) }

  reached = @rows(canvas)
  (first, end) = (max(reached.0, run.from.y), min(reached.1, run.to.y + 1))
  if first >= end { return false }

  id = canvas.next_id()
  var won: Mask = 0
  start = first - (first - canvas.top) % tile_side
  for group in 0..(end - start).ceil_div(lanes) {
    from = start + group * lanes

    // Each lane finds the span of one row.
    ys = doubles(k => F64(from) + lane_numbers[k])
    long_side = floats(k => F32(crossing(@top, @bottom, ys[k])))
    upper_side = floats(k => F32(crossing(@top, @middle, ys[k])))
    under_side = floats(k => F32(crossing(@middle, @bottom, ys[k])))
    is_upper = lanes_where(k => ys[k] * subpixels < F64(@middle.y))
    short_side = floats(k => if has(is_upper, k) { upper_side[k] } else { under_side[k] })
    in_patch = lanes_where(k => (F64(first) <= ys[k]) & (ys[k] < F64(end)))
    starts = floats(k => if ys[k] == F64(run.from.y) { F32(run.from.x) } else { 0 })
    stops = floats(k => if ys[k] == F64(run.to.y) { F32(run.to.x) } else { 32_768 })
    lefts = floats(k => {
      if has(in_patch, k) { higher(lower(long_side[k], short_side[k]), starts[k]) } else { 32_768 }
    })

    rights = floats(k => {
      if has(in_patch, k) { lower(higher(long_side[k], short_side[k]), stops[k]) } else { 0 }
    })

    for quarter in 0..min((end - from).ceil_div(tile_side), lanes / tile_side) {
      invariant if (old canvas).has_ids_below(id) and won == 0 { canvas.has_ids_below(id) }

      y = from + quarter * tile_side
      rows = ints(k => i32(quarter * tile_side + k / tile_side))
      left = floats(k => lefts[rows[k] & 15])
      right = floats(k => rights[rows[k] & 15])
      leftmost = lower(lower(left[0], left[4]), lower(left[8], left[12]))
      rightmost = higher(higher(right[0], right[4]), higher(right[8], right[12]))
      row_start = (y - canvas.top) / tile_side * canvas.tiles_across
      first_tile = leftmost.to_int_clamped(0, 32_768) / tile_side
      tile_ys = floats(k => F32(y) + lane_y[k])
      var xs = floats(k => F32(first_tile * tile_side) + lane_x[k])
      for tile in first_tile..rightmost.to_int_clamped(0, 32_768).ceil_div(tile_side) {
        invariant if (old canvas).has_ids_below(id) and won == 0 { canvas.has_ids_below(id) }

        here = floats(k => {
          nearness = face.nearness.at(xs[k], tile_ys[k])
          if (left[k] <= xs[k]) & (xs[k] < right[k]) { nearness } else { uncovered }
        })

        won |= canvas.paint(row_start + tile, here, face, id)
        xs = floats(k => xs[k] + tile_side)
      }
    }
  }

  won != 0
}
