// Sixteen triangles or pixels are worked on side by side, one in each lane of a vector. In a
// `simd fn`, each of these arrays stays in registers, and each loop becomes a few instructions.

import masks
import vectors { Vec3 }

pub const lanes = 16

pub type Lane = masks.Lane16
pub type Floats = [F32; lanes]
pub type Doubles = [F64; lanes]
pub type Ints = [i32; lanes]
pub type Words = [u32; lanes]

// A set of lanes, with lane 0 in the lowest bit.
pub type Mask = u16

pub const all_lanes: Mask = 0xffff

inline fn row<T: Plain>(blank: T, value: fn(Lane) -> T) -> [T; lanes] {
  var values = [blank; lanes]
  for k in 0..lanes { values[k] = value(k) }
  values
}

pub inline fn floats(value: fn(Lane) -> F32) -> Floats { row(F32(0), value) }
pub inline fn doubles(value: fn(Lane) -> F64) -> Doubles { row(0.0, value) }
pub inline fn ints(value: fn(Lane) -> i32) -> Ints { row(i32(0), value) }
pub inline fn words(value: fn(Lane) -> u32) -> Words { row(u32(0), value) }
pub inline fn lanes_where(is_so: fn(Lane) -> Bool) -> Mask { masks.bitmask_x16(is_so) }

pub inline fn has(mask: Mask, k: Lane) -> Bool { (mask >> k) & 1 != 0 }

pub inline fn first_lanes(count: Size) -> Mask {
  require count <= lanes
  claim every k in 0..lanes { has(result, k) == (k < count) }

  Mask((1 << count) - 1)
}

// Takes the lanes in the mask from `inside`, and the others from `outside`.
pub inline fn blend(mask: Mask, inside: Words, outside: Words) -> Words {
  claim every k in 0..lanes {
    result[k] == if has(mask, k) { inside[k] } else { outside[k] }
  }

  words(k => if has(mask, k) { inside[k] } else { outside[k] })
}

// Removes the lowest lane from a mask, and returns it.
pub inline fn next_lane(edit mask: Mask) -> Lane {
  require mask != 0
  claim has(old mask, result) and mask < old mask
  claim mask == old mask & ~(Mask(1) << result)
    and mask.count_ones() == (old mask).count_ones() - 1 by bits
  claim every k in 0..lanes { has(mask, k) == (has(old mask, k) and k != result) }

  k = mask.trailing_zeros()
  mask &= mask - 1
  k
}

// Unlike `min` and `max`, these take one instruction. They return b if either is NaN.
pub inline fn lower<T: Ordered + Plain>(a: T, b: T) -> T {
  if a < b { a } else { b }
}

pub inline fn higher<T: Ordered + Plain>(a: T, b: T) -> T {
  if a > b { a } else { b }
}

pub data Points { x: Doubles, y: Doubles, z: Doubles }

pub inline fn points(point: fn(Lane) -> Vec3<F64>) -> Points {
  claim every k in 0..lanes { identical(result.at(k), point(k)) }

  var x = [0.0; lanes], y = [0.0; lanes], z = [0.0; lanes]
  for k in 0..lanes {
    here = point(k)
    x[k] = here.x
    y[k] = here.y
    z[k] = here.z
  }

  Points { x, y, z }
}

pub inline fn Points.at(self, k: Lane) -> Vec3<F64> { Vec3 { x: @x[k], y: @y[k], z: @z[k] } }

// Returns word j of lane k's record at [j][k].
pub inline fn gather<n>(records: [[u32; n]], at: fn(Lane) -> Int) -> [Words; n] {
  claim every k in 0..lanes {
    0 <= at(k) < records.size and every j in 0..n { result[j][k] == records[at(k)][j] }
  }

  var rows = [[u32(0); n]; lanes], columns = [[u32(0); lanes]; n]
  for k in 0..lanes {
    record = records[at(k)]
    for j in 0..n { rows[k][j] = record[j] }
  }

  for j in 0..n {
    for k in 0..lanes { columns[j][k] = rows[k][j] }
  }

  columns
}

// The opposite of `gather`: returns each lane's record.
pub inline fn transposed<n>(columns: [Words; n]) -> [[u32; n]; lanes] {
  claim every k in 0..lanes {
    every j in 0..n { result[k][j] == columns[j][k] }
  }

  var records = [[u32(0); n]; lanes]
  for k in 0..lanes {
    for j in 0..n { records[k][j] = columns[j][k] }
  }

  records
}

// Like `gather`, for lanes that all have the same record.
pub inline fn spread<n>(record: [u32; n]) -> [Words; n] {
  claim every k in 0..lanes {
    every j in 0..n { result[j][k] == record[j] }
  }

  var columns = [[u32(0); lanes]; n]
  for j in 0..n {
    for k in 0..lanes { columns[j][k] = record[j] }
  }

  columns
}

// A row of pixels is taken this many at a time, which is a vector of each color of the
// checkerboard.
pub const stretch = 2 * lanes

pub inline fn stretch_at<T: Plain>(items: [T], start: Size) -> [T; stretch] {
  part = items[start..start + stretch]
  var found = [part[0]; stretch]
  for j in 0..stretch { found[j] = part[j] }
  found
}

pub spec fn is_padded<T: Exact>(wide: [T], items: [T], width: Int) -> Bool {
  width > 0 and wide.size == items.size / width * stretch and every at in 0..wide.size {
    identical(
      wide.get(at),
      items.get(at / stretch * width + if at % stretch < width { at % stretch } else { 0 }),
    )
  }
}

// Copies rows of `width` items, and fills each out to a stretch.
pub fn padded<T: Plain>(items: [T], width: Size) -> List<T> {
  require 1 <= width <= stretch, items.size % width == 0
  claim is_padded(result, items, width)

  var all = List<T>()
  all.reserve_exact(items.size / width * stretch)
  for y in 0..items.size / width {
    items_in_row = items.chunk(y, width)
    all.extend(items_in_row)
    all.grow_by(stretch - width, items_in_row[0])
  }

  all
}
