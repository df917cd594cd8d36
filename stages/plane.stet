// A quantity that changes linearly across the screen.

import vectors { Vec3 }

pub data Plane { per_x: F32, per_y: F32, at_origin: F32 }

// The plane whose value at a pixel is the dot product of `row` with (x, y, 1).
pub inline fn Plane.of_row(row: Vec3<F64>) -> Plane {
  Plane { per_x: F32(row.x), per_y: F32(row.y), at_origin: F32(row.z) }
}

pub inline fn Plane.flat(value: F32) -> Plane { Plane { per_x: 0, per_y: 0, at_origin: value } }

// The part in parentheses is the same all along a row, so a loop over x works it out once.
pub inline fn Plane.at(self, x: F32, y: F32) -> F32 { @per_x * x + (@per_y * y + @at_origin) }

pub inline fn Plane.is_finite(self) -> Bool {
  @per_x.is_finite() and @per_y.is_finite() and @at_origin.is_finite()
}

// Reads a plane from three words of a packed record.
pub inline fn Plane.unpack(word: fn(Int) -> u32, first: Int) -> Plane {
  Plane {
    per_x: F32.from_bits(word(first)),
    per_y: F32.from_bits(word(first + 1)),
    at_origin: F32.from_bits(word(first + 2)),
  }
}

pub inline fn Plane.pack(self, put: fn(Int, u32), first: Int) {
  put(first, @per_x.bits())
  put(first + 1, @per_y.bits())
  put(first + 2, @at_origin.bits())
}
