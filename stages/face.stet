// A triangle that has been drawn. A pixel only records which face it shows, and its object, depth
// and motion follow from that.
//
// Depth is kept as *nearness*, which is 1 / depth. That's linear across a triangle on the screen,
// and is 0 for the background.

import ./lanes { higher, lower }
import ./plane { Plane }
import ./scene { background }

// A triangle's nearness. Snapping can cover a pixel that's just outside the true triangle, where
// the plane of one that's seen almost edge-on may be wildly off, so it's held to the corners'
// range. Where that isn't enough, the pixel is a stray, and its face has a narrower one.
pub data Nearness { plane: Plane, least: F32, most: F32 }

pub inline fn Nearness.at(self, x: F32, y: F32) -> F32 { @held(@plane.at(x, y)) }
pub inline fn Nearness.held(self, value: F32) -> F32 { higher(lower(value, @most), @least) }

pub inline fn Nearness.unpack(word: fn(Int) -> u32) -> Nearness {
  Nearness {
    plane: Plane.unpack(word, 0),
    least: F32.from_bits(word(3)),
    most: F32.from_bits(word(4)),
  }
}

pub inline fn Nearness.pack(self, put: fn(Int, u32)) {
  @plane.pack(put, 0)
  put(3, @least.bits())
  put(4, @most.bits())
}

pub data Face {
  nearness: Nearness,
  object: u32,
  // The object's place in the caller's list, counting from 1.
  rank: u32,
  triangle: u32,
}

pub const backdrop = Face {
  nearness: Nearness { plane: Plane.flat(0), least: 0, most: 0 },
  object: background,
  rank: 0,
  triangle: 0,
}

// Of two faces that are equally near, the one that comes first is shown.
pub inline fn Face.comes_before(self, other: Face) -> Bool {
  @rank < other.rank or (@rank == other.rank and @triangle < other.triangle)
}

// Records are stored as arrays of words, since sixteen of those can be turned into vectors by a few
// shuffles.
pub type PackedFace = [u32; 8]

pub inline fn Face.unpack(word: fn(Int) -> u32) -> Face {
  Face { nearness: Nearness.unpack(word), object: word(5), rank: word(6), triangle: word(7) }
}

pub inline fn Face.of(packed: PackedFace) -> Face { Face.unpack(j => packed[j]) }

pub inline fn Face.pack(self, put: fn(Int, u32)) {
  @nearness.pack(put)
  put(5, @object)
  put(6, @rank)
  put(7, @triangle)
}

pub inline fn Face.packed(self) -> PackedFace {
  var packed = [u32(0); 8]
  @pack((j, word) => { packed[j] = word })
  packed
}
