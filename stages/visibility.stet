// What the cheap pass found: the face that each pixel shows, which gives its object, depth and
// motion.

import parallel
import ./camera { Coordinate, Side }
import ./canvas { FaceId, band_rows }
import ./face { Face, PackedFace, backdrop }
import ./motion { Motion, Warp, still_warp }

// A frame has at most 2^15 bands, each with at most 2^16 faces.
pub type FirstFace = u32 where it <= 1 << 31

pub data Visibility {
  width: Side,
  height: Side,
  // For each pixel, row by row from the top, an index among the faces of its band.
  ids: List<FaceId>,
  // The faces of all of the bands, one band after another.
  faces: List<PackedFace> = [backdrop.packed()],
  // For each row, where its band's faces begin.
  first_faces: List<FirstFace> = [],
  // For each band, how each of its faces has moved.
  warps: List<List<Warp>> = [],
}

pub spec fn Visibility.id_at(self, x: Int, y: Int) -> FaceId { @ids.get(y * @width + x) else 0 }

pub spec fn Visibility.face_at(self, x: Int, y: Int) -> Face {
  Face.of(@faces.get(Int(@first_faces.get(y) else 0) + @id_at(x, y)) else [0; 8])
}

pub spec fn Visibility.has_face(self, x: Int, y: Int) -> Bool {
  Int(@first_faces.get(y) else 0) + @id_at(x, y) < @faces.size
}

pub spec fn Visibility.warp_at(self, x: Int, y: Int) -> Warp {
  warps = @warps.get(y / band_rows(@width)) else return still_warp
  warps.get(@id_at(x, y)) else still_warp
}

pub fn Visibility.new(width: Side, height: Side) -> Visibility {
  ids = List.filled(width * height, FaceId(0))
  Visibility { width, height, ids, first_faces: List.filled(height, FirstFace(0)) }
}

pub fn Visibility.set_faces(edit self, bands: [List<PackedFace>]) {
  spec rows = band_rows(old @width)
  claim @first_faces.size == bands.size * rows
  claim every y, first in @first_faces {
    y / rows < bands.size
      and every id, face in bands[y / rows] { identical(@faces.get(Int(first) + id), face) }
  }

  var starts: List<Int> = [0]
  @first_faces.clear()
  for i, band in bands {
    invariant starts.size == i + 1 and @first_faces.size == i * rows
    invariant every done in 0..i { starts[done + 1] == starts[done] + bands[done].size }
    invariant every later in 0..i + 1 {
      every done in 0..later { starts[done + 1] <= starts[later] }
    }

    invariant every y, first in @first_faces { y / rows < i and first == starts[y / rows] }

    start = starts[i]
    @first_faces.grow_by(band_rows(@width), u32(start))
    starts.push(start + band.size)
  }

  @faces.truncate(starts[bands.size])
  @faces.grow_to(starts[bands.size], [0; 8])
  parallel.parts(edit @faces, starts, (band, edit part) => {
    invariant every done in 0..band {
      every id, face in bands[done] { identical(@faces.get(starts[done] + id), face) }
    }

    part.copy_from(bands[band])
  })
}

pub inline fn Visibility.index(self, x: Coordinate, y: Coordinate) -> Size {
  require x < @width, y < @height

  y * @width + x
}

pub inline fn Visibility.face(self, x: Coordinate, y: Coordinate) -> Face {
  id = @ids[@index(x, y)]
  Face.of(@faces[Int(@first_faces[y]) + id])
}

pub fn Visibility.motion(self, x: Coordinate, y: Coordinate) -> Motion {
  id = @ids[@index(x, y)]
  @warps[y / band_rows(@width)][id].motion(F32(x), F32(y))
}
