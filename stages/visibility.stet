// The cheap pass, which finds what every pixel shows without shading any.

import parallel
import ./camera { Coordinate, Side }
import ./geometry { Geometry, background_face }
import ./motion { Motion, unknown_motion }
import ./raster { band_rows }
import ./scene { background }

// Each list has an item for each pixel, row by row from the top.
pub data Visibility {
  width: Side,
  height: Side,
  // 1 / depth, or 0 for the background.
  nearness: List<F32>,
  objects: List<u32>,
  motions: List<Motion>,
  // The ids of faces in the Geometry that was rasterized.
  faces: List<u32>,
}

pub fn Visibility.new(width: Side, height: Side) -> Visibility {
  Visibility {
    width,
    height,
    nearness: List.filled(width * height, F32(0)),
    objects: List.filled(width * height, background),
    motions: List.filled(width * height, unknown_motion),
    faces: List.filled(width * height, background_face),
  }
}

pub fn Visibility.rasterize(edit self, geometry: Geometry) {
  (width, band_count) = (@width, @height.ceil_div(band_rows))
  edit nearness = @nearness[..]
  edit objects = @objects[..]
  edit motions = @motions[..]
  edit faces = @faces[..]
  parallel.each_index(band_count, band => {
    edit band_nearness = nearness.chunk_up_to(band, band_rows * width)
    edit band_faces = faces.chunk_up_to(band, band_rows * width)
    band_nearness.fill(0)
    band_faces.fill(background_face)
    for batch in geometry.batches {
      for patch in batch.bands[band] {
        patch.draw(band * band_rows, width, edit band_nearness, edit band_faces)
      }
    }

    edit band_objects = objects.chunk_up_to(band, band_rows * width)
    edit band_motions = motions.chunk_up_to(band, band_rows * width)
    for row in 0..band_faces.size / width {
      describe_row(
        geometry,
        band * band_rows + row,
        band_faces.chunk(row, width),
        edit band_objects.chunk(row, width),
        edit band_motions.chunk(row, width),
      )
    }
  })
}

// Writes each pixel's object and motion. This waits until the nearest faces are known, so that
// hidden ones cost nothing here.
simd fn describe_row(
  geometry: Geometry,
  y: Coordinate,
  shown: [u32],
  edit objects: [u32],
  edit motions: [Motion],
) {
  require objects.size == shown.size, motions.size == shown.size, shown.size <= 32_768

  var left = 0
  while left < shown.size {
    var right = left + 1
    while right < shown.size and shown[right] == shown[left] { right += 1 }

    face = geometry.face(shown[left])
    objects[left..right].fill(face.object)
    face.past.fill(left, y, edit motions[left..right])
    left = right
  }
}
