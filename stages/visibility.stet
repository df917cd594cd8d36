// The cheap pass, which finds what every pixel shows without shading any.

import parallel
import ./camera { Coordinate, Side }
import ./geometry { Face, Geometry, background_face }
import ./raster { Patch }
import ./scene { background }

// The rows that one core rasterizes at a time. They stay in its cache until it's done with them.
const band_rows = 16

// Each list has an item for each pixel, row by row from the top.
pub data Visibility {
  width: Side,
  height: Side,
  // 1 / depth, or 0 for the background.
  nearness: List<F32>,
  objects: List<u32>,
  // Indexes into the faces of the Geometry that was rasterized.
  faces: List<u32>,
}

pub fn Visibility.new(width: Side, height: Side) -> Visibility {
  Visibility {
    width,
    height,
    nearness: List.filled(width * height, F32(0)),
    objects: List.filled(width * height, background),
    faces: List.filled(width * height, background_face),
  }
}

pub fn Visibility.rasterize(edit self, geometry: Geometry) {
  width = @width
  bins = patches_by_band(geometry.patches, @height)
  edit nearness = @nearness[..]
  edit objects = @objects[..]
  edit faces = @faces[..]
  parallel.each_index(bins.size, band => {
    edit band_nearness = nearness.chunk_up_to(band, band_rows * width)
    edit band_faces = faces.chunk_up_to(band, band_rows * width)
    band_nearness.fill(0)
    band_faces.fill(background_face)
    for index in bins[band] {
      geometry.patches[index].draw(band * band_rows, width, edit band_nearness, edit band_faces)
    }

    for i, edit object in objects.chunk_up_to(band, band_rows * width) {
      object = geometry.faces[band_faces[i]].object
    }
  })
}

// Lists the patches that reach each band, in the order that they're to be drawn.
fn patches_by_band(patches: [Patch], height: Side) -> List<List<u32>> {
  var bins = List.filled(height.ceil_div(band_rows), List<u32>())
  for index, patch in patches {
    for band in patch.first_row() / band_rows..patch.end_row().ceil_div(band_rows) {
      bins[band].push(u32(index))
    }
  }

  bins
}
