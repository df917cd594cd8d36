// The terms in which `Renderer.render` claims its rules. They're about whole frames, a pixel at a
// time, and know nothing of vectors or padding.

import ./camera { View }
import ./canvas { band_rows }
import ./describe { facet_of }
import ./draw { draw_band }
import ./face { Face }
import ./frame { Frame }
import ./geometry { Geometry }
import ./history { Source, Tolerance }
import ./landing { Spot }
import ./motion { Expectation, steps }
import ./pixel { Pixel, Place, Rays }
import ./scene { Object }
import ./shade as shading { gives }

// Whether the rasterizer gives the pixel this face. That depends on nothing but the scene. It
// doesn't say that the face is the nearest, which is only tested.
pub spec fn is_drawn(view: View, objects: [Object], x: Int, y: Int, face: Face) -> Bool {
  opaque
  rows = band_rows(view.width)
  0 <= y < view.height
    and not (if Geometry(view, objects) returns geometry {
      if draw_band(geometry, y / rows) returns canvas {
        not identical(face, canvas.face_at(x, y % rows))
      }
    })
}

// What the shading function is told of a pixel. Earlier frames have no part in it.
pub spec fn pixel_of(view: View, objects: [Object], face: Face, x: Place, y: Place) -> Pixel {
  opaque
  facet = facet_of(view, objects, face) else return Rays(view).background_pixel(x, y)
  Rays(view).surface_pixel(face, facet, x, y)
}

// Whether this is the color that the shading function returns for a pixel that shows this face.
pub spec fn is_its_color<E>(
  view: View,
  objects: [Object],
  face: Face,
  x: Int,
  y: Int,
  color: u32,
  shade: pure fn(Pixel) -> u32 fails E,
) -> Bool {
  opaque
  0 <= x < 32_768
    and 0 <= y < 32_768
    and gives(shade, pixel_of(view, objects, face, i32(x), i32(y)), color)
}

// Whether every pixel that's less than a pixel from the spot shows this object.
pub spec fn shows_object(frame: Frame, spot: Spot, object: u32) -> Bool {
  opaque
  every y in 0..frame.height() {
    every x in 0..frame.width() {
      if spot.is_by(x, y) { frame.face_at(x, y).object == object }
    }
  }
}

// Whether each of those has the depth that's expected there.
pub spec fn shows_depth(
  frame: Frame,
  spot: Spot,
  expects: Expectation,
  tolerance: Tolerance,
) -> Bool {
  opaque
  every y in 0..frame.height() {
    every x in 0..frame.width() {
      if spot.is_by(x, y) { has_depth(frame, expects, tolerance, x, y) }
    }
  }
}

pub spec fn has_depth(
  frame: Frame,
  expects: Expectation,
  tolerance: Tolerance,
  x: Int,
  y: Int,
) -> Bool {
  opaque
  found = frame.face_at(x, y).nearness.at(F32(x), F32(y))
  (found - expects.nearness_at(F32(x), F32(y))).abs() <= tolerance * found
}

// Whether one of those was shaded, and not reused, and got this color.
pub spec fn was_shaded(frame: Frame, spot: Spot, color: u32) -> Bool {
  opaque
  any y in 0..frame.height() {
    any x in 0..frame.width() {
      spot.is_by(x, y) and frame.source_at(x, y) != :reused and frame.color_at(x, y) == color
    }
  }
}

// The source of a pixel that isn't scheduled, if its motion leads to this spot in the last frame.
pub spec fn source_for(
  last: Frame,
  spot: Spot,
  expects: Expectation,
  tolerance: Tolerance,
  is_coarse: Bool,
) -> Source {
  opaque
  if not expects.was_there { return :no_history }
  if not 0 <= spot.across <= (last.width() - 1) * steps { return :off_screen }
  if not 0 <= spot.down <= (last.height() - 1) * steps { return :off_screen }
  if not shows_object(last, spot, expects.object) { return :other_object }
  if not shows_depth(last, spot, expects, tolerance) { return :other_depth }
  if spot.is_on_center() and last.source_at(spot.column(0), spot.row(0)) == :reused {
    return :too_old
  }

  if is_coarse { :too_coarse } else { :reused }
}
