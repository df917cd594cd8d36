// The terms in which `Renderer.render` claims its rules. They're about whole frames, a pixel at a
// time, and know nothing of vectors or padding.

import ./camera { View }
import ./canvas { band_rows }
import ./describe { facet_of }
import ./draw { draw_band }
import ./face { Face }
import ./frame { Frame }
import ./geometry { Geometry }
import ./history { Source, Tolerance }
import ./landing { Spot }
import ./motion { Expectation, Warp, no_motion, steps }
import ./pixel { Pixel, Place, Rays }
import ./scene { Object }
import ./shade as shading { gives }

// Whether the rasterizer gives the pixel this face. That depends on nothing but the scene. It
// doesn't say that the face is the nearest, which is only tested.
pub spec fn is_drawn(view: View, objects: [Object], x: Int, y: Int, face: Face) -> Bool {
  opaque
  rows = band_rows(view.width)
  0 <= y < view.height
    and not (if Geometry(view, objects) returns geometry {
      if draw_band(geometry, y / rows) returns canvas {
        not identical(face, canvas.face_at(x, y % rows))
      }
    })
}

// What the shading function is told of a pixel. Earlier frames have no part in it.
pub spec fn pixel_of(view: View, objects: [Object], face: Face, x: Place, y: Place) -> Pixel {
  opaque
  facet = facet_of(view, objects, face) else return Rays(view).background_pixel(x, y)
  Rays(view).surface_pixel(face, facet, x, y)
}

// Whether this is the color that the shading function returns for a pixel that shows this face.
pub spec fn is_its_color<E>(
  view: View,
  objects: [Object],
  face: Face,
  x: Int,
  y: Int,
  color: u32,
  shade: pure fn(Pixel) -> u32 fails E,
) -> Bool {
  opaque
  0 <= x < 32_768
    and 0 <= y < 32_768
    and gives(shade, pixel_of(view, objects, face, i32(x), i32(y)), color)
}

// Whether every pixel that's less than a pixel from the spot shows this object.
pub spec fn shows_object(frame: Frame, spot: Spot, object: u32) -> Bool {
  opaque
  every y in 0..frame.height() {
    every x in 0..frame.width() {
      if spot.is_by(x, y) { frame.face_at(x, y).object == object }
    }
  }
}

// Whether each of those has the depth that's expected there.
pub spec fn shows_depth(
  frame: Frame,
  spot: Spot,
  expects: Expectation,
  tolerance: Tolerance,
) -> Bool {
  opaque
  every y in 0..frame.height() {
    every x in 0..frame.width() {
      if spot.is_by(x, y) { has_depth(frame, expects, tolerance, x, y) }
    }
  }
}

pub spec fn has_depth(
  frame: Frame,
  expects: Expectation,
  tolerance: Tolerance,
  x: Int,
  y: Int,
) -> Bool {
  opaque
  found = frame.face_at(x, y).nearness.at(F32(x), F32(y))
  (found - expects.nearness_at(F32(x), F32(y))).abs() <= tolerance * found
}

// Whether one of those was shaded, and not reused, and got this color.
pub spec fn was_shaded(frame: Frame, spot: Spot, color: u32) -> Bool {
  opaque
  any y in 0..frame.height() {
    any x in 0..frame.width() {
      spot.is_by(x, y) and frame.source_at(x, y) != :reused and frame.color_at(x, y) == color
    }
  }
}

// The color that history offers: that of the nearest of those, or of the next if that was reused.
pub spec fn color_for(last: Frame, spot: Spot) -> u32 {
  opaque
  is_old = last.source_at(spot.column(spot.nearest()), spot.row(spot.nearest())) == :reused
  corner = if is_old { spot.second() } else { spot.nearest() }
  last.color_at(spot.column(corner), spot.row(corner))
}

// The source of a pixel that isn't scheduled, if its motion leads to this spot in the last frame,
// and if colors aren't checked.
pub spec fn source_for(
  last: Frame,
  spot: Spot,
  expects: Expectation,
  tolerance: Tolerance,
  is_coarse: Bool,
) -> Source {
  opaque
  if not expects.was_there { return :no_history }
  if not 0 <= spot.across <= (last.width() - 1) * steps { return :off_screen }
  if not 0 <= spot.down <= (last.height() - 1) * steps { return :off_screen }
  if not shows_object(last, spot, expects.object) { return :other_object }
  if not shows_depth(last, spot, expects, tolerance) { return :other_depth }
  if spot.is_on_center() and last.source_at(spot.column(0), spot.row(0)) == :reused {
    return :too_old
  }

  if is_coarse { :too_coarse } else { :reused }
}

pub spec fn byte_of(color: u32, shift: Int) -> Int { Int(color) / (1 << shift) % 256 }

// Whether any one of the four bytes differs by more than the tolerance.
pub spec fn colors_differ(a: u32, b: u32, tolerance: Int) -> Bool {
  opaque
  (byte_of(a, 0) - byte_of(b, 0)).abs() > tolerance
    or (byte_of(a, 8) - byte_of(b, 8)).abs() > tolerance
    or (byte_of(a, 16) - byte_of(b, 16)).abs() > tolerance
    or (byte_of(a, 24) - byte_of(b, 24)).abs() > tolerance
}

// Whether the motion that's reported for the pixel at (x, y) isn't zero.
pub spec fn has_moved(warp: Warp, x: Int, y: Int) -> Bool {
  opaque
  warp.motion(F32(x), F32(y)) != no_motion
}

// Whether the color check rejects this color for the pixel at (x, y).
pub spec fn is_other_color(
  frame: Frame,
  last: Frame,
  tolerance: Int,
  x: Int,
  y: Int,
  color: u32,
) -> Bool {
  opaque
  is_moving = has_moved(frame.warp_at(x, y), x, y)
  gives_away(frame, last, tolerance, x - 1, y, color, is_moving)
    or gives_away(frame, last, tolerance, x + 1, y, color, is_moving)
    or gives_away(frame, last, tolerance, x, y - 1, color, is_moving)
    or gives_away(frame, last, tolerance, x, y + 1, color, is_moving)
}

// Whether the neighbor at (x, y) is in the frame, isn't left out as still detail, and differs.
pub spec fn gives_away(
  frame: Frame,
  last: Frame,
  tolerance: Int,
  x: Int,
  y: Int,
  color: u32,
  is_moving: Bool,
) -> Bool {
  0 <= x < frame.width()
    and 0 <= y < frame.height()
    and (is_moving or frame.color_at(x, y) != last.color_at(x, y))
    and colors_differ(color, frame.color_at(x, y), tolerance)
}

// Whether the pixel at (x, y) is like each pixel that's one step away, unless it hasn't moved and
// that one hasn't changed.
pub spec fn fits_in(frame: Frame, last: Frame, tolerance: Int, x: Int, y: Int) -> Bool {
  opaque
  every row in 0..frame.height() {
    every column in 0..frame.width() {
      theirs = frame.color_at(column, row)
      if (column - x).abs() + (row - y).abs() == 1
          and colors_differ(frame.color_at(x, y), theirs, tolerance) {
        not has_moved(frame.warp_at(x, y), x, y) and theirs == last.color_at(column, row)
      }
    }
  }
}
