// Draws the scene into one band's canvas, straight from the meshes.

import ./camera { View, ViewPoint }
import ./canvas { Canvas, band_rows }
import ./clip
import ./face { Face, Nearness }
import ./geometry { Geometry }
import ./lanes { lanes, lanes_where, next_lane }
import ./plane { Plane }
import ./raster { Patch }
import ./scene { Object }

pub fn draw_band(geometry: Geometry, band: Size) -> Canvas {
  view = geometry.view
  top = band * band_rows(view.width)
  var canvas = Canvas(view.width, top, min(band_rows(view.width), view.height - top))
  for index in geometry.bands[band] { draw_object(geometry, index, edit canvas) }
  canvas
}

simd fn draw_object(geometry: Geometry, index: u32, edit canvas: Canvas) {
  object = geometry.objects[index]
  model = geometry.models[index]
  clusters = object.mesh.clusters().list
  (top, bottom) = (i32(canvas.top), i32(canvas.bottom()))
  for row, outlines in model.clusters {
    var in_band = lanes_where(k => {
      outline = outlines.at(k)
      (outline.top < bottom) & (outline.bottom > top) & (not outline.is_empty())
    })

    while in_band != 0 {
      at = row * lanes + next_lane(edit in_band)
      [a, b, c] = clusters.get(at) else break
      to_view = model.projection.to_view
      canvas.make_room()
      for k in 0..lanes {
        corners = [
          to_view.transform_point(a.at(k).to_f64()),
          to_view.transform_point(b.at(k).to_f64()),
          to_view.transform_point(c.at(k).to_f64()),
        ]
        draw_triangle(geometry.view, object, index + 1, u32(at * lanes + k), corners, edit canvas)
      }
    }
  }
}

fn draw_triangle(
  view: View,
  object: Object,
  rank: u32,
  triangle: u32,
  corners: [ViewPoint; 3],
  edit canvas: Canvas,
) {
  [a, b, c] = corners
  crossed_a = clip.boundaries_crossed(view, a)
  crossed_b = clip.boundaries_crossed(view, b)
  crossed_c = clip.boundaries_crossed(view, c)
  if (crossed_a & crossed_b & crossed_c) != 0 { return }

  // This is the determinant of the corners, and it's negative if they run counterclockwise. A
  // mirrored object's triangles wind the other way.
  across = (b - a).cross(c - a)
  volume = across.dot(a)
  is_mirrored = object.placement.linear.determinant() < 0
  if object.sides is :front and (volume < 0) == is_mirrored { return }

  // A triangle that has no area, or is seen exactly edge-on, has no planes and hides nothing.
  scale = 1 / volume
  plane = Plane.of_row(across * scale)
  if not [across, b.cross(c), c.cross(a), a.cross(b)].all(
    row => Plane.of_row(row * scale).is_finite()
  ) {
    return
  }

  clipped = if (crossed_a | crossed_b | crossed_c) == 0 {
    List()
  } else {
    clip.visible_part(view, corners)
  }

  polygon = if (crossed_a | crossed_b | crossed_c) == 0 { corners[..] } else { clipped[..] }
  if polygon.size < 3 { return }

  var nearest = polygon[0].z, farthest = polygon[0].z
  for corner in polygon[1..] {
    (nearest, farthest) = (min(nearest, corner.z), max(farthest, corner.z))
  }

  nearness = Nearness { plane, least: F32(1 / farthest), most: F32(1 / nearest) }
  face = Face { nearness, object: object.number, rank, triangle }
  hub = clip.snap(view, polygon[0])
  var last = clip.snap(view, polygon[1]), shows = false
  for corner in polygon[2..] {
    next = clip.snap(view, corner)
    shows = Patch(hub, last, next).draw(face, edit canvas) or shows
    last = next
  }

  if shows { canvas.keep(face) }
}
