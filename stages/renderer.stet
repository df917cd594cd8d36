// Draws one frame after another.

import ./camera { Camera, Side, View }
import ./frame { Frame }
import ./geometry { Geometry, Pose }
import ./pixel { Pixel, Rays }
import ./scene { Object, SceneError }

pub type Renderer { latest: Frozen<Frame>, pose: Pose? = none }

pub fn Renderer.new(width: Side, height: Side) -> Renderer {
  Renderer { latest: Frozen.of(Frame.blank(width, height)) }
}

// Draws the next frame. `shade` returns a pixel's color, as any 32 bits that you like, and is
// called on all cores, in no fixed order. The frame never changes, so keep it as long as you like.
pub fn Renderer.render<E>(
  edit self,
  camera: Camera,
  objects: [Object],
  shade: pure fn(Pixel) -> u32 fails E,
) -> Frozen<Frame> fails SceneError | E {
  scene.check_objects(objects)
  view = View(camera, @latest.width(), @latest.height())
  geometry = Geometry(view, objects, @pose)
  @latest.edit_value(next => {
    next.visibility.rasterize(geometry)
    shade_all(edit next, view, geometry, shade)
  })

  @pose = take geometry.pose
  @latest
}

fn shade_all<E>(
  edit next: Frame,
  view: View,
  geometry: Geometry,
  shade: pure fn(Pixel) -> u32 fails E,
) fails E {
  rays = Rays(view)
  next.colors.parallel_chunks(view.width, (start, edit row) => {
    for x, edit color in row {
      face = geometry.faces[next.visibility.faces[start + x]]
      color = shade(rays.pixel(x, start / view.width, face, next.visibility.nearness[start + x]))
    }
  })
}
