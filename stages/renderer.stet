// Draws one frame after another, and keeps what the next one needs.

import parallel
import ./camera { Camera, Side, View }
import ./frame { Frame }
import ./geometry { Geometry, Pose }
import ./history { History, Tolerance }
import ./pixel { Pixel, Rays }
import ./resolve { Row, Turn }
import ./scene { Object, SceneError }

pub type Renderer {
  depth_tolerance: Tolerance,
  latest: Frozen<Frame>,
  // The next frame is drawn here, and only becomes `latest` once it's complete.
  spare: Frozen<Frame>,
  // The scene as `latest` saw it. While this is none, nothing is reused.
  pose: Pose? = none,
  turn: Turn = 0,
}

// History is rejected if its depth is off by more than `depth_tolerance`, as a fraction of the
// depth.
pub fn Renderer.new(width: Side, height: Side, depth_tolerance: Tolerance = 0.005) -> Renderer {
  Renderer {
    depth_tolerance,
    latest: Frozen.of(Frame.blank(width, height)),
    spare: Frozen.of(Frame.blank(width, height)),
  }
}

// Has the next frame shaded in full. Call it at a cut, or when the lighting changes all at once.
pub fn Renderer.forget_history(edit self) { @pose = none }

// Draws the next frame. `shade` returns a pixel's color, as any 32 bits that you like, and is
// called on all cores, in no fixed order. The frame never changes, so keep it as long as you like.
// If this fails, the next call carries on from the last frame that succeeded.
pub fn Renderer.render<E>(
  edit self,
  camera: Camera,
  objects: [Object],
  shade: pure fn(Pixel) -> u32 fails E,
) -> Frozen<Frame> fails SceneError | E {
  scene.check_objects(objects)
  view = View(camera, @latest.width(), @latest.height())
  geometry = Geometry(view, objects, @pose)
  @spare.edit_value(next => {
    next.visibility.rasterize(geometry)
    resolve_rows(edit next, geometry, history_of(@latest.value, @depth_tolerance), @turn, shade)
  })

  swap(edit @latest, edit @spare)
  @pose = take geometry.pose
  @turn = 1 - @turn
  @latest
}

fn history_of(previous: Frame, tolerance: Tolerance) -> History {
  History {
    width: previous.width(),
    height: previous.height(),
    objects: previous.visibility.objects,
    nearness: previous.visibility.nearness,
    sources: previous.sources,
    colors: previous.colors,
    tolerance,
  }
}

fn resolve_rows<E>(
  edit next: Frame,
  geometry: Geometry,
  history: History,
  turn: Turn,
  shade: pure fn(Pixel) -> u32 fails E,
) fails E {
  rays = Rays(geometry.pose.view)
  seen = next.visibility
  width = seen.width
  edit sources = next.sources[..]
  edit colors = next.colors[..]
  parallel.each_index(seen.height, y => {
    row = Row {
      y,
      nearness: seen.nearness.chunk(y, width),
      motions: seen.motions.chunk(y, width),
      faces: seen.faces.chunk(y, width),
    }

    edit row_sources = sources.chunk(y, width)
    edit row_colors = colors.chunk(y, width)
    row.reuse(geometry, history, turn, edit row_sources, edit row_colors)
    row.shade(geometry, rays, row_sources, edit row_colors, shade)
  })
}
