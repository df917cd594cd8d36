// Draws one frame after another, and keeps what the next one needs.

import parallel
import ./camera { Camera, Side, View }
import ./canvas { band_rows }
import ./describe { Details }
import ./draw
import ./face { PackedFace }
import ./frame { Frame }
import ./geometry { Geometry, Pose }
import ./history { History, Tolerance }
import ./lanes { padded, stretch }
import ./paint { Painter }
import ./pixel { Pixel, Rays }
import ./resolve { Turn }
import ./scene { Object, SceneError }
import ./visibility { Visibility }

pub type Renderer {
  depth_tolerance: Tolerance,
  latest: Frozen<Frame>,
  // The next frame is drawn here, and only becomes `latest` once it's complete.
  spare: Frozen<Frame>,
  // The scene as `latest` saw it. While this is none, nothing is reused.
  pose: Pose? = none,
  turn: Turn = 0,
}

// History is rejected if its depth is off by more than `depth_tolerance`, as a fraction of the
// depth.
pub fn Renderer.new(width: Side, height: Side, depth_tolerance: Tolerance = 0.005) -> Renderer {
  Renderer {
    depth_tolerance,
    latest: Frozen.of(Frame.blank(width, height)),
    spare: Frozen.of(Frame.blank(width, height)),
  }
}

// Has the next frame shaded in full. Call it at a cut, or when the lighting changes all at once.
pub fn Renderer.forget_history(edit self) { @pose = none }

// Draws the next frame. `shade` returns a pixel's color, as any 32 bits that you like, and is
// called on all cores, in no fixed order. The frame never changes, so keep it as long as you like.
// If this fails, the next call carries on from the last frame that succeeded.
pub fn Renderer.render<E>(
  edit self,
  camera: Camera,
  objects: [Object],
  shade: pure fn(Pixel) -> u32 fails E,
) -> Frozen<Frame> fails SceneError | E {
  scene.check_objects(objects)
  view = View(camera, @latest.width(), @latest.height())
  geometry = Geometry(view, objects)
  @spare.edit_value(next => {
    with_history(@latest.value, @depth_tolerance, history => {
      draw_frame(edit next, geometry, @pose, history, @turn, shade)
    })
  })

  swap(edit @latest, edit @spare)
  @pose = Pose(view, objects)
  @turn = 1 - @turn
  @latest
}

fn with_history<E>(previous: Frame, tolerance: Tolerance, use: fn(History) fails E) fails E {
  Visibility { width, height, ids, faces, first_faces, .. } = previous.visibility
  is_narrow = width < stretch
  wide_ids = if is_narrow { padded(ids, width) } else { List() }
  wide_sources = if is_narrow { padded(previous.sources, width) } else { List() }
  wide_colors = if is_narrow { padded(previous.colors, width) } else { List() }
  use(History {
    width,
    height,
    stride: max(width, stretch),
    ids: if is_narrow { wide_ids[..] } else { ids[..] },
    sources: if is_narrow { wide_sources[..] } else { previous.sources[..] },
    colors: if is_narrow { wide_colors[..] } else { previous.colors[..] },
    faces,
    first_faces,
    tolerance,
  })
}

// A band is painted as soon as it has been rasterized, while its faces are still in the cache.
fn draw_frame<E>(
  edit next: Frame,
  geometry: Geometry,
  before: Pose?,
  history: History,
  turn: Turn,
  shade: pure fn(Pixel) -> u32 fails E,
) fails E {
  rays = Rays(geometry.view)
  width = geometry.view.width
  band_size = band_rows(width) * width
  var reused = List.filled(geometry.bands.size, 0)
  var band_faces = List.filled(reused.size, List<PackedFace>())
  next.visibility.warps.grow_to(reused.size, [])
  edit warps = next.visibility.warps[..]
  edit ids = next.visibility.ids[..]
  edit sources = next.sources[..]
  edit colors = next.colors[..]
  parallel.each_index(reused.size, band => {
    edit band_ids = ids.chunk_up_to(band, band_size)
    edit band_sources = sources.chunk_up_to(band, band_size)
    edit band_colors = colors.chunk_up_to(band, band_size)
    top = band * band_rows(width)
    faces = draw.draw_band(geometry, band).finish(edit band_ids)
    details = Details(geometry, before, faces)
    history.prefetch_faces(top, top + band_rows(width))
    painter = Painter { rays, history, turn, width, faces, details }
    reused[band] = painter.paint(top, band_ids, edit band_sources, edit band_colors, shade)
    details.copy_warps(edit warps[band])
    band_faces[band] = faces
  })

  next.shaded = next.colors.size - reused.sum()
  next.visibility.set_faces(band_faces)
}
