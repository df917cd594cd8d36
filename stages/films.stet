// The rules that are about more than one frame. Each is claimed of a function that draws those
// frames, beginning with a renderer in any state. Nothing calls these.

part of renderer

// What a shading function may fail with. It could be any type.
pub data Refusal { code: Int }

pub data Shot { camera: Camera, objects: List<Object> }

// No color is more than one frame old: each is one that this frame's shading function returned for
// its own pixel, or that the last frame's returned for a pixel of the same object.
pub fn second_of_two(
  edit renderer: Renderer,
  first: Shot,
  shade_first: pure fn(Pixel) -> u32 fails Refusal,
  second: Shot,
  shade_second: pure fn(Pixel) -> u32 fails Refusal,
) -> (Frozen<Frame>, Frozen<Frame>) {
  spec width = old renderer.latest.width()
  spec height = old renderer.latest.height()
  claim if succeeds {
    every y in 0..height {
      every x in 0..width {
        (face, color) = (result.1.face_at(x, y), result.1.color_at(x, y))
        is_its_color(
          View(second.camera, width, height),
          second.objects,
          face,
          x,
          y,
          color,
          shade_second,
        ) or was_given(first, result.0.value, face.object, color, shade_first)
      }
    }
  }

  before = renderer.render(first.camera, first.objects, shade_first)
  spec pose = renderer.pose
  after = renderer.render(second.camera, second.objects, shade_second)
  prove every y in 0..height {
    every x in 0..width {
      after.source_at(x, y) != :reused
        or was_given(
          first,
          before.value,
          after.face_at(x, y).object,
          after.color_at(x, y),
          shade_first,
        )
    }
  } by {
    face = after.face_at(x, y)
    track = track_of(View(second.camera, width, height), second.objects, pose, face)
    unfold was_drawn_as(pose, face.object, track.expects.object)
    unfold was_shaded(before.value, Spot.of(after.warp_at(x, y), x, y), after.color_at(x, y))
    unfold shows_object(
      before.value,
      Spot.of(after.warp_at(x, y), x, y),
      after.face_at(x, y).object,
    )
  }

  (before, after)
}

// Whether `shade` returns this color for some pixel of the frame that shows this object.
pub spec fn was_given(
  shot: Shot,
  frame: Frame,
  object: u32,
  color: u32,
  shade: pure fn(Pixel) -> u32 fails Refusal,
) -> Bool {
  view = View(shot.camera, frame.width(), frame.height())
  any y in 0..frame.height() {
    any x in 0..frame.width() {
      frame.face_at(x, y).object == object
        and is_its_color(view, shot.objects, frame.face_at(x, y), x, y, color, shade)
    }
  }
}

// A still, unchanged scene exactly matches full shading by its second frame, whatever came before.
pub fn still_scene_matches(
  edit renderer: Renderer,
  shot: Shot,
  shade: pure fn(Pixel) -> u32 fails Refusal,
) -> Bool {
  claim if succeeds { result }

  Shot { camera, objects } = shot
  first = renderer.render(camera, objects, shade)
  spec pose = renderer.pose
  second = renderer.render(camera, objects, shade)

  var fresh = Renderer(first.width(), first.height())
  full = fresh.render(camera, objects, shade)
  prove full.shaded_count() == full.colors.size by {
    prove every at in 0..full.sources.size { full.sources[at] != :reused } by {
      prove full.source_at(at % full.width(), at / full.width()) != :reused
    }
  }

  spec view = View(camera, first.width(), first.height())
  prove every y in 0..view.height {
    every x in 0..view.width { second.color_at(x, y) == full.color_at(x, y) }
  } by {
    face = full.face_at(x, y)
    has_one_face(view, objects, x, y, face, first.face_at(x, y))
    has_one_face(view, objects, x, y, face, second.face_at(x, y))
    if second.source_at(x, y) == :reused {
      track = track_of(view, objects, pose, face)
      describe.stands_still(view, objects, pose, face, x, y)
      unfold source_for(
        first.value,
        Spot.of(track.warp, x, y),
        track.expects,
        renderer.depth_tolerance,
        is_too_coarse(track.warp, x, y),
      )
      prove Spot.of(track.warp, x, y) == Spot { across: x * steps, down: y * steps }
      unfold was_shaded(first.value, Spot.of(track.warp, x, y), second.color_at(x, y))
      prove first.source_at(x, y) != :reused and first.color_at(x, y) == second.color_at(x, y)
    }

    has_one_color(view, objects, face, x, y, second.color_at(x, y), full.color_at(x, y), shade)
  }

  prove every at in 0..full.colors.size { second.colors[at] == full.colors[at] } by {
    is_a_pixel(at, view.width, view.height)
    prove second.color_at(at % view.width, at / view.width)
      == full.color_at(at % view.width, at / view.width)
  }

  full.shaded_count() == full.colors.size and second.colors == full.colors
}

// Still detail costs nothing: from the third frame of a still, unchanged scene, the color check
// rejects no pixel, whatever came before.
pub fn third_of_still_scene(
  edit renderer: Renderer,
  shot: Shot,
  shade: pure fn(Pixel) -> u32 fails Refusal,
) -> Frozen<Frame> {
  spec view = View(shot.camera, old renderer.latest.width(), old renderer.latest.height())
  claim if succeeds {
    every y in 0..view.height {
      every x in 0..view.width { result.source_at(x, y) != :other_color }
    }
  }

  Shot { camera, objects } = shot
  settle(edit renderer, shot, shade)
  spec (second, pose) = (renderer.latest.value, renderer.pose)
  third = renderer.render(camera, objects, shade)
  prove every y in 0..view.height {
    every x in 0..view.width {
      third.source_at(x, y) == :reused or third.color_at(x, y) == second.color_at(x, y)
    }
  } by {
    face = third.face_at(x, y)
    has_one_face(view, objects, x, y, face, second.face_at(x, y))
    prove is_its_color(view, objects, second.face_at(x, y), x, y, second.color_at(x, y), shade)
    prove identical(face, second.face_at(x, y))
    prove is_its_color(view, objects, face, x, y, second.color_at(x, y), shade)
    if third.source_at(x, y) != :reused {
      prove is_its_color(view, objects, face, x, y, third.color_at(x, y), shade)
      has_one_color(view, objects, face, x, y, second.color_at(x, y), third.color_at(x, y), shade)
    }
  }

  prove every y in 0..view.height {
    every x in 0..view.width { third.source_at(x, y) != :other_color }
  } by {
    stays_in_place(view, objects, pose, third.face_at(x, y), x, y, second, renderer.depth_tolerance)
    if renderer.color_tolerance is some(tolerance) and third.source_at(x, y) == :other_color {
      offered = color_for(second, Spot.of(third.warp_at(x, y), x, y))
      prove not rules.has_moved(third.warp_at(x, y), x, y)
      prove is_other_color(third.value, second, tolerance, x, y, offered)
      unfold is_other_color(third.value, second, tolerance, x, y, offered)
    }
  }

  third
}

// Draws a scene twice, after which each pixel has its own color.
fn settle(edit renderer: Renderer, shot: Shot, shade: pure fn(Pixel) -> u32 fails Refusal) {
  spec view = View(shot.camera, old renderer.latest.width(), old renderer.latest.height())
  claim if succeeds {
    renderer.latest.has_size(view.width, view.height)
      and (renderer.pose is some(pose) and pose.is_of(view, shot.objects))
  }

  claim if succeeds {
    every y in 0..view.height {
      every x in 0..view.width {
        face = renderer.latest.face_at(x, y)
        is_drawn(view, shot.objects, x, y, face)
          and is_its_color(view, shot.objects, face, x, y, renderer.latest.color_at(x, y), shade)
      }
    }
  }

  Shot { camera, objects } = shot
  first = renderer.render(camera, objects, shade)
  spec before = renderer.pose
  second = renderer.render(camera, objects, shade)
  prove every y in 0..view.height {
    every x in 0..view.width {
      is_its_color(view, objects, second.face_at(x, y), x, y, second.color_at(x, y), shade)
    }
  } by {
    face = second.face_at(x, y)
    has_one_face(view, objects, x, y, face, first.face_at(x, y))
    if second.source_at(x, y) == :reused {
      stays_in_place(view, objects, before, face, x, y, first.value, renderer.depth_tolerance)
      spot = Spot.of(second.warp_at(x, y), x, y)
      prove spot == Spot { across: x * steps, down: y * steps }
      unfold was_shaded(first.value, spot, second.color_at(x, y))
      prove first.source_at(x, y) != :reused and first.color_at(x, y) == second.color_at(x, y)
    }
  }
}
