// The rules that are about more than one frame. Each is claimed of a function that draws those
// frames, beginning with a renderer in any state. Nothing calls these.

part of renderer

// What a shading function may fail with. It could be any type.
pub data Refusal { code: Int }

pub data Shot { camera: Camera, objects: List<Object> }

// No color is more than one frame old: each is one that this frame's shading function returned for
// its own pixel, or that the last frame's returned for a pixel of the same object.
pub fn second_of_two(
  edit renderer: Renderer,
  first: Shot,
  shade_first: pure fn(Pixel) -> u32 fails Refusal,
  second: Shot,
  shade_second: pure fn(Pixel) -> u32 fails Refusal,
) -> (Frozen<Frame>, Frozen<Frame>) {
  spec width = old renderer.latest.width()
  spec height = old renderer.latest.height()
  claim if succeeds {
    every y in 0..height {
      every x in 0..width {
        (face, color) = (result.1.face_at(x, y), result.1.color_at(x, y))
        is_its_color(
          View(second.camera, width, height),
          second.objects,
          face,
          x,
          y,
          color,
          shade_second,
        ) or was_given(first, result.0.value, face.object, color, shade_first)
      }
    }
  }

  before = renderer.render(first.camera, first.objects, shade_first)
  spec pose = renderer.pose
  after = renderer.render(second.camera, second.objects, shade_second)
  prove every y in 0..height {
    every x in 0..width {
      after.source_at(x, y) != :reused
        or was_given(
          first,
          before.value,
          after.face_at(x, y).object,
          after.color_at(x, y),
          shade_first,
        )
    }
  } by {
    face = after.face_at(x, y)
    track = track_of(View(second.camera, width, height), second.objects, pose, face)
    unfold was_drawn_as(pose, face.object, track.expects.object)
    unfold was_shaded(before.value, Spot.of(after.warp_at(x, y), x, y), after.color_at(x, y))
    unfold shows_object(
      before.value,
      Spot.of(after.warp_at(x, y), x, y),
      after.face_at(x, y).object,
    )
  }

  (before, after)
}

// Whether `shade` returns this color for some pixel of the frame that shows this object.
pub spec fn was_given(
  shot: Shot,
  frame: Frame,
  object: u32,
  color: u32,
  shade: pure fn(Pixel) -> u32 fails Refusal,
) -> Bool {
  view = View(shot.camera, frame.width(), frame.height())
  any y in 0..frame.height() {
    any x in 0..frame.width() {
      frame.face_at(x, y).object == object
        and is_its_color(view, shot.objects, frame.face_at(x, y), x, y, color, shade)
    }
  }
}

// Whatever the pairs are, no object takes another's colors. If a pair gives it the number that it
// has, they're those of that pair's old number. Otherwise they're those of its own, which no pair
// gave up.
pub fn renumbered_between(
  edit renderer: Renderer,
  first: Shot,
  shade_first: pure fn(Pixel) -> u32 fails Refusal,
  pairs: [NumberPair],
  second: Shot,
  shade_second: pure fn(Pixel) -> u32 fails Refusal,
) -> (Frozen<Frame>, Frozen<Frame>) {
  spec width = old renderer.latest.width()
  spec height = old renderer.latest.height()
  claim if succeeds {
    every y in 0..height {
      every x in 0..width {
        result.1.source_at(x, y) != :reused or any then: u32 {
          is_same_object(first.objects, pairs, then, result.1.face_at(x, y).object)
            and was_given(first, result.0.value, then, result.1.color_at(x, y), shade_first)
        }
      }
    }
  }

  before = renderer.render(first.camera, first.objects, shade_first)
  renderer.renumber(pairs)
  spec pose = renderer.pose
  after = renderer.render(second.camera, second.objects, shade_second)
  prove every y in 0..height {
    every x in 0..width {
      face = after.face_at(x, y)
      then = track_of(View(second.camera, width, height), second.objects, pose, face).expects.object
      if after.source_at(x, y) == :reused {
        is_same_object(first.objects, pairs, then, face.object)
          and was_given(first, before.value, then, after.color_at(x, y), shade_first)
      }
    }
  } by {
    face = after.face_at(x, y)
    then = track_of(View(second.camera, width, height), second.objects, pose, face).expects.object
    unfold was_drawn_as(pose, face.object, then)
    unfold was_shaded(before.value, Spot.of(after.warp_at(x, y), x, y), after.color_at(x, y))
    unfold shows_object(before.value, Spot.of(after.warp_at(x, y), x, y), then)
  }

  (before, after)
}

// Whether the pairs leave the number `now` with what had the number `then` in this scene.
pub spec fn is_same_object(objects: [Object], pairs: [NumberPair], then: u32, now: u32) -> Bool {
  (every pair in pairs {
    if pair.1 == now and (any object in objects { object.number == pair.0 }) { pair.0 == then }
  })
    and if gives_up(pairs, then) {
      any pair in pairs { pair.0 == then and pair.1 == now }
    } else {
      then == now
    }
}

// An object that's been renumbered is reused wherever it would have been under its old number, and
// gets the same color. This draws the next frame both ways, and is about the pixels that show the
// same triangle in both. The color check may still reject one, as it goes by what's shaded nearby.
pub fn with_and_without(
  edit renderer: Renderer,
  pairs: [NumberPair],
  camera: Camera,
  objects: [Object],
  renumbered: [Object],
  shade: pure fn(Pixel) -> u32 fails Refusal,
) -> (Frozen<Frame>, Frozen<Frame>) {
  spec was = old renderer
  claim if succeeds {
    every y in 0..was.latest.height() {
      every x in 0..was.latest.width() {
        if result.0.source_at(x, y) == :reused
            and are_twins(
              pairs,
              objects,
              result.0.face_at(x, y),
              renumbered,
              result.1.face_at(x, y),
            ) {
          if result.1.source_at(x, y) == :reused {
            result.1.color_at(x, y) == result.0.color_at(x, y)
          } else {
            result.1.source_at(x, y) == :other_color and was.color_tolerance is not none
          }
        }
      }
    }
  }

  var untold = copy renderer
  without = untold.render(camera, objects, shade)
  renderer.renumber(pairs)
  spec pose = renderer.pose
  told = renderer.render(camera, renumbered, shade)
  spec view = View(camera, was.latest.width(), was.latest.height())
  prove every y in 0..view.height {
    every x in 0..view.width {
      (face, twin) = (without.face_at(x, y), told.face_at(x, y))
      if without.source_at(x, y) == :reused and are_twins(pairs, objects, face, renumbered, twin) {
        identical(track_of(view, objects, was.pose, face), track_of(view, renumbered, pose, twin))
      }
    }
  } by {
    twins_have_one_track(
      view,
      pairs,
      objects,
      was.pose,
      without.face_at(x, y),
      renumbered,
      pose,
      told.face_at(x, y),
    )
  }

  (without, told)
}

// Whether two faces, and their objects, are the same but for a number that one of the pairs
// changes.
pub spec fn are_twins(
  pairs: [NumberPair],
  objects: [Object],
  face: Face,
  renumbered: [Object],
  twin: Face,
) -> Bool {
  opaque
  object = objects.get(Int(face.rank) - 1) else return false
  other = renumbered.get(Int(face.rank) - 1) else return false
  identical(twin, Face { ..face, object: twin.object })
    and identical(other, Object { ..object, number: other.number })
    and any pair in pairs { pair.0 == object.number and pair.1 == other.number }
}

// A still, unchanged scene exactly matches full shading by its second frame, whatever came before.
pub fn still_scene_matches(
  edit renderer: Renderer,
  shot: Shot,
  shade: pure fn(Pixel) -> u32 fails Refusal,
) -> Bool {
  claim if succeeds { result }

  Shot { camera, objects } = shot
  first = renderer.render(camera, objects, shade)
  spec pose = renderer.pose
  second = renderer.render(camera, objects, shade)

  var fresh = Renderer(first.width(), first.height())
  full = fresh.render(camera, objects, shade)
  prove full.shaded_count() == full.colors.size by {
    prove every at in 0..full.sources.size { full.sources[at] != :reused } by {
      prove full.source_at(at % full.width(), at / full.width()) != :reused
    }
  }

  spec view = View(camera, first.width(), first.height())
  prove every y in 0..view.height {
    every x in 0..view.width { second.color_at(x, y) == full.color_at(x, y) }
  } by {
    face = full.face_at(x, y)
    has_one_face(view, objects, x, y, face, first.face_at(x, y))
    has_one_face(view, objects, x, y, face, second.face_at(x, y))
    if second.source_at(x, y) == :reused {
      track = track_of(view, objects, pose, face)
      describe.stands_still(view, objects, pose, face, x, y)
      unfold source_for(
        first.value,
        Spot.of(track.warp, x, y),
        track.expects,
        renderer.depth_tolerance,
        is_too_coarse(track.warp, x, y),
      )
      prove Spot.of(track.warp, x, y) == Spot { across: x * steps, down: y * steps }
      unfold was_shaded(first.value, Spot.of(track.warp, x, y), second.color_at(x, y))
      prove first.source_at(x, y) != :reused and first.color_at(x, y) == second.color_at(x, y)
    }

    has_one_color(view, objects, face, x, y, second.color_at(x, y), full.color_at(x, y), shade)
  }

  prove every at in 0..full.colors.size { second.colors[at] == full.colors[at] } by {
    is_a_pixel(at, view.width, view.height)
    prove second.color_at(at % view.width, at / view.width)
      == full.color_at(at % view.width, at / view.width)
  }

  full.shaded_count() == full.colors.size and second.colors == full.colors
}

// Still detail costs nothing: from the third frame of a still, unchanged scene, the color check
// rejects no pixel, whatever came before.
pub fn third_of_still_scene(
  edit renderer: Renderer,
  shot: Shot,
  shade: pure fn(Pixel) -> u32 fails Refusal,
) -> Frozen<Frame> {
  spec view = View(shot.camera, old renderer.latest.width(), old renderer.latest.height())
  claim if succeeds {
    every y in 0..view.height {
      every x in 0..view.width { result.source_at(x, y) != :other_color }
    }
  }

  Shot { camera, objects } = shot
  settle(edit renderer, shot, shade)
  spec (second, pose) = (renderer.latest.value, renderer.pose)
  third = renderer.render(camera, objects, shade)
  prove every y in 0..view.height {
    every x in 0..view.width {
      third.source_at(x, y) == :reused or third.color_at(x, y) == second.color_at(x, y)
    }
  } by {
    face = third.face_at(x, y)
    has_one_face(view, objects, x, y, face, second.face_at(x, y))
    prove is_its_color(view, objects, second.face_at(x, y), x, y, second.color_at(x, y), shade)
    prove identical(face, second.face_at(x, y))
    prove is_its_color(view, objects, face, x, y, second.color_at(x, y), shade)
    if third.source_at(x, y) != :reused {
      prove is_its_color(view, objects, face, x, y, third.color_at(x, y), shade)
      has_one_color(view, objects, face, x, y, second.color_at(x, y), third.color_at(x, y), shade)
    }
  }

  prove every y in 0..view.height {
    every x in 0..view.width { third.source_at(x, y) != :other_color }
  } by {
    stays_in_place(view, objects, pose, third.face_at(x, y), x, y, second, renderer.depth_tolerance)
    if renderer.color_tolerance is some(tolerance) and third.source_at(x, y) == :other_color {
      offered = color_for(second, Spot.of(third.warp_at(x, y), x, y))
      prove not rules.has_moved(third.warp_at(x, y), x, y)
      prove is_other_color(third.value, second, tolerance, x, y, offered)
      unfold is_other_color(third.value, second, tolerance, x, y, offered)
    }
  }

  third
}

// Draws a scene twice, after which each pixel has its own color.
fn settle(edit renderer: Renderer, shot: Shot, shade: pure fn(Pixel) -> u32 fails Refusal) {
  spec view = View(shot.camera, old renderer.latest.width(), old renderer.latest.height())
  claim if succeeds {
    renderer.latest.has_size(view.width, view.height)
      and (renderer.pose is some(pose) and pose.is_of(view, shot.objects))
  }

  claim if succeeds {
    every y in 0..view.height {
      every x in 0..view.width {
        face = renderer.latest.face_at(x, y)
        is_drawn(view, shot.objects, x, y, face)
          and is_its_color(view, shot.objects, face, x, y, renderer.latest.color_at(x, y), shade)
      }
    }
  }

  Shot { camera, objects } = shot
  first = renderer.render(camera, objects, shade)
  spec before = renderer.pose
  second = renderer.render(camera, objects, shade)
  prove every y in 0..view.height {
    every x in 0..view.width {
      is_its_color(view, objects, second.face_at(x, y), x, y, second.color_at(x, y), shade)
    }
  } by {
    face = second.face_at(x, y)
    has_one_face(view, objects, x, y, face, first.face_at(x, y))
    if second.source_at(x, y) == :reused {
      stays_in_place(view, objects, before, face, x, y, first.value, renderer.depth_tolerance)
      spot = Spot.of(second.warp_at(x, y), x, y)
      prove spot == Spot { across: x * steps, down: y * steps }
      unfold was_shaded(first.value, spot, second.color_at(x, y))
      prove first.source_at(x, y) != :reused and first.color_at(x, y) == second.color_at(x, y)
    }
  }
}
