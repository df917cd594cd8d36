// Checks that renumbering every object costs no shading, and takes less time than a frame.

import checkerboard { Camera, Mesh, NumberPair, Object, Renderer }
import random
import shading { vec3 }
import ../bench/gallery { Gallery, camera_at }

data Times { calls: Duration = 0s, frames: Duration = 0s }

fn timed<E>(work: fn() fails E) -> Duration fails E {
  start = Clock.monotonic()
  work()
  Clock.monotonic() - start
}

// Each number goes up by 1,000 before each frame but the first.
fn walks_as_before() -> Bool {
  gallery = Gallery()
  var renderer = Renderer(1920, 1080), times = Times {}, shaded = 0
  for number in 0..300 {
    var objects = gallery.objects_at(number)
    for edit object in objects { object.number += u32(1000 * number) }
    if number > 0 {
      pairs: List<NumberPair> = objects.map(object => (object.number - 1000, object.number))
      times.calls += timed(() => renderer.renumber(pairs))
    }

    times.frames += timed(() => {
      shaded += renderer
        .render(camera_at(number), objects, pixel => gallery.shade(pixel))
        .shaded_count()
    })
  }

  Console.print(
    "the walk shaded {shaded} pixels in {times.frames}, and its calls took {times.calls}"
  )
  shaded == 319_609_333 and times.calls < times.frames
}

// This is the worst case: the frame is tiny, no object is in view, and the pairs are in no order.
fn is_quicker_than_an_empty_frame(count: Int) -> Bool {
  mesh = Mesh([vec3(0, 0, 9), vec3(1, 0, 9), vec3(0, 1, 9)], [[0, 1, 2]])
  camera = Camera(vec3(0, 0, 0), vec3(0, 0, -1))
  var objects = List.filled_by(count, i => Object { number: u32(i), mesh })
  var rng = random.new(1), renderer = Renderer(64, 32), best = Times { calls: 1h, frames: 1h }
  for _ in 0..10 {
    best.frames = min(best.frames, timed(() => { _ = renderer.render(camera, objects, _ => 0) }))
    var pairs: List<NumberPair> = objects.map(object => (object.number, object.number + u32(count)))
    rng.shuffle(edit pairs)
    best.calls = min(best.calls, timed(() => renderer.renumber(pairs)))
    for edit object in objects { object.number += u32(count) }
  }

  Console.print("with {count} objects, a frame takes {best.frames} and a call {best.calls}")
  best.calls < best.frames
}

fn main() -> u8 {
  results = [walks_as_before()] + [10, 1000, 30_000, 1_000_000].map(is_quicker_than_an_empty_frame)
  if results.has(false) { 1 } else { 0 }
}
