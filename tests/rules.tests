// The rules in NOTES.md, tried on random films. These look only at colors and at the map, and take
// the truth about the scene from the ray caster.

import checkerboard { Pixel, Renderer, Source }
import ./helpers { Scene, height, jumble, speckle, width }

// A film can stand still, creep, jump, or cut to another that uses the same object numbers.
type Step = hold | creep | walk | leap | cut | forget
type Steps = List<Step> where it.size <= 6

type Film { renderer: Renderer = Renderer(width, height), seed: u32, time: F32 = 0 }

fn Film.advance(edit self, step: Step) -> Scene {
  match step {
    :hold => {}
    :creep => @time += 0.02
    :walk => @time += 1
    :leap => @time += 5
    :cut => @seed +%= 1
    :forget => @renderer.forget_history()
  }

  jumble(@seed, @time)
}

// A color that says when and where it was shaded.
fn stamp(frame_number: Int, x: Int, y: Int) -> u32 { u32(frame_number * 10_000 + y * 100 + x) }

test "a color is from this frame, or from the last if the map says so" (seed: u32, steps: Steps) {
  var film = Film { seed }
  for number, step in steps {
    scene = film.advance(step)
    frame = film.renderer.render(scene.lens.camera(), scene.objects, pixel => {
      stamp(number + 1, pixel.x, pixel.y)
    })

    for y in 0..height {
      for x in 0..width {
        expect (frame.source(x, y) == :scheduled) == ((x + y + number) % 2 == 0)
        if frame.source(x, y) == :reused {
          expect frame.color(x, y) / 10_000 == number and number > 0 and step != :forget
        } else {
          expect frame.color(x, y) == stamp(number + 1, x, y)
        }
      }
    }
  }
}

type ShadedNeedlessly { x: Int, y: Int }

fn shade_unless_reused(pixel: Pixel, sources: [Source]) -> u32 {
  if sources[pixel.y * width + pixel.x] == :reused {
    fail ShadedNeedlessly { x: pixel.x, y: pixel.y }
  }

  0
}

test "the shading function isn't called for a reused pixel" (seed: u32, steps: Steps) {
  var film = Film { seed }
  for step in steps {
    scene = film.advance(step)
    var rehearsal = copy film.renderer
    sources = rehearsal.render(scene.lens.camera(), scene.objects, speckle).sources
    frame = film.renderer.render(scene.lens.camera(), scene.objects, pixel => {
      shade_unless_reused(pixel, sources)
    })

    expect frame.sources == sources
  }
}

test "a still scene matches full shading by its second frame" (seed: u32, steps: Steps) {
  var film = Film { seed }, scene = jumble(seed, 0)
  for step in steps + [:walk] {
    scene = film.advance(step)
    _ = film.renderer.render(scene.lens.camera(), scene.objects, speckle)
  }

  var fresh = Renderer(width, height)
  full = fresh.render(scene.lens.camera(), scene.objects, speckle)
  expect full.shaded_count() == width * height
  for _ in 0..2 {
    frame = film.renderer.render(scene.lens.camera(), scene.objects, speckle)
    expect frame.colors == full.colors
    expect frame.shaded_count() == width * height / 2
  }
}

test "a reused color was shaded on the same object, within a pixel of the same point" (seed: u32) {
  (before, after) = (jumble(seed, 1), jumble(seed, 2))
  var renderer = Renderer(width, height)
  _ = renderer.render(jumble(seed, 0).lens.camera(), jumble(seed, 0).objects, _ => 0)
  earlier = renderer.render(before.lens.camera(), before.objects, at => stamp(1, at.x, at.y))
  frame = renderer.render(after.lens.camera(), after.objects, _ => 0)
  for y in 0..height {
    for x in 0..width {
      if frame.source(x, y) != :reused { continue }

      (from_x, from_y) = (Int(frame.color(x, y) % 100), Int(frame.color(x, y) / 100 % 100))
      expect earlier.object(from_x, from_y) == frame.object(x, y)
      if after.is_on_an_edge(frame.value, x, y) { continue }

      (old_x, old_y) = try before.lens.place_of(before.way_before(after, x, y))
      expect (F64(from_x) - old_x).abs() < 1 and (F64(from_y) - old_y).abs() < 1
    }
  }
}

// Only what covered a pixel's center can be known, so a point counts as hidden if what hid it also
// covered the nearest center.
test "newly uncovered ground is always shaded" (seed: u32) {
  (before, after) = (jumble(seed, 0), jumble(seed, 3))
  var renderer = Renderer(width, height)
  _ = renderer.render(before.lens.camera(), before.objects, speckle)
  frame = renderer.render(after.lens.camera(), after.objects, speckle)
  for y in 0..height {
    for x in 0..width {
      if frame.source(x, y) != :reused or after.is_on_an_edge(frame.value, x, y) { continue }

      way = before.way_before(after, x, y)
      (old_x, old_y) = try before.lens.place_of(way)
      (column, row) = (try old_x.round().to_int(), try old_y.round().to_int())
      expect 0 <= column < width and 0 <= row < height

      cover = before.lens.cast(before.objects, old_x, old_y) else continue
      is_hidden = frame.object(x, y) is none
        or (cover.position - before.lens.eye.to_f64()).length() < way.length() * 0.98
      at_center = before.lens.cast_around(before.objects, column, row)
      was_seen =
        at_center.all(hit => hit?.object == cover.object and hit?.triangle == cover.triangle)
      expect not (is_hidden and was_seen)
    }
  }
}
