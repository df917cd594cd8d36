// The rules in NOTES.md, tried on random films. These look only at colors and at the map, and take
// the truth about the scene from the ray caster.

import checkerboard { Camera, ColorTolerance, Frame, Mesh, Object, Pixel, Renderer, Side, Source }
import random
import shading { vec2, vec3 }
import extra/space { Affine, Quat }
import ./helpers { Scene, card, jumble, scatter, speckle }
import ./plain { patches }
import ./ray_caster { Lens, Point }

// A film can stand still, creep, jump, or cut to another that uses the same object numbers.
type Step = hold | creep | walk | leap | cut | forget
type Steps = List<Step> where it.size <= 6

// The renderer works in bands of up to 32 rows, and searches a row in parts of up to 20 stretches
// of 32 pixels.
table Format    | width: Side | height: Side {
  one_stretch   | 32          | 20
  two_bands     | 69          | 35
  under_stretch | 5           | 67
  two_parts     | 675         | 3
}

fn Format.scene(self, seed: u32, time: F32) -> Scene { jumble(seed, time, (@width, @height)) }
fn Format.renderer(self) -> Renderer { Renderer(@width, @height) }

type Film { format: Format, renderer: Renderer, seed: u32, time: F32 = 0 }

fn Film.new(format: Format, seed: u32) -> Film {
  Film { format, renderer: format.renderer(), seed }
}

fn Film.advance(edit self, step: Step) -> Scene {
  match step {
    :hold => {}
    :creep => @time += 0.02
    :walk => @time += 1
    :leap => @time += 5
    :cut => @seed +%= 1
    :forget => @renderer.forget_history()
  }

  @format.scene(@seed, @time)
}

// A color that says when and where it was shaded.
fn stamp(frame_number: Int, x: Int, y: Int) -> u32 { u32(frame_number * 100_000 + y * 1000 + x) }

test "a color is from this frame, or from the last if the map says so" (
  seed: u32,
  steps: Steps,
  format: Format,
  color_tolerance: ColorTolerance?,
) {
  var film = Film(format, seed)
  film.renderer.set_color_tolerance(color_tolerance)
  for number, step in steps {
    scene = film.advance(step)
    frame = film.renderer.render(scene.lens.camera(), scene.objects, pixel => {
      stamp(number + 1, pixel.x, pixel.y)
    })

    for y in 0..format.height {
      for x in 0..format.width {
        expect (frame.source(x, y) == :scheduled) == ((x + y + number) % 2 == 0)
        if frame.source(x, y) == :reused {
          expect frame.color(x, y) / 100_000 == number and number > 0 and step != :forget
        } else {
          expect frame.color(x, y) == stamp(number + 1, x, y)
        }
      }
    }
  }
}

type ShadedNeedlessly { x: Int, y: Int }

fn shade_unless_reused(pixel: Pixel, width: Side, sources: [Source]) -> u32 {
  if sources[pixel.y * width + pixel.x] == :reused {
    fail ShadedNeedlessly { x: pixel.x, y: pixel.y }
  }

  0
}

test "the shading function isn't called for a reused pixel" (
  seed: u32,
  steps: Steps,
  format: Format,
) {
  var film = Film(format, seed)
  for step in steps {
    scene = film.advance(step)
    var rehearsal = copy film.renderer
    sources = rehearsal.render(scene.lens.camera(), scene.objects, speckle).sources
    frame = film.renderer.render(scene.lens.camera(), scene.objects, pixel => {
      shade_unless_reused(pixel, format.width, sources)
    })

    expect frame.sources == sources
  }
}

test "a still scene matches full shading by its second frame" (
  seed: u32,
  steps: Steps,
  format: Format,
) {
  var film = Film(format, seed), scene = format.scene(seed, 0)
  for step in steps + [:walk] {
    scene = film.advance(step)
    _ = film.renderer.render(scene.lens.camera(), scene.objects, speckle)
  }

  var fresh = format.renderer()
  full = fresh.render(scene.lens.camera(), scene.objects, speckle)
  expect full.shaded_count() == format.width * format.height
  for _ in 0..2 {
    frame = film.renderer.render(scene.lens.camera(), scene.objects, speckle)
    expect frame.colors == full.colors
    expect frame.shaded_count() == frame.sources.count(source => source == :scheduled)
    expect (2 * frame.shaded_count() - frame.colors.size).abs() <= 1
  }
}

// This reads only what a caller can: two frames, and what the second would be without the check.
test "the check rejects just the pixels whose colors a neighbor gives away" (
  seed: u32,
  steps: Steps,
  format: Format,
  color_tolerance: ColorTolerance,
) {
  var film = Film(format, seed), scene = film.advance(:hold)
  var last = film.renderer.render(scene.lens.camera(), scene.objects, pixel => patches(pixel, 0))
  film.renderer.set_color_tolerance(color_tolerance)
  for number, step in steps {
    scene = film.advance(step)
    (camera, light) = (scene.lens.camera(), number / 2)
    var rehearsal = copy film.renderer, fresh = format.renderer()
    rehearsal.set_color_tolerance(none)
    unchecked = rehearsal.render(camera, scene.objects, pixel => patches(pixel, light))
    full = fresh.render(camera, scene.objects, pixel => patches(pixel, light))
    frame = film.renderer.render(camera, scene.objects, pixel => patches(pixel, light))
    for i, source in unchecked.sources {
      (x, y) = (i % format.width, i / format.width)
      if source == :reused and is_given_away(unchecked.value, last.value, x, y, color_tolerance) {
        expect frame.sources[i] == :other_color and frame.colors[i] == full.colors[i]
      } else {
        expect frame.sources[i] == source and frame.colors[i] == unchecked.colors[i]
      }
    }

    expect frame.shaded_count() == frame.sources.count(source => source != :reused)
    last = frame
  }
}

fn is_given_away(frame: Frame, last: Frame, x: Int, y: Int, color_tolerance: Int) -> Bool {
  [(x - 1, y), (x + 1, y), (x, y - 1), (x, y + 1)].any(((column, row)) => {
    if not (0 <= column < frame.width() and 0 <= row < frame.height()) { return false }

    (ours, theirs) = (frame.color(x, y), frame.color(column, row))
    is_still_detail = frame.motion(x, y) == vec2(0, 0) and theirs == last.color(column, row)
    not is_still_detail and [0, 8, 16, 24].any(shift => {
      (Int(ours >> shift) % 256 - Int(theirs >> shift) % 256).abs() > color_tolerance
    })
  })
}

test "with a color tolerance, a still scene matches by its second frame, and is reused from its third" (
  seed: u32,
  steps: Steps,
  format: Format,
  color_tolerance: ColorTolerance,
) {
  var film = Film(format, seed), scene = format.scene(seed, 0), fresh = format.renderer()
  film.renderer.set_color_tolerance(color_tolerance)
  for step in steps {
    scene = film.advance(step)
    _ = film.renderer.render(scene.lens.camera(), scene.objects, pixel => patches(pixel, 0))
  }

  scene = film.advance(:walk)
  full = fresh.render(scene.lens.camera(), scene.objects, speckle)
  frames = [1, 2, 3].map(_ => film.renderer.render(scene.lens.camera(), scene.objects, speckle))
  expect frames[1].colors == full.colors and frames[2].colors == full.colors
  expect frames[1].sources.all(source => source is :scheduled | :reused | :other_color)
  expect frames[2].sources.all(source => source is :scheduled | :reused)
}

test "a reused color was shaded on the same object, within a pixel of the same point" (
  seed: u32,
  format: Format,
) {
  (before, after) = (format.scene(seed, 1), format.scene(seed, 2))
  var renderer = format.renderer()
  _ = renderer.render(format.scene(seed, 0).lens.camera(), format.scene(seed, 0).objects, _ => 0)
  earlier = renderer.render(before.lens.camera(), before.objects, at => stamp(1, at.x, at.y))
  frame = renderer.render(after.lens.camera(), after.objects, _ => 0)
  for y in 0..format.height {
    for x in 0..format.width {
      if frame.source(x, y) != :reused { continue }

      (from_x, from_y) = (Int(frame.color(x, y) % 1000), Int(frame.color(x, y) / 1000 % 100))
      expect earlier.object(from_x, from_y) == frame.object(x, y)
      if after.is_on_an_edge(frame.value, x, y) { continue }

      (old_x, old_y) = try before.lens.place_of(before.way_before(after, x, y))
      expect (F64(from_x) - old_x).abs() < 1 and (F64(from_y) - old_y).abs() < 1
    }
  }
}

// The default tolerance is 0.1%. The rest allows for an F32's rounding.
const tolerance = 0.00101

// Only what covered a pixel's center can be known, so a point counts as hidden if what hid it also
// covered the nearest center.
test "newly uncovered ground is always shaded" (seed: u32, format: Format) {
  (before, after) = (format.scene(seed, 0), format.scene(seed, 3))
  var renderer = format.renderer()
  _ = renderer.render(before.lens.camera(), before.objects, speckle)
  frame = renderer.render(after.lens.camera(), after.objects, speckle)
  for y in 0..format.height {
    for x in 0..format.width {
      if frame.source(x, y) != :reused or after.is_on_an_edge(frame.value, x, y) { continue }

      way = before.way_before(after, x, y)
      (old_x, old_y) = try before.lens.place_of(way)
      (column, row) = (try old_x.round().to_int(), try old_y.round().to_int())
      expect 0 <= column < format.width and 0 <= row < format.height

      cover = before.lens.cast(before.objects, old_x, old_y) else continue
      is_hidden = frame.object(x, y) is none
        or (cover.position - before.lens.eye.to_f64()).length() < way.length() * (1 - tolerance)
      at_center = before.lens.cast_around(before.objects, column, row)
      was_seen =
        at_center.all(hit => hit?.object == cover.object and hit?.triangle == cover.triangle)
      expect not (is_hidden and was_seen)
    }
  }
}

// A card can be turned over, mirrored along any of its axes, and moved a little.
data Lay { is_turned_over: Bool, mirrors: [Bool; 3], nudge: [i8; 3] }

fn Lay.card(self) -> Object {
  signs = @mirrors.map(is_mirrored => if is_mirrored { F32(-1) } else { 1 })
  scale = vec3(signs[0], signs[1], signs[2])
  turn = Quat.from_rotation_vector(vec3(0, if @is_turned_over { 3.14 } else { 0 }, 0))
  at = vec3(F32(@nudge[0]), F32(@nudge[1]), F32(@nudge[2])) / 100
  Object { ..card(), placement: Affine.from_scale_rotation_translation(scale, turn, at) }
}

fn triangle_shown(pixel: Pixel) -> u32 { u32(pixel.surface?.triangle else 2) }

// A card's two sides are of one object and at one depth.
test "a side never takes the colors of the other" (before: Lay, after: Lay, format: Format) {
  camera = Camera(vec3(0, 0, 9), vec3(0, 0, 0))
  var renderer = format.renderer(), fresh = format.renderer()
  _ = renderer.render(camera, [before.card()], triangle_shown)
  expect renderer.render(camera, [after.card()], triangle_shown).colors
    == fresh.render(camera, [after.card()], triangle_shown).colors
}

// In the films above, a cover is seldom that close to what it hides, and on the same object.
test "ground is shaded if its own object covered it by more than the tolerance" (
  seed: u32,
  format: Format,
) {
  var rng = random.new(seed), renderer = format.renderer()
  lens = Lens {
    eye: scatter(edit rng, 0.2),
    target: vec3(0, 0, -10),
    field_of_view: F32(format.height) / F32(max(format.width, format.height)),
    width: format.width,
    height: format.height,
  }

  // The cover is tilted, so that it's from 1.5% behind the wall to 1.5% in front of it.
  corners = [vec3(-20, -20, -10), vec3(20, -20, -10), vec3(0, 40, -10)]
  cover = corners.map(at => at + vec3(0, 0, (at.x + at.y) * 0.03))
  gone = corners.map(at => at + vec3(0, 0, -5))
  before = [Object { number: 0, mesh: Mesh(corners + cover, [[0, 1, 2], [3, 4, 5]]) }]
  after = [Object { number: 0, mesh: Mesh(corners + gone, [[0, 1, 2], [3, 4, 5]]) }]
  later = Lens { ..lens, eye: lens.eye + scatter(edit rng, 0.3) }
  _ = renderer.render(lens.camera(), before, speckle)
  frame = renderer.render(later.camera(), after, speckle)
  expect frame.sources.has(:reused) and frame.sources.has(:other_depth)
  for i, source in frame.sources {
    if source is :scheduled | :off_screen { continue }

    hit = try later.cast(after, F64(i % format.width), F64(i / format.width))
    (x, y) = try lens.place_of(hit.position - lens.eye.to_f64())

    // Motion is rounded by up to 1/32 of a pixel, which may add or drop a row or a column.
    if source == :reused {
      expect widest_gap(lens, before, hit.corners, x, y, 0.96) <= tolerance
    } else if source != :too_old {
      expect source == :other_depth and widest_gap(lens, before, hit.corners, x, y, 1.04) > 0.00099
    }
  }
}

// How far the plane is behind what's seen, as a share of its depth, at the worst of the centers
// within reach of a place.
fn widest_gap(lens: Lens, objects: [Object], plane: [Point], x: F64, y: F64, reach: F64) -> F64 {
  var widest = 0.0
  for row in next_center(y - reach)..next_center(y + reach) {
    for column in next_center(x - reach)..next_center(x + reach) {
      seen = lens.cast(objects, F64(column), F64(row)) else panic("the wall fills the frame")
      widest = max(widest, 1 - seen.depth / lens.depth_of_plane(plane, column, row))
    }
  }

  widest
}

fn next_center(position: F64) -> Int { position.ceil().to_int_clamped(0, 32_768) }
