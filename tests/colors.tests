// The color check, on scenes whose maps can be worked out by hand. The second frame schedules the
// pixels where x + y is odd.

import checkerboard { Camera, ColorTolerance, Frame, Pixel, Renderer, SceneError, Source }
import math { pi }
import shading { vec3 }
import ./helpers { square }
import ./plain { fingerprint }

const width = 64
const height = 32

fn checking(tolerance: ColorTolerance? = 16) -> Renderer {
  Renderer(width, height, color_tolerance: tolerance)
}

// One unit on the wall is one pixel.
fn camera_at(x: F32, field_of_view: F32 = F32(pi) / 2) -> Camera {
  Camera(vec3(x, 0, 16), vec3(x, 0, 0), field_of_view: field_of_view)
}

const still = camera_at(0)

// Draws a frame with no objects.
fn flat<E>(edit renderer: Renderer, shade: pure fn(Pixel) -> u32 fails E) -> Frozen<Frame>
    fails SceneError | E {
  renderer.render(still, [], shade)
}

fn wall(edit renderer: Renderer, camera: Camera, shade: pure fn(Pixel) -> u32) -> Frozen<Frame> {
  renderer.render(camera, [square(0, vec3(0, 0, 0), 100)], shade)
}

fn count(frame: Frozen<Frame>, source: Source) -> Int { frame.sources.count(it => it == source) }

fn rejected(frame: Frozen<Frame>) -> List<(Int, Int)> {
  List
    .filled_by(width * height, i => (i % width, i / width))
    .filter(((x, y)) => frame.source(x, y) == :other_color)
}

fn wrong_pixels(frame: Frozen<Frame>, full: Frozen<Frame>) -> Int {
  List.filled_by(width * height, i => frame.colors[i] != full.colors[i]).count(it => it)
}

fn shadow(pixel: Pixel, edge: Int) -> u32 {
  if pixel.x < edge { 40 } else { 200 }
}

fn expect_the_shadow_moved(frame: Frozen<Frame>) {
  var fresh = checking()
  expect count(frame, :other_color) == 112 and count(frame, :reused) == 912
  expect rejected(frame).all(((x, y)) => 20 <= x <= 26 and (x + y) % 2 == 0)
  expect frame.shaded_count() == 1024 + 112
  expect frame.colors == flat(edit fresh, pixel => shadow(pixel, 26)).colors
}

test "a shadow that moves is shaded, and is reused once it's still" {
  var renderer = checking(each(16, 255, none))
  _ = flat(edit renderer, pixel => shadow(pixel, 20))
  renderer.set_color_tolerance(16)
  expect_the_shadow_moved(flat(edit renderer, pixel => shadow(pixel, 26)))
  expect count(flat(edit renderer, pixel => shadow(pixel, 26)), :reused) == 1024
}

test "with no tolerance, by default or once it's taken away, the shadow is late" {
  var renderer = Renderer(width, height), fresh = checking()
  is_taken_away = each(false, true)
  if is_taken_away { renderer.set_color_tolerance(16) }
  _ = flat(edit renderer, pixel => shadow(pixel, 20))
  if is_taken_away { renderer.set_color_tolerance(none) }

  frame = flat(edit renderer, pixel => shadow(pixel, 26))
  expect count(frame, :reused) == 1024
  expect wrong_pixels(frame, flat(edit fresh, pixel => shadow(pixel, 26))) == 96
}

test "colors differ if any one byte does, by more than the tolerance" {
  (from, to, tolerance, source) = each(
    (0, 0x1010_1010, 16, Source.reused),
    (0, 0x11, 16, Source.other_color),
    (0, 0x1100, 16, Source.other_color),
    (0x11_0000, 0, 16, Source.other_color),
    (0, 0x1100_0000, 16, Source.other_color),
    (0xff, 0x100, 16, Source.other_color),
    (0, 1, 0, Source.other_color),
    (0, 0xffff_ffff, 255, Source.reused),
  )
  var renderer = checking(tolerance)
  _ = flat(edit renderer, _ => u32(from))
  expect count(flat(edit renderer, _ => u32(to)), source) == 1024
}

test "still detail is reused" {
  var renderer = checking(0)
  _ = flat(edit renderer, fingerprint)
  expect count(flat(edit renderer, fingerprint), :reused) == 1024
}

fn lamp(pixel: Pixel, x: Int) -> u32 {
  if pixel.x == x and pixel.y == 10 { 200 } else { 40 }
}

test "a scheduled pixel that lights up has its neighbors shaded" {
  var renderer = checking()
  _ = flat(edit renderer, _ => 40)
  expect rejected(flat(edit renderer, pixel => lamp(pixel, 11)))
    == [(11, 9), (10, 10), (12, 10), (11, 11)]
  expect count(flat(edit renderer, pixel => lamp(pixel, 11)), :reused) == 1024
}

test "a change that no neighbor shares is a frame late" {
  var renderer = checking()
  _ = flat(edit renderer, _ => 40)
  frames = [2, 3, 4].map(_ => flat(edit renderer, pixel => lamp(pixel, 10)))
  expect frames.map(frame => frame.color(10, 10)) == [40, 200, 200]
  expect frames.map(frame => count(frame, :reused)) == [1024, 1020, 1024]
  expect rejected(frames[1]) == [(10, 9), (9, 10), (11, 10), (10, 11)]
}

fn stripes(pixel: Pixel) -> u32 {
  if (pixel.surface?.position.x else 0).floor_mod(16) < 8 { 200 } else { 40 }
}

test "a pixel that has moved is compared with every neighbor, and still reports its motion" {
  var renderer = checking()
  _ = wall(edit renderer, camera_at(0), stripes)
  frame = wall(edit renderer, camera_at(2), stripes)
  expect [Source.off_screen, :other_color, :reused].map(it => count(frame, it)) == [32, 240, 752]
  expect rejected(frame).all(((x, y)) => frame.motion(x, y) == shading.vec2(2, 0))
}

test "a pan doesn't comb stripes" {
  (tolerance, expected) = each<(Int?, Int)>((16, 0), (none, 1008))
  var renderer = checking(tolerance), wrong = 0
  for n in 0..20 {
    var fresh = checking()
    camera = camera_at(0.4 * F32(n))
    wrong += wrong_pixels(wall(edit renderer, camera, stripes), wall(edit fresh, camera, stripes))
  }

  expect wrong == expected
}

test "the next frame may reuse a color that the check had shaded" {
  (tolerance, second, third) = each<(Int?, Source, Source)>(
    (16, Source.other_color, Source.reused),
    (none, Source.reused, Source.too_old),
  )
  var renderer = checking(tolerance)
  _ = wall(edit renderer, camera_at(0), _ => 40)
  expect count(wall(edit renderer, camera_at(0), _ => 200), second) == 1024

  frame = wall(edit renderer, camera_at(1), _ => 200)
  expect count(frame, :off_screen) == 16 and count(frame, third) == 1008
}

test "a pixel that's rejected for another reason keeps that one" {
  var renderer = checking()
  _ = wall(edit renderer, camera_at(0), _ => 40)
  expect count(wall(edit renderer, camera_at(0, 0.1), _ => 200), :too_coarse) == 1024
}

data Refused { x: Int, y: Int }

fn refusing(pixel: Pixel, places: [(Int, Int)]) -> u32 {
  if places.has((pixel.x, pixel.y)) { fail Refused { x: pixel.x, y: pixel.y } }
  shadow(pixel, 26)
}

test "the check's pixels fail last, in reading order, and history stays as it was" {
  (places, x, y) = each(([(22, 0), (1, 30)], 1, 30), ([(24, 0), (22, 2)], 24, 0))
  var renderer = checking(), found: Refused? = none
  _ = flat(edit renderer, pixel => shadow(pixel, 20))
  _ = flat(edit renderer, pixel => refusing(pixel, places)) catch Refused(e) { found = e }
  expect found == Refused { x, y }
  expect_the_shadow_moved(flat(edit renderer, pixel => shadow(pixel, 26)))
}

test "the shading function isn't called for a pixel that passes the check" {
  var renderer = checking()
  _ = flat(edit renderer, pixel => shadow(pixel, 20))
  expect_the_shadow_moved(flat(edit renderer, pixel => refusing(pixel, [(0, 0)])))
}
