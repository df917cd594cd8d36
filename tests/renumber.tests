// Objects that change their numbers, on a wall and a panel whose maps can be worked out by hand.
// The panel covers 256 pixels, and a frame has 1,024 that aren't scheduled.

import checkerboard { Camera, Frame, NumberPair, Object, ObjectNumber, Pixel, Renderer, Source }
import math { pi }
import shading { vec2, vec3 }
import ./helpers { square }

const camera = Camera(vec3(0, 0, 16), vec3(0, 0, 0), field_of_view: F32(pi) / 2)

fn wall(number: ObjectNumber) -> Object { square(number, vec3(0, 0, 0), 100) }
fn panel(number: ObjectNumber, x: F32 = 0) -> Object { square(number, vec3(x, 0, 8), 4) }

// A reused color tells which number its object had in the frame before.
fn number_of(pixel: Pixel) -> u32 { pixel.surface?.object else 0 }

fn draw(edit renderer: Renderer, objects: [Object]) -> Frozen<Frame> {
  renderer.render(camera, objects, number_of)
}

// It has drawn the wall as 1, and the panel as 2.
fn after_first_frame() -> Renderer {
  var renderer = Renderer(64, 32)
  _ = draw(edit renderer, [wall(1), panel(2)])
  renderer
}

fn second_frame(pairs: [NumberPair], objects: [Object]) -> Frozen<Frame> {
  var renderer = after_first_frame()
  renderer.renumber(pairs)
  draw(edit renderer, objects)
}

fn count(frame: Frozen<Frame>, source: Source) -> Int { frame.sources.count(it => it == source) }

test "a renumbered object is reused, and a frame that's kept shows its old number" {
  var renderer = Renderer(64, 32)
  first = draw(edit renderer, [wall(1), panel(2)])
  renderer.renumber([(2, 7)])
  second = draw(edit renderer, [wall(1), panel(7)])
  expect count(second, :reused) == 1024
  expect second.object(33, 16) == 7 and first.object(33, 16) == 2
  expect second.color(32, 16) == 2 and second.color(33, 16) == 7
}

test "without the call, an object with a new number has no history" {
  var renderer = after_first_frame()
  frame = draw(edit renderer, [wall(1), panel(7)])
  expect count(frame, :no_history) == 128 and count(frame, :reused) == 896
}

test "a renumbered object's motion is followed" {
  frame = second_frame([(2, 7)], [wall(1), panel(7, x: 1)])
  expect count(frame, :other_object) == 16 and count(frame, :reused) == 1008
  expect frame.motion(33, 16) == vec2(-2, 0)
}

test "two objects can trade numbers" {
  expect count(second_frame([(1, 2), (2, 1)], [wall(2), panel(1)]), :reused) == 1024
}

test "a second call works on the numbers that the first one left" {
  var renderer = after_first_frame()
  renderer.renumber([(2, 7)])
  renderer.renumber([(7, 4_294_967_294)])
  expect count(draw(edit renderer, [wall(1), panel(4_294_967_294)]), :reused) == 1024
}

test "one call's pairs apply all at once" {
  expect count(second_frame([(2, 7), (7, 4_294_967_294)], [wall(1), panel(7)]), :reused) == 1024
}

test "a number that's been given up is free" {
  frame = second_frame([(2, 7)], [wall(1), panel(2)])
  expect count(frame, :no_history) == 128 and count(frame, :reused) == 896
}

test "a list that repeats a number is refused, and changes nothing" {
  var renderer = after_first_frame()
  if each(true, false) {
    expect renderer.renumber([(2, 7), (2, 8)]) fails :repeated_old(2)
  } else {
    expect renderer.renumber([(1, 7), (2, 7)]) fails :repeated_new(7)
  }

  expect count(draw(edit renderer, [wall(1), panel(2)]), :reused) == 1024
}

test "the failure is for the least old number that's repeated, whatever history has" {
  var renderer = if each(true, false) { after_first_frame() } else { Renderer(64, 32) }
  expect renderer.renumber([(5, 6), (5, 6)]) fails :repeated_old(5)
  expect renderer.renumber([(8, 1), (5, 1), (8, 2), (5, 3)]) fails :repeated_old(5)
  expect renderer.renumber([(1, 9), (2, 6), (3, 9), (4, 6)]) fails :repeated_new(6)
}

test "a list may be empty, repeat an object's own number, or name none that history has" {
  lists: List<List<NumberPair>> = [[], [(2, 2)], [(5, 6)], [(5, 2)]]
  expect count(second_frame(lists[each(0..4)], [wall(1), panel(2)]), :reused) == 1024
}

test "before the first frame, or once history is forgotten, no pair does anything" {
  var renderer = Renderer(64, 32)
  if each(true, false) {
    _ = draw(edit renderer, [wall(1), panel(2)])
    renderer.forget_history()
  }

  renderer.renumber([(2, 7)])
  expect count(draw(edit renderer, [wall(1), panel(2)]), :no_history) == 1024
  expect count(draw(edit renderer, [wall(1), panel(2)]), :reused) == 1024
}

test "a renumbering outlasts a frame that fails, and is done with after one that succeeds" {
  var renderer = after_first_frame()
  renderer.renumber([(1, 2), (2, 1)])
  expect draw(edit renderer, [wall(2), panel(2)]) fails :repeated_number(2)
  for _ in 0..2 {
    expect count(draw(edit renderer, [wall(2), panel(1)]), :reused) == 1024
  }
}

test "an object that didn't show is renumbered too" {
  var renderer = Renderer(64, 32)
  _ = draw(edit renderer, [wall(1), panel(2, x: 100)])
  renderer.renumber([(2, 7)])
  expect count(draw(edit renderer, [wall(1), panel(7)]), :off_screen) == 128
}

test "an object keeps its history when it takes the number of one that has gone" {
  frame = second_frame([(2, 1)], [panel(1)])
  expect count(frame, :reused) == 128 and count(frame, :other_object) == 896
}

// The panels are at one depth, so only their numbers tell them apart. The one that goes hid half of
// the other.
test "and it takes none of that one's colors, even after more calls" {
  var renderer = Renderer(64, 32)
  _ = draw(edit renderer, [wall(1), panel(3, x: 4), panel(2)])
  renderer.renumber([(2, 3)])
  number: ObjectNumber = each(3, 2, 7)
  renderer.renumber([(3, number)])
  frame = draw(edit renderer, [wall(1), panel(number)])
  expect frame.source(30, 16) == :reused and frame.color(30, 16) == 2
  expect frame.source(34, 16) == :other_object
  expect count(frame, :other_object) == 128 and count(frame, :reused) == 896
}
