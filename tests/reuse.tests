// Small scenes whose maps can be worked out by hand. One unit on the wall is one pixel.

import checkerboard { Camera, Frame, Mesh, Object, Pixel, Renderer, Source }
import shading { vec3 }
import ./helpers { camera_at, card, ground, height, speckle, square, wall, width }

const half = width * height / 2

fn full_shading(camera: Camera, objects: [Object]) -> List<u32> {
  var renderer = Renderer(width, height)
  renderer.render(camera, objects, speckle).colors
}

fn second_frame(first: Camera, before: [Object], second: Camera, after: [Object]) -> Frozen<Frame> {
  var renderer = Renderer(width, height)
  _ = renderer.render(first, before, speckle)
  renderer.render(second, after, speckle)
}

table letter(source: Source) -> Str {
  :scheduled    => "#"
  :reused       => "."
  :no_history   => "n"
  :off_screen   => "s"
  :other_object => "o"
  :other_depth  => "d"
  :too_old      => "t"
  :too_coarse   => "c"
  :other_color  => "x"
}

fn map_row(frame: Frame, y: checkerboard.Coordinate) -> Text {
  frame.sources.chunk(y, width).map(letter).join("")
}

test "the first frame is shaded in full, and then the checkerboard alternates" {
  var renderer = Renderer(width, height)
  frames = [0, 1, 2].map(_ => renderer.render(camera_at(0), [wall()], speckle))
  expect frames.map(frame => frame.shaded_count()) == [2 * half, half, half]
  expect map_row(frames[0].value, 0) == "#n".repeat(16)
  expect map_row(frames[1].value, 0) == ".#".repeat(16)
  expect map_row(frames[1].value, 1) == "#.".repeat(16)
  expect map_row(frames[2].value, 0) == "#.".repeat(16)
}

test "a pan takes colors from where they were, and shades what comes into view" {
  var renderer = Renderer(width, height)
  first = renderer.render(camera_at(0), [wall()], speckle)
  second = renderer.render(camera_at(4), [wall()], speckle)
  expect map_row(second.value, 10) == ".#.#.#.#.#.#.#.#.#.#.#.#.#.#s#s#"
  for x in 0..28 by 2 { expect second.color(x, 10) == first.color(x + 4, 10) }
}

test "ground that an object uncovers is shaded" {
  before = [wall(), square(1, vec3(0, 0, -5), 2)]
  after = [wall(), square(1, vec3(3, 0, -5), 2)]
  frame = second_frame(camera_at(0), before, camera_at(0), after)
  expect map_row(frame.value, 10) == ".#.#.#.#.#.#o#o#o#.#.#.#.#.#.#.#"
}

test "an object that's replaced at the same depth isn't reused" {
  frame =
    second_frame(camera_at(0), [wall(0), square(1, vec3(0, 0, -9.999), 4)], camera_at(0), [wall(0)])
  expect map_row(frame.value, 10) == ".#.#.#.#.#.#o#o#o#o#.#.#.#.#.#.#"
}

test "a card that's mirrored to show its back has no history" {
  var mirrored = card()
  mirrored.placement.linear.z.z = -1
  frame = second_frame(camera_at(0, 0, 2), [card()], camera_at(0, 0, 2), [mirrored])
  expect map_row(frame.value, 10) == "n#".repeat(16)
}

// A wall with a panel in front of it, as one object.
fn paneled_wall(panel_x: F32, gap: F32) -> Object {
  panel = square(0, vec3(0, 0, 0), 4).mesh.vertices().map(corner => corner + vec3(panel_x, 0, gap))
  mesh = Mesh(wall().mesh.vertices() + panel, [[0, 1, 2], [0, 2, 3], [4, 5, 6], [4, 6, 7]])
  Object { ..wall(), mesh }
}

test "ground that's uncovered by a part of the same object is told apart by its depth" {
  frame = second_frame(camera_at(0), [paneled_wall(0, 0.1)], camera_at(0), [paneled_wall(50, 0.1)])
  expect map_row(frame.value, 10) == ".#.#.#.#.#.#d#d#d#d#.#.#.#.#.#.#"
}

test "the caller can change how closely depths must agree" {
  (tolerance, source) = each((F32(0.001), Source.other_depth), (F32(0.003), Source.reused))
  var renderer = Renderer(width, height, depth_tolerance: tolerance)
  _ = renderer.render(camera_at(0), [paneled_wall(0, 0.02)], speckle)
  expect renderer.render(camera_at(0), [paneled_wall(50, 0.02)], speckle).source(16, 10) == source
}

// A wall 5 m away with a door 2 cm in front of it, as one object. The door is triangles 2 and 3.
fn wall_with_door(door_x: F32) -> Object {
  corners = square(0, vec3(0, 0, 0), 1).mesh.vertices().list()
  back = corners.map(at => at * 20 + vec3(0, 0, -5))
  door = corners.map(at => vec3(at.x / 2 + door_x, at.y, -4.98))
  Object { number: 0, mesh: Mesh(back + door, [[0, 1, 2], [0, 2, 3], [4, 5, 6], [4, 6, 7]]) }
}

fn door_or_wall(pixel: Pixel) -> u32 { u32((pixel.surface?.triangle else 4) / 2) }

fn slide_door(edit renderer: Renderer) -> Frozen<Frame> {
  camera = Camera(vec3(0, 0, 0), vec3(0, 0, -1))
  _ = renderer.render(camera, [wall_with_door(0)], door_or_wall)
  renderer.render(camera, [wall_with_door(0.1)], door_or_wall)
}

test "a door that slides 2 cm in front of its own wall leaves no color on it" {
  var strict = Renderer(640, 360), lax = Renderer(640, 360, depth_tolerance: 0.005)
  frame = slide_door(edit strict)
  expect frame.sources.count(source => source == :other_depth) == 528
  expect slide_door(edit lax).sources.count(source => source == :reused) == 115_200

  strict.forget_history()
  camera = Camera(vec3(0, 0, 0), vec3(0, 0, -1))
  expect frame.colors == strict.render(camera, [wall_with_door(0.1)], door_or_wall).colors
}

test "walking toward a wall, or over ground to the horizon, isn't mistaken for a change of depth" {
  // After a whole stride, much of this ground has doubled in size.
  (object, stride, may_be_coarse) =
    each((wall(), F32(1), false), (ground(0, -1), F32(0.1), false), (ground(0, -1), F32(1), true))
  frame = second_frame(camera_at(0), [object], camera_at(0, 0, -stride), [object])
  expect frame.sources.count(
    source => source == :reused or (may_be_coarse and source == :too_coarse)
  ) >= half - width
  expect not frame.sources.has(:other_depth)
}

test "a steady pan keeps reusing, unless it lands dead on reused pixels" {
  (speed, row) = each((F32(0.75), "#.".repeat(15) + "#s"), (F32(1), "#t".repeat(15) + "#s"))
  var renderer = Renderer(width, height)
  frames = [0, 1, 2].map(time => renderer.render(camera_at(F32(time) * speed), [wall()], speckle))
  expect map_row(frames[2].value, 10) == row
}

test "forgetting history shades the next frame in full" {
  var renderer = Renderer(width, height)
  _ = renderer.render(camera_at(0), [wall()], _ => 1)
  renderer.forget_history()
  expect renderer.render(camera_at(0), [wall()], _ => 2).colors.all(color => color == 2)
  expect renderer.render(camera_at(0), [wall()], _ => 3).shaded_count() == half
}

type Broken {}

fn break_at_bottom(pixel: Pixel) -> u32 {
  if pixel.y == height - 1 { fail Broken {} }
  0
}

test "a frame that fails leaves the history as it was" {
  var steady = Renderer(width, height), upset = Renderer(width, height)
  for time in 0..3 {
    expect upset.render(camera_at(9), [wall(4)], break_at_bottom) fails Broken {}
    expect upset.render(camera_at(9), [wall(), wall()], speckle) fails :repeated_number(0)

    expected = steady.render(camera_at(F32(time) * 0.3), [wall()], speckle)
    frame = upset.render(camera_at(F32(time) * 0.3), [wall()], speckle)
    expect frame.colors == expected.colors and frame.sources == expected.sources
  }
}

test "a frame that's kept isn't drawn over" {
  var renderer = Renderer(width, height)
  kept = renderer.render(camera_at(0), [wall()], speckle)
  for _ in 0..3 { _ = renderer.render(camera_at(5), [], _ => 0) }
  expect kept.colors == full_shading(camera_at(0), [wall()])
}
