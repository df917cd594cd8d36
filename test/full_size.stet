// Checks the main rules on real cores and vector code, at 4K and at the longest sides allowed.
// Ordinary tests run small frames on one thread.

import checkerboard { Camera, Mesh, Object, Pixel, Renderer, Side }
import shading { vec3 }

fn panel(number: checkerboard.ObjectNumber, x: F32, depth: F32, radius: F32) -> Object {
  corners = [vec3(-1, -1, 0), vec3(1, -1, 0), vec3(1, 1, 0), vec3(-1, 1, 0)]
  vertices = corners.map(corner => corner * radius + vec3(x, 0, -depth))
  Object { number, mesh: Mesh(vertices, [[0, 1, 2], [0, 2, 3]]) }
}

// The top byte is the frame's number and the next is the object's. The rest depends on the point.
fn stamp(frame_number: u32, pixel: Pixel) -> u32 {
  surface = pixel.surface else return 0
  speckle = (surface.position.x.bits() ^ surface.position.y.bits()) & 0xffff
  (frame_number << 24) | (surface.object << 16) | speckle
}

type Refused {}

fn refuse_last(pixel: Pixel, width: Side, height: Side) -> u32 {
  if pixel.y == height - 1 and pixel.x >= width - 2 { fail Refused {} }
  0
}

fn broken_rule(width: Side, height: Side) -> Str? {
  var renderer = Renderer(width, height), fresh = Renderer(width, height)
  field_of_view = F32(height) / F32(max(width, height))

  // Things move sideways by the same share of any frame's width, or a narrow one would have no
  // history.
  stride = F32(width) / F32(max(width, height))
  for number in 1..=4 {
    // The third frame is the first of a still scene, and the fourth is its second.
    time = F32(min(number, 3))
    eye = vec3(0.0131 * stride, 0, -0.1) * time
    camera = Camera(eye, eye + vec3(0, 0, -1), field_of_view: field_of_view)
    objects = [panel(1, 0, 10, 100), panel(2, (0.2 * time - 0.4) * stride, 5, 1)]

    // This changes nothing, though all but its last row is drawn.
    _ = renderer.render(camera, [], pixel => refuse_last(pixel, width, height)) catch Refused(_) {}

    frame = renderer.render(camera, objects, pixel => stamp(u32(number), pixel))
    for i, color in frame.colors {
      is_its_turn = (i % width + i / width + number) % 2 == 1
      if (frame.sources[i] == :scheduled) != is_its_turn { return "the checkerboard alternates" }

      age = Int(frame.sources[i] == :reused)
      if (color >> 24) != number - age { return "a color is as old as the map says" }
      if frame.object(i % width, i / width) != (color >> 16) & 0xff {
        return "a color is from the object that its pixel shows"
      }
    }

    if number > 1 and frame.shaded_count() > width * height * 6 / 10 {
      return "about half of the pixels are shaded"
    }

    if number == 4 {
      full = fresh.render(camera, objects, pixel => stamp(0, pixel))
      if frame.colors.map(color => color & 0xff_ffff) != full.colors {
        return "a still scene matches full shading"
      }
    }
  }

  none
}

fn main() -> u8 {
  for (width, height) in [(3840, 2160), (2049, 333), (32_768, 40), (40, 32_768)] {
    if broken_rule(width, height) is some(rule) {
      Log.line("at {width}x{height}, it isn't so that {rule}")
      return 1
    }
  }

  0
}
