// Times the package's own work, by flying over hills with a shading function that costs nothing.

import checkerboard { Camera, Mesh, Object, Renderer, Side, Triangle }
import shading { noise, vec2, vec3 }

const frames = 40

// A square of hills with `cells` cells on a side, each of which is two triangles.
fn hills(cells: Int) -> Object {
  stride = cells + 1
  vertices = List.filled_by(stride * stride, i => {
    at = vec2(F32(i % stride), F32(i / stride)) * (100 / F32(cells))
    vec3(at.x - 50, 5 * noise(at / 9), -at.y)
  })

  var triangles = List<Triangle>()
  for cell in 0..cells * cells {
    near = u32(cell + cell / cells)
    far = near + u32(stride)
    triangles.extend([[near, near + 1, far + 1], [near, far + 1, far]])
  }

  Object { number: 0, mesh: Mesh(vertices, triangles) }
}

// Returns the quickest frame's time, in milliseconds.
fn time(width: Side, height: Side, objects: [Object], speed: F32, reuses: Bool) -> Text {
  var renderer = Renderer(width, height), best = 1h
  for number in 0..frames {
    eye = vec3(0, 14, 8) + vec3(0.02, 0, -0.05) * (speed * F32(number))
    camera = Camera(eye, eye + vec3(0, -0.4, -1))
    if not reuses { renderer.forget_history() }

    start = Clock.monotonic()
    _ = renderer.render(camera, objects, pixel => pixel.surface?.object else 1)
    if number > 0 { best = min(best, Clock.monotonic() - start) }
  }

  (best.float_seconds() * 1000).to_fixed(1).pad_start(9)
}

fn main() {
  Console.print("ms a frame   triangles     full   moving    still")
  for (width, height, cells) in [
    (1920, 1080, 32),
    (1920, 1080, 256),
    (1920, 1080, 720),
    (3840, 2160, 32),
  ] {
    objects = [hills(cells)]
    size = "{width}x{height}".pad_end(12) + (2 * cells * cells).with_commas().pad_start(10)
    full = time(width, height, objects, 1, false)
    moving = time(width, height, objects, 1, true)
    still = time(width, height, objects, 0, true)
    Console.print(size + full + moving + still)
  }
}
