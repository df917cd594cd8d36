// Compares the package with its plain version on real cores and vector code, in the benchmark's
// gallery. Ordinary tests run small frames on one thread, a lane at a time.

import checkerboard { Camera, Mesh, Object, Renderer, Side, Triangle }
import shading { Vec3, vec3 }
import ../bench/gallery { Gallery, camera_at }
import ../tests/plain { Plain, fingerprint, patches }

data Shot { camera: Camera, objects: List<Object> }

fn is_the_same(width: Side, height: Side, shots: [Shot]) -> Bool {
  var fast = Renderer(width, height), slow = Plain { width, height }
  for number, shot in shots {
    frame = fast.render(shot.camera, shot.objects, fingerprint)
    picture = slow.render(shot.camera, shot.objects, fingerprint)
    if picture.difference(frame.value) is some(what) {
      Log.line("in frame {number} at {width}x{height}, {what} differs")
      return false
    }
  }

  true
}

// Each shot is held for a second frame, in which some colors change.
fn is_the_same_with_check(width: Side, height: Side, shots: [Shot]) -> Bool {
  var fast = Renderer(width, height, color_tolerance: 16)
  var slow = Plain { width, height, color_tolerance: 16 }
  for number in 0..2 * shots.size {
    shot = shots[number / 2]
    frame = fast.render(shot.camera, shot.objects, pixel => patches(pixel, number))
    picture = slow.render(shot.camera, shot.objects, pixel => patches(pixel, number))
    if picture.difference(frame.value) is some(what) {
      Log.line("in frame {number} at {width}x{height}, with the color check, {what} differs")
      return false
    }
  }

  true
}

// Layers of pixel-sized triangles, from far to near. At 1920x32, so many of them show for a while
// that the band runs out of ids, and has to drop the hidden ones.
fn layers() -> Mesh {
  var vertices = List<Vec3>(), triangles = List<Triangle>()
  for layer in 0..6 {
    for cell in 0..1400 * 24 {
      at = vec3(F32(cell % 1400 - 700), F32(cell / 1400 - 12), F32(layer) / 8 - 23)
      first = u32(vertices.size)
      vertices.extend([at, at + vec3(1, 0, 0), at + vec3(1, 1, 0), at + vec3(0, 1, 0)])
      triangles.extend([[first, first + 1, first + 2], [first, first + 2, first + 3]])
    }
  }

  Mesh(vertices, triangles)
}

// At 32768x8, each column has three spikes that hang from the top row, the longer ones behind. A
// band is then one row, and two faces in three show only in the parts of its tiles that are below
// it.
fn icicles() -> Mesh {
  var vertices = List<Vec3>(), triangles = List<Triangle>()
  for column in 0..32_768 {
    for row in 0..3 {
      at = vec3(F32(column) - 16_383.5, 3.8, -4)
      corners = [at - vec3(0.4, 0, 0), at - vec3(0, F32(row + 1), 0), at + vec3(0.4, 0, 0)]
      first = u32(vertices.size)
      vertices.extend(corners.map(corner => corner * F32(row + 1)))
      triangles.push([first, first + 1, first + 2])
    }
  }

  Mesh(vertices, triangles)
}

fn main() -> u8 {
  gallery = Gallery()

  // The camera walks, stands still, and then jumps.
  walk = [45, 46, 47, 48, 230, 231].map(number => {
    Shot { camera: camera_at(number), objects: gallery.objects_at(number) }
  })

  for (width, height) in [(1920, 1080), (1001, 563), (32_768, 9), (3, 4000)] {
    if not is_the_same(width, height, walk) { return 1 }
    if not is_the_same_with_check(width, height, walk[..2]) { return 1 }
  }

  objects = [Object { number: 0, mesh: layers() }]
  pan = [F32(0), 0, 0.3].map(x => {
    Shot { camera: Camera(vec3(x, 0, 0), vec3(x, 0, -1), field_of_view: 0.9), objects }
  })

  if not is_the_same(1920, 32, pan) { return 1 }

  eaves = Shot {
    camera: Camera(vec3(0, 0, 0), vec3(0, 0, -1), field_of_view: F32(90).to_radians()),
    objects: [Object { number: 0, mesh: icicles() }],
  }

  if is_the_same(32_768, 8, [eaves, eaves]) { 0 } else { 1 }
}
