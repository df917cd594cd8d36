// Checks that a vast ground in the same mesh as shuffled hills at most doubles a frame's time.

import checkerboard { Mesh, Object, Renderer, Triangle }
import random
import shading { vec3 }
import ../bench/hills { camera_at, hills }

const square: [Triangle; 2] = [[0, 1, 2], [0, 2, 3]]

// The quickest frame of each scene. They take turns, so that a busy machine slows both alike.
fn times(scenes: [List<Object>]) -> List<Duration> {
  var renderers = scenes.map(_ => Renderer(1920, 1080)), best = scenes.map(_ => 1h)
  for number in 0..20 {
    for i, objects in scenes {
      start = Clock.monotonic()
      _ = renderers[i].render(
        camera_at(F32(number)),
        objects,
        pixel => pixel.surface?.object else 2,
      )
      if number > 0 { best[i] = min(best[i], Clock.monotonic() - start) }
    }
  }

  best
}

fn main() -> u8 {
  land = hills(720).mesh
  var rng = random.new(1), shuffled = land.triangles().list(), status: u8 = 0
  rng.shuffle(edit shuffled)
  for reach in [F32(1000), 50_000] {
    corners = [(-reach, reach), (reach, reach), (reach, -reach), (-reach, -reach)].map(((x, z)) => {
      vec3(x, -6, z)
    })

    first = u32(land.vertices().size)
    ground: List<Triangle> = square.map(([a, b, c]) => [first + a, first + b, first + c])
    apart = [
      Object { number: 0, mesh: Mesh(land.vertices().list(), copy shuffled) },
      Object { number: 1, mesh: Mesh(corners, copy square[..]) },
    ]

    together = [Object { number: 0, mesh: Mesh(land.vertices() + corners, copy shuffled + ground) }]
    best = times([apart, together])
    Console.print("with a ground out to {reach}: {best[0]} apart, and {best[1]} in one mesh")
    if best[1] > best[0] * 2 { status = 1 }
  }

  status
}
