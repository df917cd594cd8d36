// The benchmark's hills, and its flight over them.

import checkerboard { Camera, Mesh, Object, Triangle }
import shading { noise, vec2, vec3 }

// A square of hills with `cells` cells on a side, each of which is two triangles.
pub fn hills(cells: Int) -> Object {
  stride = cells + 1
  vertices = List.filled_by(stride * stride, i => {
    at = vec2(F32(i % stride), F32(i / stride)) * (100 / F32(cells))
    vec3(at.x - 50, 5 * noise(at / 9), -at.y)
  })

  var triangles = List<Triangle>()
  for cell in 0..cells * cells {
    near = u32(cell + cell / cells)
    far = near + u32(stride)
    triangles.extend([[near, near + 1, far + 1], [near, far + 1, far]])
  }

  Object { number: 0, mesh: Mesh(vertices, triangles) }
}

pub fn camera_at(time: F32) -> Camera {
  eye = vec3(0, 14, 8) + vec3(0.02, 0, -0.05) * time
  Camera(eye, eye + vec3(0, -0.4, -1))
}
