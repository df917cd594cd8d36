// Where two parts of a mesh are joined by triangles that are too thin to see. Those may have no
// area, as when they stitch a coarse part to a fine one, or be a step that's seen edge-on.

import checkerboard { Camera, Mesh, Object, Pixel, Renderer, Sides }
import shading { vec3 }
import ./helpers { ground }

fn object_shown(pixel: Pixel) -> u32 { pixel.surface?.object else 99 }

// One half of this floor has a corner in the middle of the other's edge, and triangle 1 joins them.
fn stitched_floor(sides: Sides) -> Object {
  corners = [vec3(-9, 0, -9), vec3(-9, 0, 9), vec3(9, 0, 9), vec3(9, 0, -9), vec3(0, 0, 0)]
  Object { number: 0, mesh: Mesh(corners, [[0, 1, 2], [0, 2, 4], [0, 4, 3], [4, 2, 3]]), sides }
}

// Frames from a walk toward the stitched floor, with its seam in the middle of each.
fn walk(objects: [Object]) -> List<List<u32>> {
  List.filled_by(40, step => {
    var renderer = Renderer(9, 9)
    camera = Camera(vec3(5, 7, 14 - F32(step) / 4), vec3(-2, 0, -2), field_of_view: 0.3)
    renderer.render(camera, objects, object_shown).colors
  })
}

test "a stitch doesn't show through a carpet" {
  frames = walk([stitched_floor(each(Sides.all)), ground(1, 0.1)])
  expect frames.count(colors => colors.has(0)) == 0
}
