import ./face { Nearness }
import ./plane { Plane }

const side = 8

// A position in quarters of a pixel, so that corners and edges often fall on pixels' centers.
type Quarter = Int where -2 <= it <= 30
type Corner = (Quarter, Quarter)

fn point(corner: Corner) -> Point { Point { x: i32(corner.0 * 64), y: i32(corner.1 * 64) } }

fn level(value: F32) -> Nearness {
  Nearness { plane: Plane.flat(value), least: value, most: value }
}

// The face's rank is also its object's number.
fn patch(
  a: Corner,
  b: Corner,
  c: Corner,
  nearness: Nearness = level(1),
  rank: u32 = 1,
) -> (Patch, Face) {
  (Patch(point(a), point(b), point(c)), Face { nearness, object: rank, rank, triangle: 0 })
}

// Draws in two bands, and returns each pixel's rank and nearness.
fn drawn(patches: [(Patch, Face)]) -> (List<u32>, List<F32>) {
  var ranks = List<u32>(), nearness = List<F32>()
  for (top, rows) in [(0, 3), (3, 5)] {
    var canvas = Canvas(side, top, rows), ids = List.filled(rows * side, u16(0))
    for (shape, face) in patches {
      if shape.draw(face, edit canvas) { canvas.add_face(face.packed()) }
    }

    canvas.copy_ids(edit ids)
    for i, id in ids {
      ranks.push(Face.of(canvas.faces[id]).rank)
      nearness.push(Face.of(canvas.faces[id]).nearness.at(F32(i % side), F32(top + i / side)))
    }
  }

  (ranks, nearness)
}

// The plain rule: move the center a hair to the right and far less down, and see whether it's on
// the same side of all three edges.
fn covers(corners: [Corner; 3], x: Int, y: Int) -> Bool {
  sides = [0, 1, 2].map(k => {
    (a, b) = (corners[k], corners[(k + 1) % 3])
    across = (4 * x - a.0) * 1_000_000 + 1000
    down = (4 * y - a.1) * 1_000_000 + 1
    ((b.0 - a.0) * down - (b.1 - a.1) * across).sign()
  })

  sides.sum().abs() == 3
}

test "a patch covers just the centers that are inside it" (a: Corner, b: Corner, c: Corner) {
  expected = List.filled_by(side * side, i => u32(Int(covers([a, b, c], i % side, i / side))))
  expect drawn([patch(a, b, c)]).0 == expected
}

test "a fan over the whole screen covers each pixel once" (hub: Corner) {
  rim: [Corner; 4] = [(-2, -2), (30, -2), (30, 30), (-2, 30)]
  blades = [0, 1, 2, 3].map(k => drawn([patch(hub, rim[k], rim[(k + 1) % 4])]).0)
  for i in 0..side * side { expect blades.count(blade => blade[i] == 1) == 1 }
}

test "the nearer patch wins in either order, and the first wins a tie" {
  far = patch((0, 0), (30, 0), (0, 30), level(1), 1)
  near = patch((0, 0), (30, 0), (0, 30), level(2), 2)
  twin = patch((0, 0), (30, 0), (0, 30), level(2), 3)
  expect drawn([far, near]).0[0] == 2
  expect drawn([near, far]).0[0] == 2
  expect drawn([near, twin]).0[0] == 2
  expect drawn([twin, near]).0[0] == 2
}

test "nearness follows the plane, within the corners' range" {
  slope = Nearness { plane: Plane { per_x: 1, per_y: 0.5, at_origin: 0 }, least: 2, most: 5 }
  (_, nearness) = drawn([patch((0, 0), (30, 0), (0, 30), slope)])
  expect nearness[side..2 * side] == [2, 2, 2.5, 3.5, 4.5, 5, 5, 0]
}
