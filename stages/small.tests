import random
import ./face { Nearness }
import ./plane { Plane }
import ./raster { Patch, Point }
import ./camera

const width = 130

fn corner_of(point: Point) -> Corner {
  Corner { x: floats(_ => F32(point.x)), y: floats(_ => F32(point.y)) }
}

fn shown(canvas: Canvas) -> List<FaceId> {
  var ids = List.filled(width * canvas.rows, FaceId(0))
  canvas.copy_ids(edit ids)
  ids
}

fn expect_what_spans_cover(points: [Point], top: camera.Coordinate) {
  face = Face {
    nearness: Nearness { plane: Plane.flat(1), least: 1, most: 1 },
    object: 1,
    rank: 1,
    triangle: 0,
  }

  var by_spans = Canvas(width, top, 7), by_edges = Canvas(width, top, 7)
  _ = Patch(points[0], points[1], points[2]).draw(face, edit by_spans)
  (a, b, c) = (corner_of(points[0]), corner_of(points[1]), corner_of(points[2]))
  boxes = Boxes(a, b, c, by_edges)
  expect boxes.small != 0
  if boxes.with_pixels() != 0 {
    _ = Smalls(a, b, c, boxes, by_edges).draw(3, face, 1, edit by_edges)
  }

  expect shown(by_edges) == shown(by_spans)
}

type Quarter = Int where -2 <= it <= 30

test "edges cover what spans do, when corners are on centers" (quarters: [Quarter; 6]) {
  points = [0, 2, 4].map(i => Point { x: i32(quarters[i] * 64), y: i32(quarters[i + 1] * 64) })
  expect_what_spans_cover(points, each(0, 3))
}

test "and for the largest and thinnest triangles, at the foot of the tallest frame" (seed: u32) {
  var rng = random.new(seed)
  (reach, foot) = (largest * subpixels - 1, 32_640)
  rise = rng.below(reach)
  nudge = [1, 3, 9000][rng.below(3)]
  spots = [
    (0, rise),
    (reach, reach - rise),
    (reach / 2 + rng.below(nudge), reach / 2 + rng.below(nudge)),
  ]
  points = spots.map(((x, y)) => Point { x: i32(x + 77), y: i32(y + foot * subpixels) })
  expect_what_spans_cover(points, foot + rng.below(2) * 57)
}
