import ./face { Face, Nearness }
import ./plane { Plane }
import ./visibility { FirstFace }

// A frame of 4 by 4 pixels that shows object 1 at nearness 1. Those whose x + y is odd were reused.
data Sample {
  objects: List<u32> = List.filled(16, u32(1)),
  nearness: List<F32> = List.filled(16, F32(1)),
  sources: List<Source> =
    List.filled_by(16, i => if (i + i / 4) % 2 == 0 { :scheduled } else { :reused }),
}

type Finding = usable(column: Int, row: Int) | rejected(Source)

// Looks for object 1, by a motion from pixel (1, 1).
fn Sample.find(
  self,
  dx: motion.Offset,
  dy: motion.Offset,
  plane: Plane = Plane.flat(1),
) -> Finding {
  colors = List.filled_by(16, i => u32(i))
  Sample { objects, nearness, sources } = self
  faces = List.filled_by(16, i => {
    level = Nearness { plane: Plane.flat(nearness[i]), least: nearness[i], most: nearness[i] }
    Face { nearness: level, object: objects[i], rank: 1, triangle: 0 }.packed()
  })

  ids = padded(List.filled_by(16, i => u16(i)), 4)
  (wide_sources, wide_colors) = (padded(sources, 4), padded(colors, 4))
  first_faces: List<FirstFace> = [0, 0, 0, 0]
  history = History {
    width: 4,
    height: 4,
    stride: stretch,
    ids,
    sources: wide_sources,
    colors: wide_colors,
    faces,
    first_faces,
    tolerance: 0.01,
  }

  warp = motion.Warp {
    x: Plane { per_x: 1, per_y: 0, at_origin: F32(dx) / steps },
    y: Plane { per_x: 0, per_y: 1, at_origin: F32(dy) / steps },
    w: Plane.flat(1),
  }

  expected = Nearness { plane, least: 0, most: 0 }
  track = Track {
    expects: Expectation { nearness: expected, object: 1, is_still: false, was_there: true },
    warp,
  }

  row = Row { y: 1, ids: [0, 0, 0, 0], tracks: [track.packed()] }
  var search = Search(4), new_sources = [Source.scheduled; 4], new_colors = [u32(0); 4]
  _ = row.reuse(history, 1, edit search, edit new_sources, edit new_colors)
  if new_sources[1] != :reused { return :rejected(new_sources[1]) }
  :usable(new_colors[1] % 4, new_colors[1] / 4)
}

test "the nearest freshly shaded pixel is used" {
  sample = Sample {}
  expect sample.find(0, 0) == :usable(1, 1)
  expect sample.find(7, -7) == :usable(1, 1)
  expect sample.find(15, 0) == :usable(1, 1)
  expect sample.find(17, 0) == :usable(3, 1)
  expect sample.find(17, -2) == :usable(2, 0)
  expect sample.find(32, 32) == :usable(3, 3)
  expect sample.find(-16, -16) == :usable(0, 0)
}

test "landing dead on a reused pixel finds nothing" {
  expect Sample {}.find(16, 0) == :rejected(:too_old)
}

test "a pixel that was shaded out of turn can be reused" {
  var sample = Sample {}
  sample.sources[6] = :other_depth
  expect sample.find(16, 0) == :usable(2, 1)
}

test "motion that leaves the frame finds nothing" {
  (dx, dy) = each((-17, 0), (0, -17), (33, 0), (0, 33))
  expect Sample {}.find(i32(dx), i32(dy)) == :rejected(:off_screen)
}

test "another object or depth at any of the four pixels rejects history" {
  at = each(5, 6, 9, 10)
  var covered = Sample {}, raised = Sample {}
  covered.objects[at] = 2
  raised.nearness[at] = each(F32(1.02), F32(0.98))
  expect covered.find(1, 1) == :rejected(:other_object)
  expect raised.find(1, 1) == :rejected(:other_depth)
}

test "a depth within the tolerance agrees, and one that isn't a number doesn't" {
  expect Sample {}.find(0, 0, Plane.flat(each(F32(1.009), F32(0.991)))) == :usable(1, 1)
  expect Sample {}.find(0, 0, Plane.flat(each(F32.nan(), F32.infinity())))
    == :rejected(:other_depth)
}

test "a steep slope agrees with itself" {
  sample = Sample { nearness: List.filled_by(16, i => F32(i / 4 + 1)) }
  expect sample.find(3, 5, Plane { per_x: 0, per_y: 1, at_origin: 1 }) == :usable(1, 1)
}

test "it agrees with a search of every old pixel" (odd_object: u8, odd_depth: u8) {
  var sample = Sample {}
  sample.objects[odd_object % 16] = 2
  sample.nearness[odd_depth % 16] = 2
  for dy in -16..=32 {
    for dx in -16..=32 {
      offsets = List.filled_by(16, i => ((i % 4 - 1) * 16 - dx, (i / 4 - 1) * 16 - dy))
      distances = offsets.map(((x, y)) => x * x + y * y)
      around =
        List.filled_by(16, i => i).filter(i => offsets[i].0.abs() < 16 and offsets[i].1.abs() < 16)
      nearest = around.filter(i => sample.sources[i] != :reused).map(i => distances[i]).min()
      finding = sample.find(i32(dx), i32(dy))
      if around.has(odd_object % 16) {
        expect finding == :rejected(:other_object)
      } else if around.has(odd_depth % 16) {
        expect finding == :rejected(:other_depth)
      } else if nearest is some(distance) {
        expect finding is :usable(x, y) and distances[y * 4 + x] == distance and (x + y) % 2 == 0
      } else {
        expect finding == :rejected(:too_old)
      }
    }
  }
}
