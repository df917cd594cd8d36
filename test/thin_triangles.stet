// Checks that pixels show the right part of thin triangles, on many more of them than ordinary
// tests have time for.

import shading { vec3 }
import ../tests/footprint { Shot, edge_on_triangle, grazing_triangle, stitched_floor }

fn are_all_true<E>(what: Str, count: Int, shot: fn(Int) -> Shot fails E) -> Bool {
  faulty = List.filled_by(count, i => i).filter(i => shot(i).fault() is not none)
  if faulty.first() is some(first) {
    Log.line("{faulty.size} of {count} {what} have a fault, beginning with number {first}")
  }

  faulty.is_empty()
}

fn main() -> u8 {
  walks = [vec3(0.0005, 0, 0), vec3(0, 0.0005, 0)].map(middle => {
    are_all_true("frames", 100, n => stitched_floor(middle, eye: vec3(5, 1.7, 14 - F32(n) / 10)))
  })

  grazing = are_all_true("grazing triangles", 100_000, grazing_triangle)
  edge_on = are_all_true("edge-on triangles", 100_000, edge_on_triangle)
  if grazing and edge_on and not walks.has(false) { 0 } else { 1 }
}
