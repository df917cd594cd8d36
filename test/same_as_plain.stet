// Compares the package with its plain version on real cores and vector code, in the benchmark's
// gallery. Ordinary tests run small frames on one thread, a lane at a time.

import checkerboard { Renderer }
import ../bench/gallery { Gallery, camera_at }
import ../tests/plain { Plain, fingerprint }

fn main() -> u8 {
  gallery = Gallery()
  for (width, height) in [(1920, 1080), (1001, 563), (32_768, 9), (3, 4000)] {
    var fast = Renderer(width, height), slow = Plain { width, height }

    // The camera walks, stands still, and then jumps.
    for number in [45, 46, 47, 48, 230, 231] {
      objects = gallery.objects_at(number)
      frame = fast.render(camera_at(number), objects, fingerprint)
      picture = slow.render(camera_at(number), objects, fingerprint)
      if picture.difference(frame.value) is some(what) {
        Log.line("in frame {number} at {width}x{height}, {what} differs")
        return 1
      }
    }
  }

  0
}
