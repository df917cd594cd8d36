// Measures how far frames are from full shading, in red, green and blue.

import checkerboard { Frame }

// A pixel is plainly wrong if a channel is off by more than this.
pub const far = 24

pub data Difference {
  // The sum of each channel's difference.
  total: Int = 0,
  far_pixels: Int = 0,
}

pub fn Difference.add(edit self, frame: Frame, truth: Frame) {
  for i, color in frame.colors {
    (ours, theirs) = (color.le_bytes(), truth.colors[i].le_bytes())
    var widest = 0
    for channel in 0..3 {
      gap = (Int(ours[channel]) - Int(theirs[channel])).abs()
      @total += gap
      widest = max(widest, gap)
    }

    if widest > far { @far_pixels += 1 }
  }
}
