// Walks through a courtyard twice at once, with a checkerboard and with full shading, and compares
// their times and pictures.

import checkerboard { ColorTolerance, Frame, Renderer, Side, Source }
import cli
import io
import ./bmp
import ./courtyard { Courtyard }
import ./difference { Difference, far }

// Compares checkerboard rendering with full shading, on a walk at 60 frames a second.
data Options {
  width: Side = 1280,
  height: Side = 720,
  frames: FrameCount = 120,
  // how far a reused color may be from a neighbor's
  color_tolerance: ColorTolerance = 16,
  out: cli.File?,  // a folder for pictures of the last frame
}

type FrameCount = Int where it >= 1

Options is cli.Cli { out as "--out FOLDER" }

fn main() -> u8 {
  options = cli.read<Options>("demo") catch e { return cli.report(e) }
  courtyard = Courtyard()
  var half = Renderer(options.width, options.height, color_tolerance: options.color_tolerance)
  var full = Renderer(options.width, options.height), tally = Tally {}
  for number in 0..options.frames {
    shot = courtyard.at(F32(number) / 60)
    start = Clock.monotonic()
    frame = half.render(shot.camera, shot.objects, pixel => courtyard.shade(shot, pixel))
    between = Clock.monotonic()
    full.forget_history()
    truth = full.render(shot.camera, shot.objects, pixel => courtyard.shade(shot, pixel))
    tally.half_time += between - start
    tally.full_time += Clock.monotonic() - between
    tally.add(frame.value, truth.value)

    if number == options.frames - 1 and options.out is some(folder) {
      save_pictures(folder.path(), frame.value, truth.value)
    }
  }

  tally.print(options.frames)
  0
}

type Tally {
  half_time: Duration = 0s,
  full_time: Duration = 0s,
  // The number of pixels from each Source.
  counts: List<Int> = List.filled(Source.all.size, 0),
  difference: Difference = Difference {},
}

fn Tally.add(edit self, frame: Frame, truth: Frame) {
  for source in frame.sources { @counts[Int(source)] += 1 }
  @difference.add(frame, truth)
}

fn Tally.print(self, frames: FrameCount) {
  for (name, time) in [("full shading", @full_time), ("checkerboard", @half_time)] {
    Console.print("{name}  {(time.float_seconds() * 1000 / F64(frames)).to_fixed(1)} ms a frame")
  }

  pixels = F64(@counts.sum())
  Console.print("mean difference {(F64(@difference.total) / pixels / 3).to_fixed(2)} of 255")
  far_share = (100 * F64(@difference.far_pixels) / pixels).to_fixed(3)
  Console.print("{far_share}% of pixels are off by over {far} in a channel")
  for source in Source.all {
    share = (100 * F64(@counts[Int(source)]) / pixels).to_fixed(2)
    Console.print("{share.pad_start(6)}% {source.name}")
  }
}

// Red is in the lowest byte.
table map_color(source: Source) -> u32 {
  :scheduled    => 0x40_4040
  :reused       => 0x00_0000
  :no_history   => 0xff_ffff
  :off_screen   => 0xff_a030
  :other_object => 0x30_30ff
  :other_depth  => 0x30_ffff
  :too_old      => 0x30_c030
  :too_coarse   => 0xff_30ff
  :other_color  => 0xff_ff30
}

fn save_pictures(folder: Path, frame: Frame, truth: Frame) {
  (width, height) = (frame.width(), frame.height())
  io.make_folders(folder)
  io.save("{folder}/checkerboard.bmp", bmp.encode(width, height, frame.colors))
  io.save("{folder}/full.bmp", bmp.encode(width, height, truth.colors))
  io.save("{folder}/map.bmp", bmp.encode(width, height, frame.sources.map(map_color)))
}
