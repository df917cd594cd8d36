// Where the scene is seen from, and how that view is laid over the pixels.

import math { pi }
import shading { Vec3 }
import vectors { vec3 }
import extra/space { Affine, Mat3 }

// The most pixels across or down. Screen positions are worked out in F32, which past this size
// can no longer place a point to a small part of a pixel.
pub type Side = Int where 1 <= it <= 32_768

// A pixel's column or row. Pixel (0, 0) is at the top left, and centers are at whole numbers.
pub type Coordinate = Int where 0 <= it < 32_768

// A point as the camera sees it: its screen position times its depth, and then its depth. Unlike a
// screen position, this is linear in the world's coordinates, even behind the eye.
pub type ViewPoint = vectors.Vec3<F64>

pub data Corners { a: ViewPoint, b: ViewPoint, c: ViewPoint }

pub inline fn Corners.across(self) -> ViewPoint { (@b - @a).cross(@c - @a) }

// The determinant of the corners, which is negative if they run counterclockwise.
pub inline fn Corners.volume(self) -> F64 { @across().dot(@a) }

pub type CameraError = no_direction | bad_field_of_view | bad_near_distance

pub CameraError is Shown {
  fn text(self) -> Text {
    match self {
      :no_direction =>
        "the camera needs a finite eye and target that differ, and aren't in line with up"
      :bad_field_of_view => "the field of view must be above 0 and below pi radians"
      :bad_near_distance => "the near distance must be finite and above 0"
    }
  }
}

// A perspective camera in a right-handed world. It sees everything beyond `near`, however far.
pub type Camera {
  eye: vectors.Vec3<F64>,
  right: vectors.Vec3<F64>,
  down: vectors.Vec3<F64>,
  forward: vectors.Vec3<F64>,
  field_of_view: F64,
  near: F64,
}

// `field_of_view` is the angle from the top of the frame to the bottom, in radians.
pub fn Camera.new(
  eye: Vec3,
  target: Vec3,
  up: Vec3 = vec3(0, 1, 0),
  field_of_view: F32 = 1,
  near: F32 = 0.05,
) -> Camera fails CameraError {
  // Depths are kept as reciprocals, and the reciprocal of a smaller F32 may be infinite.
  smallest = F32.smallest_normal()
  if not (smallest <= near <= F32.max_value()) { fail :bad_near_distance }
  if not (smallest <= field_of_view < F32(pi)) { fail :bad_field_of_view }

  way = target.to_f64() - eye.to_f64()
  forward = way.normalize() else fail :no_direction

  // `forward` has been rounded, so only `way` can be seen to be in line with up. If they're almost
  // in line, their product is mostly rounding, and it takes a second one to make the axes square.
  down = forward.cross(way.cross(up.to_f64())).normalize() else fail :no_direction
  Camera { eye: eye.to_f64(), right: down.cross(forward), down, forward, field_of_view, near }
}

// A camera that's been fitted to a frame's size.
pub data View {
  width: Side,
  height: Side,
  near: F64,
  eye: vectors.Vec3<F64>,
  // Takes an offset from the eye to a ViewPoint.
  to_view: Mat3<F64>,
  // Takes (x, y, 1) to the ray through that pixel, which advances one unit of depth.
  to_ray: Mat3<F64>,
}

pub fn View.new(camera: Camera, width: Side, height: Side) -> View {
  Camera { eye, right, down, forward, field_of_view, near } = camera
  focal_length = F64(height) / 2 / (field_of_view / 2).tan()
  center_x = F64(width - 1) / 2
  center_y = F64(height - 1) / 2
  rows = Mat3 {
    x: right * focal_length + forward * center_x,
    y: down * focal_length + forward * center_y,
    z: forward,
  }

  to_ray = Mat3 {
    x: right / focal_length,
    y: down / focal_length,
    z: forward - (right * center_x + down * center_y) / focal_length,
  }

  View { width, height, near, eye, to_view: rows.transpose(), to_ray }
}

// Returns the transform from the coordinates of an object that's placed so to ViewPoints.
pub fn View.of_object(self, placement: Affine<F32>) -> Affine<F64> {
  Mat3 { x, y, z } = placement.linear
  Affine {
    linear: @to_view.times(Mat3 { x: x.to_f64(), y: y.to_f64(), z: z.to_f64() }),
    at: @to_view.apply(placement.at.to_f64() - @eye),
  }
}
