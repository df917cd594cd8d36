// A software renderer that shades half of the pixels in each frame, and finds the others in the
// frame before.

pub module

import ./stages/camera

pub type Side = camera.Side
pub type Camera = camera.Camera
pub type CameraError = camera.CameraError
