// A software renderer that shades half of the pixels in each frame, and finds the others in the
// frame before.

pub module

import ./stages/camera
import ./stages/frame
import ./stages/history
import ./stages/neighbors
import ./stages/numbers
import ./stages/pixel
import ./stages/renderer
import ./stages/scene

pub type Renderer = renderer.Renderer
pub type Frame = frame.Frame
pub type Source = history.Source
pub type Tolerance = history.Tolerance
pub type ColorTolerance = neighbors.ColorTolerance
pub type Pixel = pixel.Pixel
pub type Surface = pixel.Surface

pub type Coordinate = camera.Coordinate
pub type Side = camera.Side
pub type Camera = camera.Camera
pub type CameraError = camera.CameraError
pub type Triangle = scene.Triangle
pub type Mesh = scene.Mesh
pub type MeshError = scene.MeshError
pub type ObjectNumber = scene.ObjectNumber
pub type Sides = scene.Sides
pub type Object = scene.Object
pub type SceneError = scene.SceneError
pub type NumberPair = numbers.NumberPair
pub type RenumberError = numbers.RenumberError
