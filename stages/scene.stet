// What the caller asks to have drawn.

import shading { Vec3 }
import extra/space { Affine, Mat3 }
import ./cluster { BadTriangle, Clusters, PackedVertex, packed_vertices }
import ./lanes { lanes }

// Three indexes into a mesh's vertices, counterclockwise as seen from the front.
pub type Triangle = [u32; 3]

// Copies of a Mesh share their data, so any number of objects can use one.
pub type Mesh { shape: Frozen<Shape> }

type Shape {
  vertices: List<Vec3>,
  packed: Frozen<List<PackedVertex>>,
  triangles: List<Triangle>,
  clusters: Clusters,
}

// Each case holds the index of the vertex or triangle that's at fault.
pub type MeshError = vertex_not_finite(Int) | no_such_vertex(Int)

pub MeshError is Shown {
  fn text(self) -> Text {
    match self {
      :vertex_not_finite(vertex) => "vertex {vertex} isn't finite"
      :no_such_vertex(triangle) => "triangle {triangle} names a vertex that the mesh doesn't have"
    }
  }
}

pub fn Mesh.new(take vertices: List<Vec3>, take triangles: List<Triangle>) -> Mesh fails MeshError {
  if not are_finite(vertices) and vertices.find_where(vertex => not vertex.is_finite()) is some(i) {
    fail :vertex_not_finite(i)
  }

  packed = packed_vertices(vertices)
  clusters = Clusters(packed, triangles) catch BadTriangle(bad) { fail :no_such_vertex(bad.index) }
  Mesh { shape: Frozen.of(Shape { vertices, packed: Frozen.of(packed), triangles, clusters }) }
}

// A mesh that bends is made again in each frame, so this is written to be vectorized.
simd fn are_finite(vertices: [Vec3]) -> Bool {
  var count = 0
  for vertex in vertices {
    count += Int(vertex.x.is_finite() & vertex.y.is_finite() & vertex.z.is_finite())
  }

  count == vertices.size
}

pub fn Mesh.vertices(self) -> [Vec3] { @shape.vertices }
pub fn Mesh.triangles(self) -> [Triangle] { @shape.triangles }
internal fn Mesh.packed_vertices(self) -> read Frozen<List<PackedVertex>> { @shape.packed }
internal fn Mesh.is_one_cluster(self) -> Bool { 1 <= @shape.triangles.size <= lanes }
internal fn Mesh.clusters(self) -> read Clusters { @shape.clusters }

// The number that a frame records where there's no object.
pub const background: u32 = 0xffff_ffff

pub type ObjectNumber = u32 where it < background

// Which sides of an object's triangles are drawn. A closed mesh is quicker with `:front`.
pub type Sides = both | front

pub data Object {
  // This is how the object is recognized in the next frame, so keep it the same, or else tell
  // `Renderer.renumber`.
  number: ObjectNumber,
  mesh: Mesh,
  // Takes the mesh's coordinates to the world's.
  placement: Affine<F32> = Affine.identity(),
  sides: Sides = :both,
}

// The determinant is the cube of the scale, which may be too small or too large for an F32.
pub fn is_mirrored(placement: Affine<F32>) -> Bool {
  Mat3 { x, y, z } = placement.linear
  x.to_f64().dot(y.to_f64().cross(z.to_f64())) < 0
}

// Each case holds the number of the object that's at fault.
pub type SceneError = repeated_number(u32) | placement_not_finite(u32)

pub SceneError is Shown {
  fn text(self) -> Text {
    match self {
      :repeated_number(number) => "more than one object has the number {number}"
      :placement_not_finite(number) => "the placement of object {number} isn't finite"
    }
  }
}

pub spec fn have_own_numbers(objects: [Object]) -> Bool {
  every j in 0..objects.size {
    every i in 0..j { objects[i].number != objects[j].number }
  }
}

pub spec fn is_valid(objects: [Object]) -> Bool {
  have_own_numbers(objects) and every object in objects { object.is_placed() }
}

fn Object.is_placed(self) -> Bool {
  Affine { linear, at } = @placement
  linear.x.is_finite() and linear.y.is_finite() and linear.z.is_finite() and at.is_finite()
}

pub fn check_objects(objects: [Object]) fails SceneError {
  claim succeeds == is_valid(objects)

  var numbers = Set<u32>()
  for i, object in objects {
    invariant is_valid(objects[..i])
    invariant every number: u32 {
      numbers.has(number) == any j in 0..i { objects[j].number == number }
    }

    // Two objects with one number would follow the same motion, and take each other's colors.
    if numbers.has(object.number) { fail :repeated_number(object.number) }
    numbers.add(object.number)
    if not object.is_placed() { fail :placement_not_finite(object.number) }
  }
}
