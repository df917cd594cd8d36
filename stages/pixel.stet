// What the caller's shading function is told.

import shading { Vec3, vec3 }
import ./camera { Coordinate, Corners, View }
import ./cluster { Spots, no_spots }
import ./face { Face }
import ./lanes { Floats, Lane, Words, lanes, words }
import ./sliver { away_from_eye }
import ./weights { Weights }

// Nothing here depends on earlier frames, so a still scene is shaded the same way each time.
pub data Pixel {
  x: Coordinate,
  y: Coordinate,
  // The direction from the eye through the pixel's center, in the world. It's one unit of depth
  // long along the way that the camera points, so it isn't a unit vector.
  ray: Vec3,
  // This is none for the background.
  surface: Surface?,
}

pub data Surface {
  object: u32,
  // An index into the mesh's triangles.
  triangle: Size,
  // How much each of the triangle's corners counts here, for blending their normals or texture
  // coordinates. The weights are correct in perspective, lie from 0 to 1, and add up to 1.
  weights: [F32; 3],
  // In the world's coordinates.
  position: Vec3,
  // The triangle's unit normal in the world, on the side that faces the eye. For a triangle with no
  // area, it's only square to the line that the corners are on.
  normal: Vec3,
  // The distance from the eye, along the direction that the camera points in.
  depth: F32,
}

// The part of a View that's needed to describe pixels, in the precision that they're described in.
pub type Rays { eye: Vec3, per_x: Vec3, per_y: Vec3, at_origin: Vec3 }

pub fn Rays.new(view: View) -> Rays {
  to_ray = view.to_ray.to_f32()
  Rays { eye: view.eye.to_f32(), per_x: to_ray.x, per_y: to_ray.y, at_origin: to_ray.z }
}

// What's needed of a face to describe its pixels, and for nothing else.
pub data Facet { weights: Weights, normal: Vec3 }

// `most` is the face's greatest nearness.
pub inline fn Facet.new(view: View, corners: Corners, most: F32) -> Facet {
  normal = view.to_view.transpose().apply(-away_from_eye(corners))
  Facet { weights: Weights(view, corners, most), normal: normal.normalize_or_zero().to_f32() }
}

pub type PackedFacet = [u32; 16]

pub inline fn Facet.unpack(word: fn(Int) -> u32) -> Facet {
  Facet {
    weights: Weights.unpack(word),
    normal: vec3(F32.from_bits(word(13)), F32.from_bits(word(14)), F32.from_bits(word(15))),
  }
}

pub inline fn Facet.pack(self, put: fn(Int, u32)) {
  @weights.pack(put)
  put(13, @normal.x.bits())
  put(14, @normal.y.bits())
  put(15, @normal.z.bits())
}

inline fn Rays.through(self, x: F32, y: F32) -> Vec3 { @per_x * x + (@per_y * y + @at_origin) }

pub inline fn Rays.background_pixel(self, x: Place, y: Place) -> Pixel {
  Pixel { x, y, ray: @through(F32(x), F32(y)), surface: none }
}

// What the shading function is told of a pixel that shows this face.
pub spec fn Rays.surface_pixel(self, face: Face, facet: Facet, x: Place, y: Place) -> Pixel {
  opaque
  ray = @through(F32(x), F32(y))
  depth = 1 / face.nearness.at(F32(x), F32(y))
  weights = facet.weights.at(F32(x), F32(y))
  surface = Surface {
    object: face.object,
    triangle: face.triangle,
    weights: [weights.x, weights.y, weights.z],
    position: @eye + ray * depth,
    normal: facet.normal,
    depth,
  }

  Pixel { x, y, ray, surface }
}

// A Coordinate that fits in a lane.
pub type Place = i32 where 0 <= it < 32_768

// A pixel in each lane.
pub data Places { x: [Place; lanes] = [0; lanes], y: [Place; lanes] = [0; lanes] }

// Every other pixel of a row, beginning at x.
pub inline fn Places.of_stretch(x: Size, y: Coordinate) -> Places {
  require x + 2 * (lanes - 1) < 32_768
  claim every k in 0..lanes { result.x[k] == x + 2 * k and result.y[k] == y }

  var places = Places {}
  for k in 0..lanes {
    places.x[k] = i32(x) + i32(2 * k)
    places.y[k] = i32(y)
  }

  places
}

// A Pixel that shows a surface, in each lane.
pub data Pixels {
  places: Places = Places {},
  rays: Spots = no_spots,
  objects: Words = [0; lanes],
  triangles: Words = [0; lanes],
  weights: Spots = no_spots,
  positions: Spots = no_spots,
  normals: Spots = no_spots,
  depths: Floats = [0; lanes],
}

pub inline fn Pixels.set(
  edit self,
  rays: Rays,
  places: Places,
  faces: [Words; 8],
  facets: [Words; 16],
) {
  claim every k in 0..lanes {
    identical(
      @at(k),
      rays.surface_pixel(
        Face.unpack(j => faces[j][k]),
        Facet.unpack(j => facets[j][k]),
        places.x[k],
        places.y[k],
      ),
    )
  } by {
    unfold rays.surface_pixel(
      Face.unpack(j => faces[j][k]),
      Facet.unpack(j => facets[j][k]),
      places.x[k],
      places.y[k],
    )
  }

  for k in 0..lanes {
    invariant every done in 0..k {
      (x, y) = (F32(places.x[done]), F32(places.y[done]))
      facet = Facet.unpack(j => facets[j][done])
      @places.x[done] == places.x[done]
        and @places.y[done] == places.y[done]
        and identical(@rays.at(done), rays.through(x, y))
        and identical(@weights.at(done), facet.weights.at(x, y))
        and identical(@positions.at(done), rays.eye + rays.through(x, y) * @depths[done])
        and identical(@normals.at(done), facet.normal)
        and identical(@depths[done], 1 / Face.unpack(j => faces[j][done]).nearness.at(x, y))
    }

    (x, y) = (F32(places.x[k]), F32(places.y[k]))
    face = Face.unpack(j => faces[j][k])
    facet = Facet.unpack(j => facets[j][k])
    ray = rays.through(x, y)
    depth = 1 / face.nearness.at(x, y)
    @places.x[k] = places.x[k]
    @places.y[k] = places.y[k]
    @rays.set(k, ray)
    @weights.set(k, facet.weights.at(x, y))
    @positions.set(k, rays.eye + ray * depth)
    @normals.set(k, facet.normal)
    @depths[k] = depth
  }

  @objects = words(k => Face.unpack(j => faces[j][k]).object)
  @triangles = words(k => Face.unpack(j => faces[j][k]).triangle)
}

pub inline fn Pixels.at(self, k: Lane) -> Pixel {
  surface = Surface {
    object: @objects[k],
    triangle: @triangles[k],
    weights: [@weights.x[k], @weights.y[k], @weights.z[k]],
    position: @positions.at(k),
    normal: @normals.at(k),
    depth: @depths[k],
  }

  Pixel { x: @places.x[k], y: @places.y[k], ray: @rays.at(k), surface }
}
