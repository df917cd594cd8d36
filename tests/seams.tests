// Where two parts of a mesh are joined by triangles that are too thin to see. Those may have no
// area, as when they stitch a coarse part to a fine one, or be a step that's seen edge-on.

import checkerboard { Camera, Mesh, Object, Pixel, Renderer, Sides }
import random
import shading { Vec3, vec3 }
import ./helpers { ground, scatter }
import ./ray_caster { Lens }

fn object_shown(pixel: Pixel) -> u32 { pixel.surface?.object else 99 }

// One half of this floor has a corner in the middle of the other's edge, and triangle 1 joins them.
fn stitched_floor(sides: Sides) -> Object {
  corners = [vec3(-9, 0, -9), vec3(-9, 0, 9), vec3(9, 0, 9), vec3(9, 0, -9), vec3(0, 0, 0)]
  Object { number: 0, mesh: Mesh(corners, [[0, 1, 2], [0, 2, 4], [0, 4, 3], [4, 2, 3]]), sides }
}

// Frames from a walk toward the stitched floor, with its seam in the middle of each.
fn walk(objects: [Object]) -> List<List<u32>> {
  List.filled_by(40, step => {
    var renderer = Renderer(9, 9)
    camera = Camera(vec3(5, 7, 14 - F32(step) / 4), vec3(-2, 0, -2), field_of_view: 0.3)
    renderer.render(camera, objects, object_shown).colors
  })
}

test "a stitch doesn't show through a carpet" {
  frames = walk([stitched_floor(each(Sides.all)), ground(1, 0.1)])
  expect frames.count(colors => colors.has(0)) == 0
}

test "a stitched floor has no holes" {
  frames = walk([stitched_floor(each(Sides.all))])

  // The top two rows see past the floor's far edge.
  expect frames.count(colors => colors[2 * 9..].has(99)) == 0
}

type Join = stitch | step

// A sheet in two halves, and a view of it whose middle pixel is on the seam.
data Seam { lens: Lens, sheet: Object }

const middle = 7
const side = 2 * middle + 1

fn whole_point(edit rng: random.Rng) -> Vec3 { scatter(edit rng, 4).map(part => part.round()) }

// With whole units the seam's corners are exactly in line, and with others they're rounded. The
// seam may be all in view, or run out of it and behind the eye.
fn Seam.new(seed: u32, join: Join, sides: Sides) -> Seam {
  var rng = random.new(seed), along = vec3(F32(0), 0, 0), aside = along
  while aside.cross(along).length() < 8 {
    (along, aside) = (whole_point(edit rng), whole_point(edit rng))
  }

  unit = [F32(1), 0.37][rng.below(2)]
  above = aside.cross(along).normalize_or_zero() * F32(12 + rng.below(30))
  eye = (above + along * F32(rng.below(21) - 10)).map(part => part.round()) * unit

  // Through a long lens, pixels are as fine as those of a large frame.
  zoom = [F32(1), 0.01][rng.below(2)]
  field_of_view = (0.2 + 2 * F32(rng.float())) * zoom
  target = along * (F32(rng.float()) * 6 - 3) * unit + scatter(edit rng, 0.001 * zoom)

  // Beyond a step, the second half is twice as far along the same lines of sight.
  first = [along * -9, along * 9, aside * -30].map(corner => corner * unit)
  second = [along * -5, along * 6, aside * 30].map(corner => {
    if join is :step { corner * unit * 2 - eye } else { corner * unit }
  })

  mesh = Mesh(first + second, [[0, 1, 2], [3, 5, 4], [0, 3, 4], [0, 4, 1]])
  up = aside + scatter(edit rng, 0.5)
  Seam {
    lens: Lens { eye, target, up, field_of_view, near: 0.1, width: side, height: side },
    sheet: Object { number: 0, mesh, sides },
  }
}

// Each end of the second half slips by up to about a hundredth of a pixel. The triangles that join
// the halves then have a little area, and may face either way.
test "a seam has no cracks" (seed: u32, join: Join, sides: Sides, slips: [i8; 2]) {
  Seam { lens, sheet } = Seam(seed, join, sides)
  one_down = (lens.through(0, 1) - lens.through(0, 0)).to_f32() * (lens.target - lens.eye).length()
  var vertices = sheet.mesh.vertices().list(), renderer = Renderer(side, side)
  for i, slip in slips { vertices[3 + i] += one_down * (F32(slip) / 12_800) }
  slipped = Object { ..sheet, mesh: Mesh(vertices, sheet.mesh.triangles()) }
  expect renderer.render(lens.camera(), [slipped], object_shown).object(middle, middle) == 0
}

// A triangle that faces the eye, a tenth of the way from the seam to it.
fn Seam.cover(self) -> Object {
  depth = F64((@lens.target - @lens.eye).length()) * 0.9
  corners = [(-99.0, -99.0), (99.0, -99.0), (0.0, 99.0)].map(((x, y)) => {
    @lens.eye + (@lens.through(x, y) * depth).to_f32()
  })

  Object { number: 1, mesh: Mesh(corners, [[0, 1, 2]]) }
}

test "a seam is hidden by what's in front of it" (seed: u32, join: Join, sides: Sides) {
  seam = Seam(seed, join, sides)
  var renderer = Renderer(side, side)
  frame = renderer.render(seam.lens.camera(), [seam.sheet, seam.cover()], object_shown)
  expect frame.object(middle, middle) == 1
}

type Untrue { pixel: Pixel }

fn check_surface(pixel: Pixel, sheet: Object) -> u32 {
  surface = pixel.surface else return 0
  if pixel.x != middle or pixel.y != middle { return 0 }

  corners = ray_caster.corners(sheet, surface.triangle)
  weights = surface.weights.map(weight => F64(weight))
  blend = corners[0] * weights[0] + corners[1] * weights[1] + corners[2] * weights[2]
  is_in_place = (blend - surface.position.to_f64()).length() < 0.01 * surface.depth
  normal = surface.normal.to_f64()
  is_square = [corners[1] - corners[0], corners[2] - corners[0]].all(edge => {
    normal.dot(edge).abs() < 1e-5 * edge.length()
  })

  is_unit = (normal.length() - 1).abs() < 1e-5
  if not (is_in_place and is_square and is_unit and surface.normal.dot(pixel.ray) < 1e-3) {
    fail Untrue { pixel }
  }

  0
}

test "a seam's weights, position and normal agree with its mesh" (
  seed: u32,
  join: Join,
  sides: Sides,
) {
  Seam { lens, sheet } = Seam(seed, join, sides)
  var renderer = Renderer(side, side)
  expect renderer.render(lens.camera(), [sheet], pixel => check_surface(pixel, sheet)) succeeds
}

test "they agree on a stitch that's been rounded, and runs under the eye" {
  way = vec3(F32(317) / 997, 0, -0.93)
  corners = [way * -9, vec3(-90, 0, 0), way * 20, vec3(90, 0, 0), way * 7.3]
  sheet = Object { number: 0, mesh: Mesh(corners, [[0, 2, 1], [0, 4, 2], [0, 3, 4], [4, 3, 2]]) }
  camera = Camera(vec3(0.3, 1.7, 0), way * 4, field_of_view: 0.01)
  var renderer = Renderer(side, side)
  expect renderer.render(camera, [sheet], pixel => check_surface(pixel, sheet)) succeeds
}

test "a seam's motion is right, if it's known" (seed: u32, join: Join, sides: Sides) {
  Seam { lens, sheet } = Seam(seed, join, sides)
  before = Lens { ..lens, target: lens.target + vec3(0.3, 0.2, 0.1) }
  var renderer = Renderer(side, side)
  _ = renderer.render(before.camera(), [sheet], object_shown)
  frame = renderer.render(lens.camera(), [sheet], object_shown)
  motion = frame.motion(middle, middle) else return
  (x, y) = before.place_of(lens.through(middle, middle)) else panic("it was in front")
  expect (F64(motion.x) + middle - x).abs() < 0.04 and (F64(motion.y) + middle - y).abs() < 0.04
}
