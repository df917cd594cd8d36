// The renderer written plainly: one triangle and one pixel at a time, on one core, with nothing
// left out for being hidden. The package has to give the same answers, bit for bit. Only the
// camera's matrices are shared with it.

import checkerboard { Camera, Frame, Object, Pixel, Side, Source, Surface }
import shading { Vec2, Vec3, vec2, vec3 }
import vectors
import extra/space { Mat3 }
import ../stages/camera { View, ViewPoint }

const subpixels = 256
const steps = 16
const lost = 32_768 * steps

data Plane { per_x: F32, per_y: F32, at_origin: F32 }

fn plane(row: ViewPoint) -> Plane {
  Plane { per_x: F32(row.x), per_y: F32(row.y), at_origin: F32(row.z) }
}

fn flat(value: F32) -> Plane { Plane { per_x: 0, per_y: 0, at_origin: value } }
fn Plane.at(self, x: Int, y: Int) -> F32 { @per_x * F32(x) + (@per_y * F32(y) + @at_origin) }
fn Plane.is_finite(self) -> Bool { [@per_x, @per_y, @at_origin].all(part => part.is_finite()) }

type Past = unseen | still | moved(rows: [Plane; 3], nearness: Plane)

data Face {
  object: u32?,
  triangle: Size,
  normal: Vec3,
  weights: Weights,
  past: Past,
  // Whether another object has since taken its number.
  is_displaced: Bool = false,
}

// As in stages/weights.stet.
data Weights {
  apex: Int = 0,
  origin: Point = (0, 0),
  of_apex: Plane = flat(0),
  // The deeper one is first.
  ends: List<End> = [],
}

data End { corner: Int, on_base: Plane, share: F32 }

// All that's known of one pixel.
data Sample { face: Size = 0, nearness: F32 = 0, source: Source = :no_history, color: u32 = 0 }

pub type Picture {
  view: View,
  // Each object's vertices, by its number and whether it's mirrored.
  points: Map<(u32, Bool), List<ViewPoint>> = Map(),
  faces: List<Face> = [],
  samples: List<Sample>,
}

pub data Plain {
  width: Side,
  height: Side,
  tolerance: F32 = 0.001,
  color_tolerance: Int? = none,
  latest: Picture? = none,
  turn: Int = 0,
}

pub fn Plain.render<E>(
  edit self,
  camera: Camera,
  objects: [Object],
  shade: fn(Pixel) -> u32 fails E,
) -> Picture fails E {
  view = View(camera, @width, @height)
  var picture = Picture { view, samples: List.filled(@width * @height, Sample {}) }
  past = if @latest is some(before) { past_of_background(view, before.view) } else { Past.unseen }
  picture.faces.push(Face {
    object: none,
    triangle: 0,
    normal: vec3(0, 0, 0),
    weights: Weights {},
    past,
  })

  for object in objects { picture.draw(object, @latest) }
  for i in 0..@width * @height {
    (x, y) = (i % @width, i / @width)
    var source = Source.no_history, color: u32 = 0
    if (x + y + @turn) % 2 == 0 {
      source = :scheduled
    } else if @latest is some(before) {
      (source, color) = picture.look_up(before, x, y, @tolerance)
    }

    picture.samples[i].source = source
    picture.samples[i].color = if source == :reused { color } else { shade(picture.pixel(x, y)) }
  }

  if @color_tolerance is some(tolerance) and @latest is some(before) {
    for i in 0..@width * @height {
      (x, y) = (i % @width, i / @width)
      if picture.at(x, y).source == :reused and picture.has_other_color(before, x, y, tolerance) {
        picture.samples[i].source = :other_color
        picture.samples[i].color = shade(picture.pixel(x, y))
      }
    }
  }

  @latest = picture
  @turn = 1 - @turn
  picture
}

// No number may be in the pairs twice on the same side.
pub fn Plain.renumber(edit self, pairs: [(u32, u32)]) {
  edit picture = @latest else return
  known = pairs.filter(((from, _)) => picture.points.any((key, _) => key.0 == from))
  var points = Map<(u32, Bool), List<ViewPoint>>()
  for (number, is_mirrored), vertices in picture.points {
    if renumbered(known, number) is some(next) { points[(next, is_mirrored)] = vertices }
  }

  picture.points = points
  for edit face in picture.faces {
    number = face.object else continue
    if renumbered(known, number) is some(next) {
      face.object = next
    } else {
      face.is_displaced = true
    }
  }
}

// This is none for an object whose number is taken, and that isn't given another.
fn renumbered(pairs: [(u32, u32)], number: u32) -> u32? {
  if pairs.first_where(pair => pair.0 == number) is some(pair) { return pair.1 }
  if pairs.any(pair => pair.1 == number) { none } else { number }
}

// Says how a frame differs from this picture, if it does.
pub fn Picture.difference(self, frame: Frame) -> Text? {
  for i, sample in @samples {
    (x, y) = (i % @view.width, i / @view.width)
    if frame.object(x, y) != @faces[sample.face].object { return "the object at {x}, {y}" }
    if frame.depth(x, y) != 1 / sample.nearness { return "the depth at {x}, {y}" }
    if frame.motion(x, y) != in_pixels(@motion(x, y)) { return "the motion at {x}, {y}" }
    if frame.source(x, y) != sample.source { return "the source at {x}, {y}" }
    if frame.color(x, y) != sample.color { return "the color at {x}, {y}" }
  }

  shaded = @samples.count(sample => sample.source != :reused)
  if frame.shaded_count() != shaded { "the count of shaded pixels" } else { none }
}

// A shading function whose color depends on every bit that it's given.
pub fn fingerprint(pixel: Pixel) -> u32 {
  var hash = stir(stir(u32(pixel.x), u32(pixel.y)), stir_in(pixel.ray))
  surface = pixel.surface else return hash
  hash = stir(stir(hash, surface.object), u32(surface.triangle))
  hash = stir(hash, stir_in(vec3(surface.weights[0], surface.weights[1], surface.weights[2])))
  stir(stir(stir(hash, stir_in(surface.position)), stir_in(surface.normal)), surface.depth.bits())
}

// Patches of nearly equal colors, which are fixed to the surfaces. Each `time` changes some of
// them.
pub fn patches(pixel: Pixel, time: Int) -> u32 {
  at = pixel.surface?.position else pixel.ray * 8
  patch = stir(stir_in(at.map(part => (part / 3).floor())), 0).rotate_left(16)
  is_lit = patch % 8 == time % 8
  (patch & 0x1010_1010)
    + (fingerprint(pixel) & 0x0101_0101)
    + (if is_lit { u32(0xe0) << (8 * (time % 4)) } else { 0 })
}

fn stir(hash: u32, word: u32) -> u32 { (hash.rotate_left(13) *% 0x9e37_79b1) ^ word }
fn stir_in(point: Vec3) -> u32 { stir(stir(point.x.bits(), point.y.bits()), point.z.bits()) }

fn Picture.draw(edit self, object: Object, before: Picture?) {
  to_view = @view.of_object(object.placement)
  points = object.mesh.vertices().map(vertex => to_view.transform_point(vertex.to_f64()))
  axes = object.placement.linear
  is_mirrored = axes.x.to_f64().dot(axes.y.to_f64().cross(axes.z.to_f64())) < 0
  key = (object.number, is_mirrored)
  earlier = if before is some(known) and known.points.get(key) is some(list) {
    list[..]
  } else {
    []
  }

  back = if object.sides is :both { 0 } else if is_mirrored { -1 } else { 1 }
  for triangle, [i, j, k] in object.mesh.triangles() {
    (a, b, c) = (points[i], points[j], points[k])
    (across, volume) = ((b - a).cross(c - a), volume_of([a, b, c]))
    if is_out_of_view(@view, [a, b, c]) { continue }

    polygon = visible_part(@view, [a, b, c])
    whole = range_of(polygon) else continue
    of_edge = nearness_of_longest_edge([a, b, c])
    nearness = plane(if is_sliver([a, b, c], whole.most) { of_edge } else { across * (1 / volume) })
    if not nearness.is_finite() { continue }

    blades = blades_of(@view, polygon, back)
    strays = strays_of(@view, [a, b, c], polygon, blades, nearness)
    var parts = List<(Range, List<Point>)>()
    parts.push((whole, blades.flat_map(covered).filter(pixel => not strays.has(pixel))))
    for pixel, range in strays { parts.push((range, [pixel])) }
    for (range, pixels) in parts {
      if not @fill(pixels, nearness, range) { continue }

      weights = Weights(@view, [a, b, c], range.most)
      has_area = across.max_abs_component()
        > (b - a).max_abs_component() * (c - a).max_abs_component() * 1e-10
      away = if not has_area { of_edge } else if volume < 0 { -across } else { across }
      normal = @view.to_view.transpose().apply(-away).normalize_or_zero().to_f32()
      past = if earlier.size == points.size {
        is_thin = is_sliver([a, b, c], range.most)
        past_of_triangle([a, b, c], [earlier[i], earlier[j], earlier[k]], is_thin)
      } else {
        Past.unseen
      }

      @faces.push(Face { object: object.number, triangle, normal, weights, past })
    }
  }

  @points[key] = points
}

// The edge that's opposite a corner, turned a quarter and scaled by the depths of its ends.
fn opposite(triangle: [ViewPoint; 3], corner: Int) -> vectors.Vec2<F64> {
  triangle[(corner + 1) % 3].cross(triangle[(corner + 2) % 3]).xy()
}

fn span(way: vectors.Vec2<F64>) -> F64 { max(way.x.abs(), way.y.abs()) }

fn best_corner(score: fn(Int) -> F64) -> Int {
  if score(0) > score(1) and score(0) > score(2) { 0 } else if score(2) > score(1) { 2 } else { 1 }
}

fn middle_corner(triangle: [ViewPoint; 3]) -> Int {
  best_corner(at => opposite(triangle, (at + 1) % 3).dot(opposite(triangle, (at + 2) % 3)))
}

fn volume_of(triangle: [ViewPoint; 3]) -> F64 {
  [a, b, c] = triangle
  (b - a).cross(c - a).dot(a)
}

// Whether all of the triangle that's in view is within a step of snapping from its longest edge.
fn is_sliver(triangle: [ViewPoint; 3], most: F32) -> Bool {
  middle = middle_corner(triangle)
  (volume, length) = (volume_of(triangle).abs() * subpixels, span(opposite(triangle, middle)))
  volume * F64(most) <= length
    or (triangle.all(point => point.z > 0) and volume <= length * triangle[middle].z)
}

// The rows for the ends of the edge that's opposite the apex. They don't change along `way`.
fn rows_of_edge(triangle: [ViewPoint; 3], apex: Int, way: vectors.Vec2<F64>) -> [ViewPoint; 2] {
  aside = ViewPoint.of(way, 0) * (1 / opposite(triangle, apex).dot(way))
  [triangle[(apex + 2) % 3].cross(aside), aside.cross(triangle[(apex + 1) % 3])]
}

fn nearness_of_longest_edge(triangle: [ViewPoint; 3]) -> ViewPoint {
  middle = middle_corner(triangle)
  [from, to] = rows_of_edge(triangle, middle, opposite(triangle, middle))
  from + to
}

// Whether the edge that's opposite a corner is behind the eye.
fn is_behind(triangle: [ViewPoint; 3], corner: Int) -> Bool {
  triangle[(corner + 1) % 3].z <= 0 and triangle[(corner + 2) % 3].z <= 0
}

fn Weights.new(view: View, triangle: [ViewPoint; 3], most: F32) -> Weights {
  (is_thin, middle) = (is_sliver(triangle, most), middle_corner(triangle))
  long = best_corner(at => {
    if is_behind(triangle, at) { return -1 }

    reach = span(triangle[at].xy()) * (1 / F64(max(view.width, view.height)))
    span(opposite(triangle, at)) * max(triangle[at].z.abs(), reach)
  })

  is_useful = not is_behind(triangle, middle)
    and span(opposite(triangle, middle)) > 0.01 * span(opposite(triangle, long))
  apex = if is_thin and is_useful { middle } else { long }
  var way = opposite(triangle, apex), per_volume = 0.0
  if not is_thin {
    per_volume = 1 / volume_of(triangle)
    edges = [0, 1, 2].map(corner => opposite(triangle, corner))
    way = [vec2(1, 0), vec2(0, 1), vec2(1, 1)].map(each => each.to_f64()).first_where(each => {
      edges.all(edge => 4 * edge.dot(each).abs() >= edge.x.abs() + edge.y.abs())
    }) else vectors.vec2(1.0, -1.0)
  }

  (from, to) = (triangle[(apex + 1) % 3], triangle[(apex + 2) % 3])
  start = (from.xy() * (1 / from.z)).to_f32()
  origin = (start.x.to_int_clamped(0, 32_767), start.y.to_int_clamped(0, 32_767))
  (rows, scale) = (rows_of_edge(triangle, apex, way), 1 / F64(most))
  ends = (if to.z > from.z { [1, 0] } else { [0, 1] }).map(i => End {
    corner: (apex + 1 + i) % 3,
    on_base: plane_from(origin, rows[i] * scale),
    share: F32(rows[i].dot(triangle[apex])),
  })

  Weights { apex, origin, of_apex: plane_from(origin, from.cross(to) * per_volume * scale), ends }
}

fn plane_from(origin: Point, row: ViewPoint) -> Plane {
  plane(ViewPoint { ..row, z: row.dot(ViewPoint { x: F64(origin.0), y: F64(origin.1), z: 1 }) })
}

fn at_least(least: F32, weight: F32) -> F32 {
  if weight > least { min(weight, 1e30) } else { least }
}

fn Weights.at(self, column: Int, row: Int) -> [F32; 3] {
  (x, y) = (column - @origin.0, row - @origin.1)
  var apex = if @of_apex.at(x, y) > 0 { @of_apex.at(x, y) } else { 0 }, weights = [F32(0); 3]
  for end in @ends {
    weight = end.on_base.at(x, y)
    if weight < end.share * apex and weight / end.share < F32.infinity() {
      apex = weight / end.share
    }
  }

  apex = at_least(0, apex)
  weights[@apex] = apex
  for i, end in @ends {
    least = if i == 0 { F32.smallest_normal() } else { 0 }
    weights[end.corner] = at_least(least, end.on_base.at(x, y) - end.share * apex)
  }

  per_total = 1 / (weights[@ends[0].corner] + weights[@ends[1].corner] + apex)
  [weights[0] * per_total, weights[1] * per_total, weights[2] * per_total]
}

// These are negative beyond the near, left, right, top and bottom boundaries.
fn clearances(view: View, point: ViewPoint) -> [F64; 5] {
  [
    point.z - view.near,
    point.x + 0.5 * point.z,
    (F64(view.width) - 0.5) * point.z - point.x,
    point.y + 0.5 * point.z,
    (F64(view.height) - 0.5) * point.z - point.y,
  ]
}

fn is_out_of_view(view: View, triangle: [ViewPoint; 3]) -> Bool {
  [0, 1, 2, 3, 4].any(boundary => triangle.all(corner => clearances(view, corner)[boundary] < 0))
}

fn visible_part(view: View, triangle: [ViewPoint; 3]) -> List<ViewPoint> {
  var polygon = copy triangle[..]
  for boundary in 0..5 {
    var kept = List<ViewPoint>()
    for i, from in polygon {
      to = polygon[(i + 1) % polygon.size]
      is_inside = clearances(view, from)[boundary] >= 0
      if is_inside { kept.push(from) }
      if is_inside == (clearances(view, to)[boundary] >= 0) { continue }

      (inner, outer) = if is_inside { (from, to) } else { (to, from) }
      room = clearances(view, inner)[boundary]
      point = inner + (outer - inner) * (room / (room - clearances(view, outer)[boundary]))
      kept.push(ViewPoint { ..point, z: max(point.z, view.near) })
    }

    polygon = kept
  }

  polygon
}

// Of nearness.
data Range { least: F32, most: F32 }

fn range_of(polygon: [ViewPoint]) -> Range? {
  depths = polygon.map(corner => corner.z)
  Range { least: F32(1 / (try depths.max())), most: F32(1 / (try depths.min())) }
}

fn Range.hold(self, value: F32) -> F32 {
  capped = if value < @most { value } else { @most }
  if capped > @least { capped } else { @least }
}

// A pixel, or a snapped corner.
type Point = (Int, Int)

fn snap(position: F64, depth: F64, side: Side) -> Int {
  half = subpixels / 2
  (position * (subpixels / depth)).round_half_even().to_int_clamped(-half, side * subpixels - half)
}

fn snapped(view: View, point: ViewPoint) -> Point {
  (snap(point.x, point.z, view.width), snap(point.y, point.z, view.height))
}

fn area(a: Point, b: Point, c: Point) -> Int {
  (b.0 - a.0) * (c.1 - a.1) - (c.0 - a.0) * (b.1 - a.1)
}

// Cuts a polygon into a fan. A blade is left out if its area, once it's snapped, has the sign
// `back`.
fn blades_of(view: View, polygon: [ViewPoint], back: Int) -> List<[Point; 3]> {
  corners = polygon.map(corner => snapped(view, corner))
  var blades = List<[Point; 3]>()
  for i in 2..corners.size {
    (a, b, c) = (corners[0], corners[i - 1], corners[i])
    if area(a, b, c).sign() != back { blades.push([a, b, c]) }
  }

  blades
}

fn covered(blade: [Point; 3]) -> List<Point> {
  var three = blade, pixels = List<Point>()
  three.sort_by(corner => corner.1)
  [top, middle, bottom] = three
  for y in top.1.ceil_div(subpixels)..bottom.1.ceil_div(subpixels) {
    long_side = crossing(top, bottom, y)
    short_side = if y * subpixels < middle.1 {
      crossing(top, middle, y)
    } else {
      crossing(middle, bottom, y)
    }

    for x in min(long_side, short_side)..max(long_side, short_side) { pixels.push((x, y)) }
  }

  pixels
}

// The pixels whose nearness has to be held to a range of their own, as in stages/stray.stet.
fn strays_of(
  view: View,
  triangle: [ViewPoint; 3],
  polygon: [ViewPoint],
  blades: [[Point; 3]],
  nearness: Plane,
) -> Map<Point, Range> {
  var strays = Map<Point, Range>()
  whole = range_of(polygon) else return strays
  rim = 0.5 + F32(max(view.width, view.height)) / 8192
  error = (nearness.per_x.abs() + nearness.per_y.abs()) * (rim / subpixels)
  var is_doubtful = is_sliver(triangle, whole.most)
  for i, from in polygon {
    to = polygon[(i + 1) % polygon.size]
    (start, end, here, there) =
      (snapped(view, from), snapped(view, to), F32(1 / from.z), F32(1 / to.z))
    length = F32(max((end.0 - start.0).abs(), (end.1 - start.1).abs())) / subpixels
    rise = (there - here).abs()
    if rise < error * (2 * length) and min(rise, error) > 1.5e-5 * min(here, there) {
      is_doubtful = true
    }
  }

  if not is_doubtful { return strays }

  for blade in blades {
    for (x, y) in covered(blade) {
      if not is_on_rim(blade, (x * subpixels, y * subpixels), rim) { continue }

      moved = triangle.map(at => at - ViewPoint { x: F64(x), y: F64(y), z: 0 } * at.z)
      square = View { ..view, width: 1, height: 1 }
      local = range_of(visible_part(square, [moved[0], moved[1], moved[2]])) else continue
      range = Range { least: whole.hold(local.least), most: whole.hold(local.most) }
      if range.hold(nearness.at(x, y)) != whole.hold(nearness.at(x, y)) { strays[(x, y)] = range }
    }
  }

  strays
}

fn is_on_rim(blade: [Point; 3], center: Point, rim: F32) -> Bool {
  [0, 1, 2].any(i => {
    (a, b) = (blade[i], blade[(i + 1) % 3])
    F64(area(a, b, center).abs()) <= F64(rim) * F64((b.0 - a.0).abs() + (b.1 - a.1).abs())
  })
}

// Draws the face that's about to be added, and returns whether any pixel now shows it.
fn Picture.fill(edit self, pixels: [Point], nearness: Plane, range: Range) -> Bool {
  var shows = false
  for (x, y) in pixels {
    here = range.hold(nearness.at(x, y))
    if here > @at(x, y).nearness {
      @samples[y * @view.width + x] = Sample { face: @faces.size, nearness: here }
      shows = true
    }
  }

  shows
}

// The first column whose center is on or right of the edge, in row y.
fn crossing(upper: Point, lower: Point, y: Int) -> Int {
  (run, drop) = (lower.0 - upper.0, lower.1 - upper.1)
  (upper.0 * drop + (y * subpixels - upper.1) * run).ceil_div(drop * subpixels)
}

fn past_of_triangle(now: [ViewPoint; 3], before: [ViewPoint; 3], is_thin: Bool) -> Past {
  if now == before { return :still }

  across = (now[1] - now[0]).cross(now[2] - now[0])
  across_before = (before[1] - before[0]).cross(before[2] - before[0])
  volume = across.dot(now[0])
  volume_before = across_before.dot(before[0])
  if is_thin or volume.sign() != volume_before.sign() { return :unseen }

  to_weights = Mat3 { x: across, y: now[2].cross(now[0]), z: now[0].cross(now[1]) } / volume
  from_weights = Mat3 { x: before[0], y: before[1] - before[0], z: before[2] - before[0] }
  rows = to_weights.times(from_weights.transpose())
  :moved([plane(rows.x), plane(rows.y), plane(rows.z)], plane(across_before / volume_before))
}

fn past_of_background(now: View, before: View) -> Past {
  if now.to_view == before.to_view { return :still }

  rows = before.to_view.times(now.to_ray).transpose()
  :moved([plane(rows.x), plane(rows.y), plane(rows.z)], flat(0))
}

fn Picture.at(self, x: Int, y: Int) -> Sample { @samples[y * @view.width + x] }
fn Picture.face(self, x: Int, y: Int) -> read Face { @faces[@at(x, y).face] }

// In sixteenths of a pixel.
fn Picture.motion(self, x: Int, y: Int) -> (Int, Int) {
  match @face(x, y).past {
    :unseen => (-lost, -lost)
    :still => (0, 0)
    :moved(rows, _) => {
      scale = if rows[2].at(x, y) > 0 { 1 / rows[2].at(x, y) } else { F32.nan() }
      (in_steps(rows[0].at(x, y) * scale - F32(x)), in_steps(rows[1].at(x, y) * scale - F32(y)))
    }
  }
}

// Whether the motion's Jacobian has a singular value that's under a half.
fn Picture.is_too_coarse(self, x: Int, y: Int) -> Bool {
  :moved([old_x, old_y, w], _) = @face(x, y).past else return false
  scale = 1 / w.at(x, y)
  [(a, b), (c, d)] = [old_x, old_y].map(row => {
    was = row.at(x, y) * scale
    ((row.per_x - was * w.per_x) * scale, (row.per_y - was * w.per_y) * scale)
  }) else panic("there are two")

  (squares, determinant) = ((a * a + c * c) + (b * b + d * d), a * d - c * b)
  squares < 0.5 or determinant * determinant + 0.0625 < 0.25 * squares
}

fn in_steps(pixels: F32) -> Int {
  (pixels * steps).round_half_even().to_int_clamped(-lost, lost)
}

fn in_pixels(motion: (Int, Int)) -> Vec2? {
  (dx, dy) = motion
  if dx.abs() < lost and dy.abs() < lost { vec2(F32(dx), F32(dy)) / steps } else { none }
}

fn Picture.look_up(self, before: Picture, x: Int, y: Int, tolerance: F32) -> (Source, u32) {
  expected = match @face(x, y).past {
    :moved(_, nearness) => nearness
    :still => flat(@at(x, y).nearness)
    :unseen => return (:no_history, 0)
  }

  (dx, dy) = @motion(x, y)
  (across, down) = (x * steps + dx, y * steps + dy)
  if not (0 <= across <= (@view.width - 1) * steps and 0 <= down <= (@view.height - 1) * steps) {
    return (:off_screen, 0)
  }

  (near_x, far_x, gap_x) = neighbors(across)
  (near_y, far_y, gap_y) = neighbors(down)
  around = [(near_x, near_y), (far_x, near_y), (near_x, far_y), (far_x, far_y)]
  for (column, row) in around {
    face = before.face(column, row)
    if face.is_displaced or face.object != @face(x, y).object { return (:other_object, 0) }
  }

  for (column, row) in around {
    found = before.at(column, row).nearness
    if not (found - expected.at(column, row)).abs() <= tolerance * found {
      return (:other_depth, 0)
    }
  }

  for (column, row) in [around[0], if gap_x >= gap_y { around[1] } else { around[2] }] {
    if before.at(column, row).source == :reused { continue }

    return if @is_too_coarse(x, y) {
      (:too_coarse, 0)
    } else {
      (:reused, before.at(column, row).color)
    }
  }

  (:too_old, 0)
}

// The nearer and the farther pixel on either side of a position, and the steps to the nearer.
fn neighbors(position: Int) -> (Int, Int, Int) {
  (before, after, past) = (position / steps, position.ceil_div(steps), position % steps)
  if past <= steps / 2 { (before, after, past) } else { (after, before, steps - past) }
}

fn Picture.has_other_color(self, before: Picture, x: Int, y: Int, tolerance: Int) -> Bool {
  var around = [(x - 1, y), (x + 1, y), (x, y - 1), (x, y + 1)].filter(((column, row)) => {
    0 <= column < @view.width and 0 <= row < @view.height
  })

  if @motion(x, y) == (0, 0) {
    around.retain(((column, row)) => @at(column, row).color != before.at(column, row).color)
  }

  offered = @at(x, y).color.le_bytes()
  around.any(((column, row)) => {
    theirs = @at(column, row).color.le_bytes()
    [0, 1, 2, 3].any(byte => (Int(offered[byte]) - Int(theirs[byte])).abs() > tolerance)
  })
}

fn Picture.pixel(self, x: Int, y: Int) -> Pixel {
  to_ray = @view.to_ray.to_f32()
  ray = to_ray.x * F32(x) + (to_ray.y * F32(y) + to_ray.z)
  face = @face(x, y)
  object = face.object else return Pixel { x, y, ray, surface: none }
  depth = 1 / @at(x, y).nearness
  surface = Surface {
    object,
    triangle: face.triangle,
    weights: face.weights.at(x, y),
    position: @view.eye.to_f32() + ray * depth,
    normal: face.normal,
    depth,
  }

  Pixel { x, y, ray, surface }
}
