import checkerboard { Renderer }

test "the walk shows the floor, the ball, poles and sky, and reuses much of each frame" {
  courtyard = Courtyard()

  // In so small a frame, a pole's facets turn away from each other by over 0.1% within a pixel.
  (tolerance, most) = each((F32(0.005), 96 * 54 * 2 / 3), (F32(0.001), 96 * 54 * 7 / 10))
  var renderer = Renderer(96, 54, tolerance)
  frames = [0, 1, 2].map(number => {
    shot = courtyard.at(1 + F32(number) / 60)
    renderer.render(shot.camera, shot.objects, pixel => courtyard.shade(shot, pixel))
  })

  shown = Set.of(List.filled_by(96 * 54, i => frames[2].object(i % 96, i / 96)))
  expect [none, floor_number, ball_number].all(number => shown.has(number))
  expect shown.size > 20
  expect frames[2].shaded_count() < most
}
