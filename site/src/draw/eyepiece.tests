test "the whole coverslip shows, with square squares, in a canvas of any shape" {
  (width, height) = each((900.0, 300.0), (400.0, 800.0))
  camera = Eyepiece { width, height }.camera()
  expect (camera.top_left + camera.size / 2.0 - grid.middle).length() < 0.01
  expect camera.size.x > grid.size.x and camera.size.y > grid.size.y
  expect (camera.size.x / camera.size.y - F32(width / height)).abs() < 0.001
}

test "a key leaves the tool in sight, and moves the view only if it's near the edge" (seed: u16) {
  luck = List.filled_by(7, k => F64(shading.random(Int(seed) * 7 + k)))
  var viewer = Eyepiece {
    width: 200.0 + luck[0] * 1800.0,
    height: 200.0 + luck[1] * 1000.0,
    zoom: Zoom(1.0 + luck[2] * 7.0, luck[3], luck[4]),
  }

  var place: Vec2? = if seed % 2 == 0 { none } else { vec2(F32(luck[5]), F32(luck[6])) * grid.size }
  for by in [vec2(0, 0), vec2(-4, 0), vec2(0, -4), vec2(4, 0), vec2(0, 4)] {
    for _ in 0..36 {
      before = viewer.camera()
      moved = viewer.nudge(place, by)
      expect inset(viewer.camera(), moved) > 0.02
      expect (viewer.camera().size - before.size).length() < 0.001
      if inset(before, moved) > 0.2 { expect viewer.camera() == before }
      place = moved
    }
  }

  expect place == grid.size
}

// The paper changes edges at whole squares, so the least error could send it the wrong way.
test "the keys start at the very middle of the slide, in a canvas of any size" {
  for width in 300..1700 {
    for height in [359.0, 560.0, 720.0, 947.0] {
      var viewer = Eyepiece { width: F64(width), height }
      expect viewer.nudge(none, vec2(0, 0)) == vec2(72, 52)
    }
  }
}

test "the part of a line that's in sight has all of it that's on the canvas, and no more" (
  seed: u16,
) {
  luck = List.filled_by(7, k => F64(shading.random(Int(seed) * 7 + k)))
  viewer = Eyepiece {
    width: 640.0,
    height: 560.0,
    zoom: Zoom(1.0 + luck[0] * 7.0, luck[1], luck[2]),
  }

  from = viewer.place_at(luck[3] * 1400.0 - 380.0, luck[4] * 1200.0 - 320.0)
  to = viewer.place_at(luck[5] * 1400.0 - 380.0, luck[6] * 1200.0 - 320.0)
  part = viewer.part_in_sight([from, to])
  expect part.all(place => inset(viewer.camera(), place) > -0.0001)

  reached = part.map(place => (place - from).length())
  for k in 0..=200 {
    place = from.mix(to, F32(k) / 200.0)
    if inset(viewer.camera(), place) < 0.0001 { continue }
    expect reached[0] - 0.001 <= (place - from).length()
    expect reached.any(distance => distance + 0.001 >= (place - from).length())
  }
}

// How far a place is from the nearest edge of a view, as a part of its width or its height.
fn inset(camera: Camera2d, place: Vec2) -> F32 {
  from_middle = ((place - camera.top_left) / camera.size - 0.5).abs()
  0.5 - max(from_middle.x, from_middle.y)
}
