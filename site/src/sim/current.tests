import ../rules/mix { Mix }

fn filled_slide() -> Slide {
  var slide = Slide(square_count)
  for square in 0..square_count { slide.drip(square, Mix { water: grid.depth }) }
  slide
}

test "a heap of brine runs outward, and takes its salt along" {
  var slide = filled_slide(), current = Current()
  for spot in grid.patch(grid.middle, 5) {
    slide.drip(spot.square, Mix { water: 2 * grid.depth, salt: 100_000 })
  }

  current.step(edit slide, 0.0)
  ways = [vec2(1, 0), vec2(-1, 0), vec2(0, 1), vec2(0, -1)]
  for way in ways {
    expect current.drift_at(grid.middle + way * 5.0).dot(way) > 0.2
  }

  for _ in 0..30 { current.step(edit slide, 0.0) }
  expect slide.squares.all(liquid => liquid.water < grid.depth * 12 / 10)
  for way in ways {
    expect slide.squares[grid.square_at(grid.middle + way * 7.0)].salt > 5000
    expect slide.squares[grid.square_at(grid.middle + way * 30.0)].salt < 10
  }
}

test "eddies leave the film level" {
  var slide = filled_slide(), current = Current()
  for _ in 0..30 { current.step(edit slide, 4.0) }
  expect slide.squares.all(liquid => (liquid.water - grid.depth).abs() < grid.depth / 1000)
}
