fn check_squares(number: Int) {
  chambers = peel(number)
  expect chambers.size >= 45

  var covered = Set<Int>()
  for chamber in chambers {
    expect chamber.squares.size >= 80
    expect (F32(chamber.squares.size) / polygon.area(chamber.corners) - 1.0).abs() < 0.15
    for square in chamber.squares {
      expect not covered.has(square)
      covered.add(square)
    }
  }
}

test "each cell covers many squares, and shares none" (number: u8) { check_squares(number) }

test "a square whose center is on a wall isn't in both cells" { check_squares(187) }

test "a cell has every square whose center is inside its wall" {
  for chamber in peel(each(1..=20)) {
    all_squares = List.filled_by(grid.square_count, square => square)
    expect chamber.squares == all_squares.filter(square => chamber.has(grid.center_of(square)))
  }
}

test "each piece of skin is different" { expect peel(1) != peel(2) }
