test "salt makes a solution twice as strong as the same amount of sugar" {
  expect Mix { water: 1000, sugar: 5 }.strength() == 5000
  expect Mix { water: 1000, salt: 5 }.strength() == 10_000
  expect Mix { water: 1000, pigment: 5 }.strength() == 0
}

test "pouring leaves the odd units behind" {
  var jug = Mix { water: 101, salt: 11, sugar: 7, pigment: 1 }, cup = Mix { water: 1 }
  jug.pour(edit cup, million / 2)
  expect jug == Mix { water: 51, salt: 6, sugar: 4, pigment: 1 }
  expect cup == Mix { water: 51, salt: 5, sugar: 3 }
}
