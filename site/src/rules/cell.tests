// Its strength and its wall's pressure are both 5,600.
fn plump_cell() -> Cell { Cell(1_000_000, 80_000, 500) }

// The bath is so large that the cell hardly dilutes it.
fn settle(edit cell: Cell, salt_per_million: Size) {
  var bath = Mix { water: 1_000_000_000_000, salt: salt_per_million * 1_000_000 }
  for _ in 0..2000 { cell.soak(edit bath) }
}

test "a new cell is in balance with pure water" {
  var cell = plump_cell()
  settle(edit cell, 0)
  expect cell == plump_cell()
  expect (cell.sap.strength(), cell.pressure()) == (5600, 5600)
}

test "in brine a cell shrinks until it's as strong as the brine, and rinsing plumps it up" {
  var cell = plump_cell()
  settle(edit cell, 6048)
  expect cell.sap.water / 1000 == 500
  expect cell.pressure() == 0

  settle(edit cell, 0)
  expect (cell.sap.water - 1_080_000).abs() < 20
}

test "in weak brine the wall's pressure makes up the difference" {
  var cell = plump_cell()
  settle(edit cell, 1000)
  expect cell.sap.water > cell.capacity
  expect 1999 <= cell.sap.strength() - cell.pressure() <= 2000
}

test "a cell bleeds only once it's pricked" {
  var cell = plump_cell(), bath = Mix {}
  cell.bleed(edit bath, 500_000)
  expect bath == Mix {}

  cell.prick()
  cell.bleed(edit bath, 500_000)
  expect bath == Mix { water: 540_000, sugar: 3024, pigment: 250 }
}

test "a membrane fails at 60 degrees, and cooling doesn't mend it" {
  var cell = plump_cell()
  cell.heat_to(59)
  expect cell.membrane == :whole
  cell.heat_to(60)
  cell.heat_to(20)
  expect cell.membrane == :scalded
}
