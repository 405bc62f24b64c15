import ./mix { Mix }

// It has 604,800 units of sugar, so at 100 million units of water its sap is 335.664 mOsm.
fn plump_cell() -> Cell { Cell(100_000_000, 8_000_000, 500) }

test "a slack cell ends as strong as the bath, and a fresh one is in balance with water" {
  expect balanced_water(plump_cell(), 400) == 83_916_000
  expect balanced_water(plump_cell(), 2000) == 16_783_200
  expect balanced_water(plump_cell(), 0) == 108_000_000
}

// The cell's own rule compares strengths to one part in a million, so it stops a little short.
test "a cell that soaks in a bath that's always renewed ends at that balance" {
  milliosmoles: Size = each(0, 50, 330, 340, 400, 2000)
  var cell = plump_cell()
  for _ in 0..50_000 {
    var bath = Mix { water: 55_500_000_000, sugar: milliosmoles * 1_000_000 }
    cell.soak(edit bath)
  }

  expect (cell.sap.water - balanced_water(cell, milliosmoles)).abs() * 5000 < cell.sap.water
  expect is_settled(cell, milliosmoles) and not is_settled(cell, milliosmoles + 10)
}

// Each milliosmole squeezes about 0.021% of the water out of this cell.
test "a cell has settled when it's within a thousandth of its balance, and no sooner" {
  cell = Cell(1_000_000_000, 110_000_000, 500)
  expect is_settled(cell, 4) and not is_settled(cell, 5)
}
