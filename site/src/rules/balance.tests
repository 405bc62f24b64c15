import ./mix { Mix }

// It has 604,800 units of sugar, so at 100 million units of water its sap is 335.664 mOsm.
fn plump_cell() -> Cell { Cell(100_000_000, 8_000_000, 500) }

// In 400 mOsm it would end with 83,916,000 units, and a thousandth of that is 83,916.
test "a shrinking cell settles as it comes within a thousandth of its balance" {
  var cell = plump_cell()
  expect is_settled(cell, 0)
  while cell.sap.water > 83_990_000 {
    expect is_settled(cell, 400) == (cell.sap.water <= 83_999_916)
    soak_in(edit cell, 400)
  }
}

fn soak_in(edit cell: Cell, milliosmoles: Size) {
  var bath = Mix { water: 55_500_000_000, sugar: milliosmoles * 1_000_000 }
  cell.soak(edit bath)
}

test "a swelling cell does too" {
  var cell = plump_cell()
  while cell.sap.water > 80_000_000 { soak_in(edit cell, 2000) }
  while cell.sap.water < 83_840_000 {
    expect is_settled(cell, 400) == (cell.sap.water >= 83_832_084)
    soak_in(edit cell, 400)
  }
}

test "a cell that soaks in a bath that's always renewed settles in it, and in no stronger one" {
  milliosmoles: Size = each(0, 50, 330, 340, 400, 2000)
  var cell = plump_cell()
  for _ in 0..50_000 { soak_in(edit cell, milliosmoles) }
  expect is_settled(cell, milliosmoles) and not is_settled(cell, milliosmoles + 10)
}

// Each milliosmole squeezes about 0.021% of the water out of this cell.
test "a cell has settled when it's within a thousandth of its balance, and no sooner" {
  cell = Cell(1_000_000_000, 110_000_000, 500)
  expect is_settled(cell, 4) and not is_settled(cell, 5)
}
