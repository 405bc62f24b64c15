fn salted(per_million: Size) -> Mix {
  Mix { water: 1_000_000_000_000, salt: per_million * 1_000_000 }
}

// The cell has 6,048 units of sugar, so it just fills its wall when there's half as much salt.
fn cell_settled_in(per_million: Size) -> Cell {
  var cell = Cell(1_000_000, 80_000, 500), bath = salted(per_million)
  for _ in 0..2000 { cell.soak(edit bath) }
  cell
}

test "the census sorts cells by how full they are" {
  var cells = [0, 2900, 3100, 3500, 5000, 9000, 0].map(salt => cell_settled_in(salt))
  cells[6].prick()
  expect census(cells).map(tally => tally.count) == [2, 1, 3, 1]
}

test "the verdict says which way water is going, and why" {
  (plump, shrunken) = (cell_settled_in(0), cell_settled_in(6000))
  expect verdict(plump, salted(0)).starts_with("In balance: the wall")
  expect verdict(plump, salted(1000)).starts_with("The stretched wall")
  expect verdict(plump, salted(6000)).starts_with("Water is leaving")
  expect verdict(shrunken, salted(6000)).starts_with("In balance: the sap")
  expect verdict(shrunken, salted(0)).starts_with("Water is entering")
}

test "a strength is shown to the nearest milliosmole, with a half going up" {
  shown = [399_499, 399_500, 399_999, 400_499].map(sugar => nearest_milliosmoles(Mix {
    water: 55_500_000,
    sugar,
  }))

  expect shown == [399, 400, 400, 400]
  expect nearest_milliosmoles(Mix { water: 55_500_000, salt: 199_750 }) == 400
  expect nearest_milliosmoles(Mix {}) == 0
}

// A suction of 90 is 4.995 mOsm, and one of 91 is 5.05.
test "a cell is in balance until it's pulled either way by 5 mOsm" {
  cell = cell_settled_in(6000)
  for (suction, is_balanced) in [(-91, false), (-90, true), (90, true), (91, false)] {
    bath = Mix { water: 1_000_000, sugar: cell.sap.strength() - suction }
    expect verdict(cell, bath).starts_with("In balance") == is_balanced
  }
}
