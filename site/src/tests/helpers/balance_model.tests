// Where a cell ends up in an endless bath. It's solved for here, in floats, and shares no code with
// the rules.
import ../../rules/cell { Cell }
import ../../sim/drop { Solution }

// The water that a cell holds when its sap pulls just as hard as the bath and the wall push.
pub fn final_water(cell: Cell, solution: Solution) -> F64 {
  ions = match solution.liquid {
    :water => 0.0
    :syrup => 1.0
    :brine => 2.0
  }

  (sugar, capacity) = (F64(cell.sap.sugar), F64(cell.capacity))
  outside = F64(solution.millimolar) * ions / 55_500.0
  if sugar / capacity <= outside { return sugar / outside }

  // sugar / water == outside + 0.07 * (water / capacity - 1)
  (a, b) = (0.07 / capacity, outside - 0.07)
  ((b * b + 4.0 * a * sugar).sqrt() - b) / (2.0 * a)
}

// The cell has 604,800 units of sugar, which keep it 8% swollen in water.
test "the model gives a slack cell's water and a stretched one's, as worked out by hand" {
  cell = Cell(100_000_000, 8_000_000, 500)
  for (solution, water) in [
    (Solution { liquid: :water }, 108_000_000.0),
    (Solution { liquid: :syrup, millimolar: 400 }, 83_916_000.0),
    (Solution { liquid: :brine, millimolar: 200 }, 83_916_000.0),
  ] {
    expect (final_water(cell, solution) - water).abs() < 0.001
  }
}
