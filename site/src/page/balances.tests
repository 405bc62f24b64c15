import ../rules/cell { Cell }
import ../sim/drop { Solution }

// The water that a cell ends with. It's solved for here, and shares no code with the rules.
pub fn final_water(cell: Cell, solution: Solution) -> F64 {
  ions = match solution.liquid {
    :water => 0.0
    :syrup => 1.0
    :brine => 2.0
  }

  (sweetness, capacity) = (F64(cell.sap.sugar), F64(cell.capacity))
  outside = F64(solution.millimolar) * ions / 55_500.0
  if sweetness / capacity <= outside { return sweetness / outside }

  (a, b) = (0.07 / capacity, outside - 0.07)
  ((b * b + 4.0 * a * sweetness).sqrt() - b) / (2.0 * a)
}
