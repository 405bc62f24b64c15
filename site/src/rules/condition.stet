// Whether a cell is turgid, limp, plasmolyzed or broken.
import ./cell { Capacity, Cell, wall_pressure }

pub table Condition | label: Str {
  turgid            | "Turgid"
  limp              | "Limp"
  plasmolyzed       | "Plasmolyzed"
  broken            | "Broken"
}

pub fn condition_of(cell: Cell) -> Condition {
  if cell.membrane == :whole { condition_with(cell.sap.water, cell.capacity) } else { :broken }
}

// The condition of an unbroken cell that has this much water.
pub fn condition_with(water: Int, capacity: Capacity) -> Condition {
  if wall_pressure(water, capacity) > 0 {
    :turgid
  } else if water * 100 / capacity >= 90 {
    :limp
  } else {
    :plasmolyzed
  }
}

pub fn count_in(cells: [Cell], condition: Condition) -> Int {
  cells.count(cell => condition_of(cell) == condition)
}

// ## The same rule, for claims
//
// This shares no code with the functions above, so that a slip there can't change what's claimed.

pub spec fn is_counted_as(cell: Cell, condition: Condition) -> Bool {
  cell.membrane == :whole and counted_as(cell.capacity, cell.sap.water) == condition
}

// A cell is turgid when its wall's pressure is a millionth or more, of the 70,000 that it has at
// twice its capacity. It's plasmolyzed when it's less than nine tenths full.
pub spec fn counted_as(capacity: Int, water: Int) -> Condition {
  if (water - capacity) * 70_000 >= capacity {
    :turgid
  } else if water * 10 >= capacity * 9 {
    :limp
  } else {
    :plasmolyzed
  }
}
