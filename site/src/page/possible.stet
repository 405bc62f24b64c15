// Which rows a slide could give, once it has settled.
import ../rules/balance { is_near_balance }
import ../rules/cell { Cell }
import ../sim/drop { Solution }
import ../sim/world { fresh_cells }
import ./readings { Condition }
import ./row { Row }

pub spec fn is_possible(row: Row) -> Bool {
  1 <= row.slide <= 1_000_000 and could_give(fresh_cells(row.slide), row)
}

spec fn could_give(cells: [Cell], row: Row) -> Bool {
  milliosmoles = Solution { liquid: row.liquid, millimolar: row.millimolar }.milliosmoles()
  could_count(cells, milliosmoles, row.turgid, row.limp, row.plasmolyzed, row.broken)
}

// Whether the cells could come to these counts, with each of them either broken or settled.
spec fn could_count(
  cells: [Cell],
  milliosmoles: Int,
  turgid: Int,
  limp: Int,
  plasmolyzed: Int,
  broken: Int,
) -> Bool {
  cell = cells.last() else return turgid == 0 and limp == 0 and plasmolyzed == 0 and broken == 0
  rest = cells[..cells.size - 1]
  could_count(rest, milliosmoles, turgid, limp, plasmolyzed, broken - 1)
    or (could_be(cell, milliosmoles, :turgid)
      and could_count(rest, milliosmoles, turgid - 1, limp, plasmolyzed, broken))
    or (could_be(cell, milliosmoles, :limp)
      and could_count(rest, milliosmoles, turgid, limp - 1, plasmolyzed, broken))
    or (could_be(cell, milliosmoles, :plasmolyzed)
      and could_count(rest, milliosmoles, turgid, limp, plasmolyzed - 1, broken))
}

spec fn could_be(cell: Cell, milliosmoles: Int, condition: Condition) -> Bool {
  any water: Int {
    is_near_balance(cell, water, milliosmoles) and counted_as(cell.capacity, water) == condition
  }
}

// A wall's pressure is in whole millionths, and is 70,000 of them at twice its capacity.
spec fn counted_as(capacity: Int, water: Int) -> Condition {
  if (water - capacity) * 70_000 >= capacity {
    :turgid
  } else if water * 10 >= capacity * 9 {
    :limp
  } else {
    :plasmolyzed
  }
}
