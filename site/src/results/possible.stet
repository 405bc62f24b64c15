// Which rows a slide could give, once it has settled.
import ../rules/balance { is_near_balance, settled_range }
import ../rules/cell { Cell, is_same_cell }
import ../rules/condition { Condition, condition_with, counted_as, is_counted_as }
import ../sim/drop { Solution }
import ../sim/world { fresh_cells }
import ./row { Row, has_settled }

// Why a row can't be its slide's. `most` is how many of the slide's cells could settle as `what`.
pub type Mismatch =
  | wrong_total(counted: Int, cells: Int)
  | too_many(what: Text, counted: Int, most: Int)

// `cells` are those of the row's slide.
pub fn check(row: Row, cells: [Cell]) fails Mismatch {
  claim succeeds == could_give(cells, row)

  milliosmoles = Solution { liquid: row.liquid, millimolar: row.millimolar }.milliosmoles()
  spans = cells.map(cell => span_of(cell, milliosmoles))
  proof limits_decide(cells, spans, milliosmoles, row.turgid, row.limp, row.plasmolyzed, row.broken)

  total = row.unbroken() + row.broken
  if total != cells.size { fail :wrong_total(total, cells.size) }
  limit("turgid", row.turgid, spans.count(span => span.has(:turgid)))
  limit("limp", row.limp, spans.count(span => span.has(:limp)))
  limit("plasmolyzed", row.plasmolyzed, spans.count(span => span.has(:plasmolyzed)))

  // A cell that could go either way can't be counted both ways.
  limit(
    "turgid or limp",
    row.turgid + row.limp,
    spans.count(span => span.has(:turgid) or span.has(:limp)),
  )
  limit(
    "limp or plasmolyzed",
    row.limp + row.plasmolyzed,
    spans.count(span => span.has(:limp) or span.has(:plasmolyzed)),
  )
}

fn limit(what: Str, counted: Int, most: Int) fails Mismatch {
  if counted > most { fail :too_many(what, counted, most) }
}

// A settled cell's condition with the least water that it could have, and with the most.
data Span { emptiest: Condition, fullest: Condition }

fn Span.has(self, condition: Condition) -> Bool { condition == @emptiest or condition == @fullest }

fn span_of(cell: Cell, milliosmoles: Size) -> Span {
  claim result.describes(cell, milliosmoles)

  (least, most) = settled_range(cell, milliosmoles)
  (emptiest, fullest) = (condition_with(least, cell.capacity), condition_with(most, cell.capacity))
  prove is_near_balance(cell, least, milliosmoles) and counted_as(cell.capacity, least) == emptiest
  prove is_near_balance(cell, most, milliosmoles) and counted_as(cell.capacity, most) == fullest
  Span { emptiest, fullest }
}

// A settled cell's water can't vary by enough to take it from plasmolyzed to turgid.
spec fn Span.describes(self, cell: Cell, milliosmoles: Int) -> Bool {
  @has(:turgid) == could_be(cell, milliosmoles, :turgid)
    and @has(:limp) == could_be(cell, milliosmoles, :limp)
    and @has(:plasmolyzed) == could_be(cell, milliosmoles, :plasmolyzed)
    and not @has(:broken)
    and not (@has(:turgid) and @has(:plasmolyzed))
}

// Counts that keep within the limits can always be shared out among the cells, and no others can.
proof fn limits_decide(
  cells: [Cell],
  spans: [Span],
  milliosmoles: Int,
  turgid: Int,
  limp: Int,
  plasmolyzed: Int,
  broken: Int,
) {
  require spans.size == cells.size
  require every k in 0..cells.size { spans[k].describes(cells[k], milliosmoles) }
  claim could_count(cells, milliosmoles, turgid, limp, plasmolyzed, broken)
    == (0 <= turgid <= spans.count(span => span.has(:turgid))
      and 0 <= limp <= spans.count(span => span.has(:limp))
      and 0 <= plasmolyzed <= spans.count(span => span.has(:plasmolyzed))
      and turgid + limp <= spans.count(span => span.has(:turgid) or span.has(:limp))
      and limp + plasmolyzed <= spans.count(span => span.has(:limp) or span.has(:plasmolyzed))
      and 0 <= broken
      and turgid + limp + plasmolyzed + broken == cells.size)

  if cells.size > 0 {
    (rest, their_spans) = (cells[..cells.size - 1], spans[..cells.size - 1])
    limits_overlap(their_spans)
    limits_decide(rest, their_spans, milliosmoles, turgid, limp, plasmolyzed, broken - 1)
    limits_decide(rest, their_spans, milliosmoles, turgid - 1, limp, plasmolyzed, broken)
    limits_decide(rest, their_spans, milliosmoles, turgid, limp - 1, plasmolyzed, broken)
    limits_decide(rest, their_spans, milliosmoles, turgid, limp, plasmolyzed - 1, broken)
  }
}

proof fn limits_overlap(spans: [Span]) {
  require every span in spans { not span.has(:broken) }

  spec turgid = spans.count(span => span.has(:turgid))
  spec limp = spans.count(span => span.has(:limp))
  spec plasmolyzed = spans.count(span => span.has(:plasmolyzed))
  spec fuller = spans.count(span => span.has(:turgid) or span.has(:limp))
  spec emptier = spans.count(span => span.has(:limp) or span.has(:plasmolyzed))
  claim max(turgid, limp) <= fuller <= turgid + limp and spans.size <= fuller + plasmolyzed
  claim max(limp, plasmolyzed) <= emptier <= limp + plasmolyzed and spans.size <= turgid + emptier

  if spans.size > 0 { limits_overlap(spans[..spans.size - 1]) }
}

pub spec fn is_possible(row: Row) -> Bool {
  1 <= row.slide <= 1_000_000 and could_give(fresh_cells(row.slide), row)
}

spec fn could_give(cells: [Cell], row: Row) -> Bool {
  milliosmoles = Solution { liquid: row.liquid, millimolar: row.millimolar }.milliosmoles()
  could_count(cells, milliosmoles, row.turgid, row.limp, row.plasmolyzed, row.broken)
}

// Whether the cells could come to these counts, with each of them either broken or settled.
spec fn could_count(
  cells: [Cell],
  milliosmoles: Int,
  turgid: Int,
  limp: Int,
  plasmolyzed: Int,
  broken: Int,
) -> Bool {
  cell = cells.last() else return turgid == 0 and limp == 0 and plasmolyzed == 0 and broken == 0
  rest = cells[..cells.size - 1]
  could_count(rest, milliosmoles, turgid, limp, plasmolyzed, broken - 1)
    or (could_be(cell, milliosmoles, :turgid)
      and could_count(rest, milliosmoles, turgid - 1, limp, plasmolyzed, broken))
    or (could_be(cell, milliosmoles, :limp)
      and could_count(rest, milliosmoles, turgid, limp - 1, plasmolyzed, broken))
    or (could_be(cell, milliosmoles, :plasmolyzed)
      and could_count(rest, milliosmoles, turgid, limp, plasmolyzed - 1, broken))
}

spec fn could_be(cell: Cell, milliosmoles: Int, condition: Condition) -> Bool {
  any water: Int {
    is_near_balance(cell, water, milliosmoles) and counted_as(cell.capacity, water) == condition
  }
}

// Whatever was done to a slide's cells, the row that a soak makes of them passes the check.
pub proof fn soaks_pass(row: Row, solution: Solution, fresh: [Cell], cells: [Cell]) {
  require cells.size == fresh.size and every k in 0..cells.size { is_same_cell(fresh[k], cells[k]) }
  require has_settled(cells, solution) and row.describes(row.slide, solution, cells)
  claim could_give(fresh, row)

  settled_cells_count(fresh, cells, solution.milliosmoles())
}

proof fn settled_cells_count(fresh: [Cell], cells: [Cell], milliosmoles: Size) {
  require cells.size == fresh.size and every k in 0..cells.size { is_same_cell(fresh[k], cells[k]) }
  require every cell in cells {
    cell.membrane != :whole or is_near_balance(cell, cell.sap.water, milliosmoles)
  }

  spec turgid = cells.count(cell => is_counted_as(cell, :turgid))
  spec plasmolyzed = cells.count(cell => is_counted_as(cell, :plasmolyzed))
  spec broken = cells.count(cell => cell.membrane != :whole)
  claim could_count(
    fresh,
    milliosmoles,
    turgid,
    cells.size - turgid - plasmolyzed - broken,
    plasmolyzed,
    broken,
  )

  if cells.size == 0 { return }
  last = cells.size - 1
  settled_cells_count(fresh[..last], cells[..last], milliosmoles)
  if cells[last].membrane == :whole {
    prove is_near_balance(fresh[last], cells[last].sap.water, milliosmoles)
    prove could_be(
      fresh[last],
      milliosmoles,
      counted_as(cells[last].capacity, cells[last].sap.water),
    )
  }
}
