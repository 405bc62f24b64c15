// What one soak found.
import json { Json }
import ../figures/fraction { Fraction }
import ../rules/balance { is_near_balance }
import ../rules/cell { Cell }
import ../rules/condition { count_in, is_counted_as }
import ../sim/drop { Liquid, Solution }
import ../sim/grid

// A cell covers at least one square.
pub type Count = Int where 0 <= it <= grid.square_count

// Nothing can change a row. It comes from a settled slide, from a file, or from what the browser
// has saved. Water's strength is 0.
//
// `slide` isn't a SlideNumber, since files were once taken with any whole number there. Such rows
// may still be saved, and one row that doesn't fit this type makes the whole list unreadable.
pub type Row {
  pub readonly slide: Int,
  pub readonly liquid: Liquid,
  pub readonly millimolar: Size,
  pub readonly turgid: Count,
  pub readonly limp: Count,
  pub readonly plasmolyzed: Count,
  pub readonly broken: Count,
}
  claim @turgid + @limp + @plasmolyzed > 0
  claim @liquid != :water or @millimolar == 0

pub Row is Json

// Whether there's an unbroken cell, and every one of them has settled.
pub spec fn has_settled(cells: [Cell], solution: Solution) -> Bool {
  (any cell in cells { cell.membrane == :whole }) and every cell in cells {
    cell.membrane != :whole or is_near_balance(cell, cell.sap.water, solution.milliosmoles())
  }
}

pub fn Row.new(slide: Int, solution: Solution, cells: [Cell]) -> Row {
  proved require has_settled(cells, solution)
  claim result.describes(slide, solution, cells)

  Row {
    slide,
    liquid: solution.liquid,
    millimolar: if solution.liquid == :water { 0 } else { solution.millimolar },
    turgid: count_in(cells, :turgid),
    limp: count_in(cells, :limp),
    plasmolyzed: count_in(cells, :plasmolyzed),
    broken: count_in(cells, :broken),
  }
}

pub fn Row.from_file(
  slide: Int,
  liquid: Liquid,
  millimolar: Size,
  turgid: Count,
  limp: Count,
  plasmolyzed: Count,
  broken: Count,
) -> Row {
  proved require turgid + limp + plasmolyzed > 0 and (liquid != :water or millimolar == 0)

  Row { slide, liquid, millimolar, turgid, limp, plasmolyzed, broken }
}

pub spec fn Row.describes(self, slide: Int, solution: Solution, cells: [Cell]) -> Bool {
  (@slide, @liquid) == (slide, solution.liquid)
    and (@liquid == :water or @millimolar == solution.millimolar)
    and @turgid == cells.count(cell => is_counted_as(cell, :turgid))
    and @plasmolyzed == cells.count(cell => is_counted_as(cell, :plasmolyzed))
    and @broken == cells.count(cell => cell.membrane != :whole)
    and @turgid + @limp + @plasmolyzed + @broken == cells.size
}

pub fn Row.unbroken(self) -> Int { @turgid + @limp + @plasmolyzed }

// The percentage of the unbroken cells that are plasmolyzed.
pub fn Row.percent(self) -> Text {
  Fraction { above: 100 * @plasmolyzed, below: @unbroken() }.to_fixed(1)
}
