import test_tabs { open_tab }
import ../rules/cell { Cell }
import ../sim/world { World }

with test_tabs

// Each place where the slider can stop, in millimoles a liter.
fn strengths() -> List<Int> {
  tab = open_tab("/")
  [low, high, step] = ["min", "max", "step"].filter_map(
    name => tab.attribute("Strength", name)?.to_int()
  ) else panic("the slider has no range")
  List.filled_by((high - low) / step + 1, k => low + k * step)
}

// A limp cell's wall is slack, so its sap is just as strong as the bath.
fn settles_limp(cell: Cell, milliosmoles: Int) -> Bool {
  water = cell.sap.sugar * 55_500 / milliosmoles
  cell.capacity * 9 / 10 <= water <= cell.capacity
}

test "every cell of a hundred slides can be left limp, by syrup and by brine" {
  (stops, ions) = (strengths(), each(1, 2))
  for number in 1..=100 {
    for cell in World(number).slide.cells {
      expect stops.any(stop => settles_limp(cell, stop * ions))
    }
  }
}
