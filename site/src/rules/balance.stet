// Where a cell would end up in an endless bath, whose strength never changes.
import ./cell { Cell, wall_stiffness }
import ./mix { million, water_millimolar }

// Whether a cell's water is within 0.1% of what it would end with.
pub fn is_settled(cell: Cell, milliosmoles: Size) -> Bool {
  spec goal = balanced_water(cell, milliosmoles)
  claim result == (999 * goal <= 1000 * cell.sap.water <= 1001 * goal)

  balance = balanced_water(cell, milliosmoles)
  (cell.sap.water - balance).abs() * 1000 <= balance
}

// The water that a cell would end with, rounded down to a whole unit.
pub fn balanced_water(cell: Cell, milliosmoles: Size) -> Int {
  claim result >= 0
  claim net_pull(cell, result, milliosmoles) >= 0 and net_pull(cell, result + 1, milliosmoles) < 0

  var held = 0, too_much: Int = cell.capacity
  while can_hold(cell, too_much, milliosmoles) { (held, too_much) = (too_much, too_much * 2) }
  while too_much - held > 1 {
    middle = (held + too_much) / 2
    if can_hold(cell, middle, milliosmoles) { held = middle } else { too_much = middle }
  }

  held
}

// Whether the sap, in this much water, would pull at least as hard as the bath and the wall push.
// Both sides are multiplied out, so that nothing is rounded.
fn can_hold(cell: Cell, water: Int, milliosmoles: Size) -> Bool {
  capacity = i128(cell.capacity)
  bath = capacity * milliosmoles * million
  wall = i128(max(water - cell.capacity, 0)) * wall_stiffness * water_millimolar
  capacity * cell.sap.particles() * water_millimolar * million >= (bath + wall) * water
}

// The sap's strength, less the bath's and the wall's pressure, in mOsm times the water and the
// capacity. A wall that's stretched to hold twice its capacity pushes as hard as 3,885 mOsm.
spec fn net_pull(cell: Cell, water: Int, milliosmoles: Int) -> Int {
  (2 * cell.sap.salt + cell.sap.sugar) * 55_500 * cell.capacity
    - milliosmoles * water * cell.capacity
    - max(water - cell.capacity, 0) * 3885 * water
}
