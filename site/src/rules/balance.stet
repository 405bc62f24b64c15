// Where a cell would end up in an endless bath, whose strength never changes.
//
// Two functions say which amounts of water count as settled, and both are proved against
// `is_near_balance`. A soak asks about every cell at every step, so `is_settled` judges one amount
// without finding the balance. Checking a file takes the whole range, which `settled_range` has to
// search for.
import ./cell { Cell, wall_stiffness }
import ./mix { million, water_millimolar }

// In a full cell, this many more units of water make the wall push harder than one dissolved
// particle pulls.
const stretch_per_particle = million.ceil_div(wall_stiffness)

// Whether a cell's water is within 0.1% of what it would end with. The pull weakens as the water
// grows, so it's enough to try the two ends of that range.
pub fn is_settled(cell: Cell, milliosmoles: Size) -> Bool {
  claim result == is_near_balance(cell, cell.sap.water, milliosmoles)

  proof balance_exists(cell, milliosmoles, too_much_for(cell))
  (least, most) = ((cell.sap.water * 1000).ceil_div(1001), cell.sap.water * 1000 / 999)
  prove every goal: Int {
    if ends_with(cell, goal, milliosmoles) {
      (scaled_pull(cell, least, milliosmoles) >= 0) == (least <= goal)
        and (scaled_pull(cell, most + 1, milliosmoles) >= 0) == (most + 1 <= goal)
    }
  } by {
    pull_weakens(cell, least, goal, milliosmoles)
    pull_weakens(cell, goal + 1, least, milliosmoles)
    pull_weakens(cell, most + 1, goal, milliosmoles)
    pull_weakens(cell, goal + 1, most + 1, milliosmoles)
  }

  can_hold(cell, least, milliosmoles) and not can_hold(cell, most + 1, milliosmoles)
}

// The least and the most water that a cell could have, and be settled.
pub fn settled_range(cell: Cell, milliosmoles: Size) -> (Int, Int) {
  claim every water: Int {
    is_near_balance(cell, water, milliosmoles) == (result.0 <= water <= result.1)
  }

  claim 0 <= result.0 <= result.1 and 999 * result.1 <= 1001 * result.0

  var goal = 0, too_much = too_much_for(cell)
  while goal + 1 < too_much {
    invariant scaled_pull(cell, goal, milliosmoles) >= 0
      and scaled_pull(cell, too_much, milliosmoles) < 0

    middle = (goal + too_much) / 2
    if can_hold(cell, middle, milliosmoles) { goal = middle } else { too_much = middle }
  }

  prove every other: Int {
    if ends_with(cell, other, milliosmoles) { other == goal }
  } by {
    pull_weakens(cell, goal + 1, other, milliosmoles)
    pull_weakens(cell, other + 1, goal, milliosmoles)
  }

  ((goal * 999).ceil_div(1000), goal * 1001 / 1000)
}

// More water than a cell could hold in any bath, since its wall alone would push some out.
fn too_much_for(cell: Cell) -> Int {
  cell.capacity + stretch_per_particle * cell.sap.particles() + 1
}

// Whether the sap, in this much water, would pull at least as hard as the bath and the wall push.
// Both sides are multiplied out, so that nothing is rounded.
fn can_hold(cell: Cell, water: Int, milliosmoles: Size) -> Bool {
  claim result == (scaled_pull(cell, water, milliosmoles) >= 0)

  capacity = i128(cell.capacity)
  bath = capacity * milliosmoles * million
  wall = i128(max(water - cell.capacity, 0)) * wall_stiffness * water_millimolar
  capacity * cell.sap.particles() * water_millimolar * million >= (bath + wall) * water
}

// Whether this much water is within 0.1% of what a cell would end with.
pub spec fn is_near_balance(cell: Cell, water: Int, milliosmoles: Int) -> Bool {
  any goal: Int {
    ends_with(cell, goal, milliosmoles) and 999 * goal <= 1000 * water <= 1001 * goal
  }
}

// Whether this is the water that a cell would end with, rounded down to a whole unit.
spec fn ends_with(cell: Cell, water: Int, milliosmoles: Int) -> Bool {
  water >= 0
    and scaled_pull(cell, water, milliosmoles) >= 0
    and scaled_pull(cell, water + 1, milliosmoles) < 0
}

// The sap's strength, less the bath's and the wall's pressure, in mOsm. It's scaled by the water
// and the capacity, so that nothing is rounded. A wall that's stretched to hold twice its capacity
// pushes as hard as 3,885 mOsm.
spec fn scaled_pull(cell: Cell, water: Int, milliosmoles: Int) -> Int {
  (2 * cell.sap.salt + cell.sap.sugar) * 55_500 * cell.capacity
    - milliosmoles * water * cell.capacity
    - max(water - cell.capacity, 0) * 3885 * water
}

proof fn pull_weakens(cell: Cell, less: Int, more: Int, milliosmoles: Size) {
  claim if 0 <= less <= more {
    scaled_pull(cell, less, milliosmoles) >= scaled_pull(cell, more, milliosmoles)
  }
}

proof fn balance_exists(cell: Cell, milliosmoles: Size, too_much: Int) {
  require too_much > 0 and scaled_pull(cell, too_much, milliosmoles) < 0
  claim any goal: Int { ends_with(cell, goal, milliosmoles) }

  if scaled_pull(cell, too_much - 1, milliosmoles) < 0 {
    balance_exists(cell, milliosmoles, too_much - 1)
  } else {
    prove ends_with(cell, too_much - 1, milliosmoles)
  }
}
