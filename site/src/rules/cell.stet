// One onion cell: purple sap, inside a membrane that lets only water through, inside a stiff wall.
import ./mix { Mix, Share, are_conserved, has_poured, strength_of }

// The pressure of a wall that's stretched to hold twice its capacity, in the units of a strength.
pub const wall_stiffness = 70_000

// How many units of water cross one square of membrane at a time, for each unit of suction.
const permeability = 3

pub const scalding_celsius = 60

pub type Membrane = whole | pricked | scalded
pub type Capacity = Size where it > 0

// `capacity` is the water that fills the wall without stretching it.
pub type Cell {
  pub readonly sap: Mix,
  pub readonly capacity: Capacity,
  pub readonly membrane: Membrane = :whole,
  pub readonly first_pigment: Size,
}
  // An unbroken cell has all the pigment that it began with, and never dries out.
  claim if @membrane == :whole { @sap.pigment == @first_pigment and @sap.water > 0 }

// A cell that has soaked in pure water, and holds `swelling` units more than its capacity. It gets
// just enough sugar to keep it so.
pub fn Cell.new(capacity: Capacity, swelling: Size, pigment: Size) -> Cell {
  claim result.membrane == :whole and result.first_pigment == pigment
  claim result.capacity == capacity and result.sap.water == capacity + swelling

  water = capacity + swelling
  sugar = (wall_pressure(water, capacity) * water).ceil_div(mix.million)
  Cell { sap: Mix { water, sugar, pigment }, capacity, first_pigment: pigment }
}

// What stays true of a cell, whatever is done to it. Its wall keeps its size, a broken membrane
// never heals, and nothing but water crosses a whole one.
pub spec fn is_same_cell(before: Cell, after: Cell) -> Bool {
  after.capacity == before.capacity
    and after.first_pigment == before.first_pigment
    and (before.membrane == :whole or after.membrane == before.membrane)
    and (after.membrane != :whole or after.sap == Mix { ..before.sap, water: after.sap.water })
}

pub fn wall_pressure(water: Int, capacity: Capacity) -> Int {
  // A wall never pulls, and pushes only when it's stretched.
  claim result >= 0
  claim if water <= capacity { result == 0 }

  max(water - capacity, 0) * wall_stiffness / capacity
}

pub fn Cell.pressure(self) -> Int { wall_pressure(@sap.water, @capacity) }

// How hard the cell would draw water from the bath, once it had taken in `gain` more units. It's
// negative if water would be drawn out.
pub fn Cell.suction(self, bath: Mix, gain: Int = 0) -> Int {
  strength_of(@sap.particles(), @sap.water + gain)
    - strength_of(bath.particles(), bath.water - gain)
    - wall_pressure(@sap.water + gain, @capacity)
}

// Whether the cell can gain this much water, or lose it if it's negative, without passing the
// balance or leaving either side dry.
fn Cell.can_gain(self, bath: Mix, gain: Int) -> Bool {
  if @sap.water + gain <= 0 or bath.water - gain <= 0 { return false }
  if gain > 0 { @suction(bath, gain) >= 0 } else { @suction(bath, gain) <= 0 }
}

// Lets some water cross a whole membrane, between the sap and one square of the bath.
pub fn Cell.soak(edit self, edit bath: Mix) {
  claim is_osmosis(old self, old bath, self, bath)
  claim @membrane == old @membrane and is_same_cell(old self, self)

  if @membrane != :whole or bath.water == 0 { return }
  proof rounding_keeps_order(@sap, bath)
  var gain = @suction(bath) * permeability
  while gain != 0 and not @can_gain(bath, gain) { gain /= 2 }
  @sap.water += gain
  bath.water -= gain
}

// Whether one soaking may take a cell and its bath to `soaked` and `bath_after`.
pub spec fn is_osmosis(cell: Cell, bath: Mix, soaked: Cell, bath_after: Mix) -> Bool {
  gain = soaked.sap.water - cell.sap.water
  (pull, pull_after) = (net_pull(cell, bath, 0), net_pull(soaked, bath_after, 0))

  // Only water crosses, and none is lost on the way.
  moves_only_water = are_conserved(cell.sap, bath, soaked.sap, bath_after)
    and bath_after == Mix { ..bath, water: bath_after.water }

  // Water goes the way that it's pulled, and never past the point of balance. However strengths are
  // rounded, it never goes toward the weaker solution, unless a stretched wall squeezes it out.
  may_enter = pull > 0 and pull_after >= 0 and is_stronger(cell.sap, bath)
  may_leave =
    pull < 0 and pull_after <= 0 and (is_stronger(bath, cell.sap) or cell.sap.water > cell.capacity)

  // It doesn't stop until one more unit would be too many.
  is_working = cell.membrane == :whole and bath.water > 0
  must_enter = is_working and pull > 0 and bath.water > 1 and net_pull(cell, bath, 1) >= 0
  must_leave = is_working and pull < 0 and cell.sap.water > 1 and net_pull(cell, bath, -1) <= 0

  moves_only_water
    and (if gain > 0 { may_enter } else { not must_enter })
    and (if gain < 0 { may_leave } else { not must_leave })
}

// The sap's strength, less the bath's and the wall's pressure, in millionths, once `gain` units
// have crossed. It shares no code with `suction`, so that a slip there can't change what's claimed.
spec fn net_pull(cell: Cell, bath: Mix, gain: Int) -> Int {
  water = cell.sap.water + gain
  inside = (2 * cell.sap.salt + cell.sap.sugar) * 1_000_000 / max(water, 1)
  outside = (2 * bath.salt + bath.sugar) * 1_000_000 / max(bath.water - gain, 1)
  inside - outside - max(water - cell.capacity, 0) * 70_000 / cell.capacity
}

spec fn is_stronger(a: Mix, b: Mix) -> Bool {
  (2 * a.salt + a.sugar) * b.water > (2 * b.salt + b.sugar) * a.water
}

proof fn rounding_keeps_order(a: Mix, b: Mix) {
  require a.water > 0 and b.water > 0
  claim if a.strength() > b.strength() { is_stronger(a, b) }

  if a.strength() > b.strength() {
    prove b.particles() * mix.million < a.strength() * b.water
    prove a.particles() * mix.million * b.water >= a.strength() * a.water * b.water
  }
}

// Lets a share of a broken cell's sap run out into the bath.
pub fn Cell.bleed(edit self, edit bath: Mix, share: Share) {
  claim are_conserved(old @sap, old bath, @sap, bath)
  claim @membrane == old @membrane and is_same_cell(old self, self)
  claim if @membrane == :whole { bath == old bath } else { has_poured(old @sap, @sap, share) }

  if @membrane != :whole { @sap.pour(edit bath, share) }
}

pub fn Cell.prick(edit self) {
  claim @membrane != :whole and @sap == old @sap and is_same_cell(old self, self)

  if @membrane == :whole { @membrane = :pricked }
}

pub fn Cell.heat_to(edit self, celsius: Int) {
  claim (@membrane == :whole) == (old @membrane == :whole and celsius < 60)
  claim @sap == old @sap and is_same_cell(old self, self)

  if @membrane == :whole and celsius >= scalding_celsius { @membrane = :scalded }
}
