// What the panel says about the slide and its cells.
import ../rules/cell { Cell, wall_stiffness }
import ../rules/condition { Condition, condition_of, count_in }
import ../rules/mix { Mix, million, water_millimolar }
import ../sim/world { World }
import ./fraction { Fraction }

// At room temperature, a thousand milliosmoles of dissolved particles pull with 24.4 bars.
pub const decibars_per_osmole = 244

// A cell is called balanced when its suction is no more than this, which is just under 5 mOsm.
const balance_slack = 5 * million / water_millimolar

// The bars' tracks stand for at least this many milliosmoles.
const shortest_track = 600

pub fn percent_full(cell: Cell) -> Int { cell.sap.water * 100 / cell.capacity }

pub data Tally { key condition: Condition, count: Int }

pub fn census(cells: [Cell]) -> List<Tally> {
  Condition.all.map(condition => Tally { condition, count: count_in(cells, condition) })
}

// How much of its track each bar fills, as a percentage.
pub data Bars { sap: Int, bath: Int, wall: Int }

pub data Reading {
  number: Int,
  condition: Condition,
  percent_full: Int,
  sap_milliosmoles: Int,
  bath_milliosmoles: Int,
  wall_decibars: Int,
  bars: Bars,
  celsius: Int,
  verdict: Text,
}

pub fn Reading.new(world: World, id: Int) -> Reading {
  (cell, squares) = (world.slide.cells[id], world.sites[id].chamber.squares)
  var bath = Mix {}
  for square in squares { bath.add(world.slide.squares[square]) }
  (inside, outside) = (nearest_milliosmoles(cell.sap), nearest_milliosmoles(bath))
  wall = in_milliosmoles(Fraction { above: cell.pressure(), below: million }).rounded_down()
  Reading {
    number: id + 1,
    condition: condition_of(cell),
    percent_full: percent_full(cell),
    sap_milliosmoles: inside,
    bath_milliosmoles: outside,
    wall_decibars: nearest_decibars(cell),
    bars: bars_of(inside, outside, wall),
    celsius: world.warmth.hottest(squares),
    verdict: verdict(cell, bath),
  }
}

// All three are in milliosmoles. The bath and the wall share one track.
fn bars_of(sap: Int, bath: Int, wall: Int) -> Bars {
  track = max(max(sap, bath + wall), shortest_track)
  Bars { sap: sap * 100 / track, bath: bath * 100 / track, wall: wall * 100 / track }
}

// Converts a strength or a pressure that's in particles for each unit of water.
fn in_milliosmoles(particles: Fraction) -> Fraction { particles.times(water_millimolar) }

// The wall's pressure, in tenths of a bar. This doesn't go by `Cell.pressure`, which has already
// been rounded down. A half goes up.
fn nearest_decibars(cell: Cell) -> Int {
  // A wall that's stretched to hold twice its capacity pushes with 3,885 mOsm, or 94.794 bars.
  spec twice_exact = 2 * 94_794 * max(cell.sap.water - cell.capacity, 0)
  claim (2 * result - 1) * 100 * cell.capacity
    <= twice_exact
    < (2 * result + 1) * 100 * cell.capacity

  stretch = Fraction { above: max(cell.sap.water - cell.capacity, 0), below: cell.capacity }
  in_milliosmoles(stretch.times(wall_stiffness, million)).times(decibars_per_osmole, 1000).rounded()
}

// This doesn't go by `Mix.strength`, which has already been rounded down. A half goes up.
fn nearest_milliosmoles(liquid: Mix) -> Int {
  spec twice_exact = 2 * 55_500 * (2 * liquid.salt + liquid.sugar)
  claim if liquid.water > 0 {
    (2 * result - 1) * liquid.water <= twice_exact < (2 * result + 1) * liquid.water
  }

  in_milliosmoles(Fraction { above: liquid.particles(), below: max(liquid.water, 1) }).rounded()
}

fn verdict(cell: Cell, bath: Mix) -> Text {
  if cell.membrane == :pricked {
    return "A needle tore its membrane, which can't hold the sap in."
  }

  if cell.membrane == :scalded {
    return "Heat ruined its membrane, which can't hold the sap in."
  }

  pull = cell.suction(bath)
  if pull > balance_slack {
    "Water is entering, toward the stronger sap."
  } else if pull < -balance_slack and bath.strength() > cell.sap.strength() {
    "Water is leaving, toward the stronger solution."
  } else if pull < -balance_slack {
    "The stretched wall is squeezing water out."
  } else if cell.pressure() > 0 {
    "In balance: the wall's pressure holds more water back."
  } else {
    "In balance: the sap is as strong as the solution."
  }
}
