// A drop from the pipette, which runs in under the coverslip over a few steps.
import shading { Vec2 }
import ../rules/mix { Mix, water_millimolar }
import ../rules/slide { Slide }
import ./grid

pub const radius = 9.0
const pouring_steps = 10
const lasting_steps = 36

// `particles` is how many each unit of its solute dissolves into.
pub table Liquid | label: Str | particles: Size {
  water          | "water"    | 0
  brine          | "brine"    | 2
  syrup          | "sugar"    | 1
}

// What's in the pipette. Pure water ignores `millimolar`.
pub data Solution { liquid: Liquid, millimolar: Size = 0 }

pub fn Solution.milliosmoles(self) -> Size {
  claim result == match @liquid {
    :water => 0
    :syrup => @millimolar
    :brine => 2 * @millimolar
  }

  @millimolar * @liquid.particles
}

fn Solution.measure(self, water: Size) -> Mix {
  dissolved = water * @millimolar / water_millimolar
  match @liquid {
    :water => Mix { water }
    :brine => Mix { water, salt: dissolved }
    :syrup => Mix { water, sugar: dissolved }
  }
}

pub data Drop { place: Vec2, solution: Solution, age: Int = 0 }

pub fn Drop.is_pouring(self) -> Bool { @age <= pouring_steps }

// Whether all that was added could have come from these drops, in their next step. Only brine has
// salt, only syrup has sugar, and none has pigment.
pub spec fn is_supplied_by(drops: [Drop], before: Mix, after: Mix) -> Bool {
  (after.water == before.water or any drop in drops { has_more(drop) })
    and (after.salt == before.salt
      or any drop in drops { has_more(drop) and drop.solution.liquid == :brine })
    and (after.sugar == before.sugar
      or any drop in drops { has_more(drop) and drop.solution.liquid == :syrup })
    and after.pigment == before.pigment
}

spec fn has_more(drop: Drop) -> Bool { drop.age < 10 }

pub fn Drop.step(edit self, edit slide: Slide) {
  claim identical(self, Drop { ..old self, age: @age }) and @age == old @age + 1
  claim identical(slide.cells, old slide.cells)
  claim is_supplied_by([old self], old slide.supplied, slide.supplied)

  @age += 1
  if not @is_pouring() { return }
  for spot in grid.patch(@place, radius) {
    water = (spot.weight * 0.34 * F64(grid.depth)).to_int_clamped(0, grid.depth)
    slide.drip(spot.square, @solution.measure(water))
  }
}

// A drop's ripples outlast its pouring. This goes from 0 to 1 as they spread and fade.
pub fn Drop.progress(self) -> F32 { F32(@age) / F32(lasting_steps) }
