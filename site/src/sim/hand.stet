// A hand that holds one tool over the slide.
import shading { Vec2 }
import ../rules/slide { has_same_cells }
import ./drop { Liquid, Solution }
import ./world { World }

pub const steps_between_drops = 10

pub table Tool | liquid: Liquid? {
  brine        | :brine
  syrup        | :syrup
  water        | :water
  needle       | none
  flame        | none
  look         | none
}

// `place` is none while the hand is away from the slide.
pub type Hand {
  pub tool: Tool = :brine,
  pub millimolar: Size = 600,
  pub place: Vec2? = none,
  pub readonly is_down: Bool = false,
  pub readonly steps_held: Size = 0,
  has_unused_press: Bool = false,
}

pub fn Hand.new() -> Hand { Hand {} }

// A press counts even if it's let go before the next step.
pub fn Hand.press(edit self) { (@is_down, @has_unused_press, @steps_held) = (true, true, 0) }

pub fn Hand.lift(edit self) { @is_down = false }

// Whether the next step uses the tool.
pub spec fn Hand.is_working(self) -> Bool { (@is_down or @has_unused_press) and @place is not none }

pub fn Hand.step(edit self, edit world: World) {
  spec used = if old @is_working() { old @tool } else { Tool.look }

  // Looking changes nothing, and nor does a hand that was lifted before the last step.
  claim if used == :look { identical(world, old world) }
  claim @tool == old @tool and (old @is_down or not @is_working())

  // No tool adds or moves a unit by itself. That's left to the world's step.
  claim world.slide.supplied == old world.slide.supplied
    and world.slide.squares == old world.slide.squares
  claim has_same_cells(old world.slide, world.slide)
  claim every id in 0..world.slide.cells.size {
    world.slide.cells[id].sap == old world.slide.cells[id].sap
  }

  // The needle breaks the cell that it's in, and no other cell breaks.
  claim every id in 0..world.slide.cells.size {
    if old world.slide.cells[id].membrane == :whole {
      is_hit = used == :needle and old @place is some(place) and old world.cell_at(place) == id
      world.slide.cells[id].membrane == if is_hit { :pricked } else { :whole }
    }
  }

  claim if old world.is_unharmed() and used != :needle and used != :flame { world.is_unharmed() }

  // Only the flame warms the glass, and only a pipette lets a drop fall, of what it holds.
  claim if used != :flame { identical(world.warmth, old world.warmth) }
  claim if used.liquid is some(liquid) and old @steps_held % 10 == 0 {
    world.drops.size == old world.drops.size + 1
      and identical(world.drops[..old world.drops.size], old world.drops[..])
      and world.drops.last()?.solution == Solution { liquid, millimolar: @millimolar }
  } else {
    identical(world.drops, old world.drops)
  }

  if not replace(edit @has_unused_press, false) and not @is_down { return }
  place = @place else return
  if @tool.liquid is some(liquid) and @steps_held % steps_between_drops == 0 {
    world.drip(place, Solution { liquid, millimolar: @millimolar })
  }

  if @tool == :needle { world.prick(place) }
  if @tool == :flame { world.warm(place) }
  @steps_held += 1
}
