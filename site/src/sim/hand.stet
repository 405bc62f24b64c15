// A hand that holds one tool over the slide.
import shading { Vec2 }
import ../rules/slide { has_same_cells }
import ./drop { Liquid, Solution }
import ./world { World }

pub const steps_between_drops = 10

pub table Tool | liquid: Liquid? {
  brine        | :brine
  syrup        | :syrup
  water        | :water
  needle       | none
  flame        | none
  look         | none
}

// One use of a tool.
data Stroke { tool: Tool, place: Vec2 }

// `place` is none while the hand is away from the slide.
pub type Hand {
  pub tool: Tool = :brine,
  pub millimolar: Size = 600,
  pub readonly place: Vec2? = none,
  pub readonly is_down: Bool = false,
  pub readonly steps_held: Size = 0,
  unused_press: Stroke? = none,
}

pub fn Hand.new() -> Hand { Hand {} }

// A press counts even if it's let go before the next step, which may be a long way off if the slide
// is paused. So it keeps the tool and the place that it was made with.
pub fn Hand.press(edit self) {
  claim @next_tool() == if @place is none { Tool.look } else { @tool }
  claim identical(@next_place(), @place)

  (@is_down, @steps_held) = (true, 0)
  @unused_press = @held_stroke()
}

pub fn Hand.move_to(edit self, place: Vec2) { @place = place }

pub fn Hand.lift(edit self) {
  claim not @is_down

  @is_down = false
}

// Lifts the hand, and forgets a press that hasn't been used yet.
pub fn Hand.withdraw(edit self) {
  claim not @is_down and @next_tool() == :look

  (@is_down, @unused_press) = (false, none)
}

fn Hand.held_stroke(self) -> Stroke? {
  if @is_down { Stroke { tool: @tool, place: try @place } } else { none }
}

// The tool that the next step uses, and where. A hand that isn't pressing is only looking.
spec fn Hand.next_tool(self) -> Tool {
  @unused_press?.tool else if @is_down and @place is not none { @tool } else { :look }
}

spec fn Hand.next_place(self) -> Vec2? {
  if @unused_press is some(press) { press.place } else { @place }
}

pub fn Hand.step(edit self, edit world: World) {
  spec used = old @next_tool()

  // Looking changes nothing, and a press that's been let go counts only once.
  claim if used == :look { identical(world, old world) }
  claim @tool == old @tool and (old @is_down or @next_tool() == :look)

  // No tool adds or moves a unit by itself. That's left to the world's step.
  claim world.slide.supplied == old world.slide.supplied
    and world.slide.squares == old world.slide.squares
  claim has_same_cells(old world.slide, world.slide)
  claim every id in 0..world.slide.cells.size {
    world.slide.cells[id].sap == old world.slide.cells[id].sap
  }

  // The needle breaks the cell that it's in, and no other cell breaks.
  claim every id in 0..world.slide.cells.size {
    if old world.slide.cells[id].membrane == :whole {
      is_hit =
        used == :needle and old @next_place() is some(place) and old world.cell_at(place) == id
      world.slide.cells[id].membrane == if is_hit { :pricked } else { :whole }
    }
  }

  claim if old world.is_unharmed() and used != :needle and used != :flame { world.is_unharmed() }

  // Only the flame warms the glass, and only a pipette lets a drop fall, of what it holds.
  claim if used != :flame { identical(world.warmth, old world.warmth) }
  claim if used.liquid is some(liquid) and old @steps_held % 10 == 0 {
    world.drops.size == old world.drops.size + 1
      and identical(world.drops[..old world.drops.size], old world.drops[..])
      and world.drops.last()?.solution == Solution { liquid, millimolar: @millimolar }
  } else {
    identical(world.drops, old world.drops)
  }

  Stroke { tool, place } = (@unused_press.take() else @held_stroke()) else return
  if tool.liquid is some(liquid) and @steps_held % steps_between_drops == 0 {
    world.drip(place, Solution { liquid, millimolar: @millimolar })
  }

  if tool == :needle { world.prick(place) }
  if tool == :flame { world.warm(place) }
  @steps_held += 1
}
