// A hand that holds one tool over the slide.
import shading { Vec2 }
import ../rules/slide { has_same_cells }
import ./drop { Liquid, Solution }
import ./warmth { Warmth }
import ./world { World }

pub const steps_between_drops = 10

// A scratch is a line of pricks, which are closer together than a wall is thick.
const pricks_per_square = 4.0

pub table Tool | liquid: Liquid? {
  brine        | :brine
  syrup        | :syrup
  water        | :water
  needle       | none
  flame        | none
  look         | none
}

// One use of a tool.
data Stroke { tool: Tool, place: Vec2 }

// `place` is none while the hand is away from the slide. `scratch` is everywhere that the needle
// has been pressed or dragged since the last step.
pub type Hand {
  pub tool: Tool = :brine,
  pub millimolar: Size = 600,
  pub readonly place: Vec2? = none,
  pub readonly is_down: Bool = false,
  pub readonly steps_held: Size = 0,
  unused_press: Stroke? = none,
  scratch: List<Vec2> = [],
}

pub fn Hand.new() -> Hand {
  claim result.is_idle() and not result.is_down

  Hand {}
}

// A press counts even if it's let go before the next step, which may be a long way off if the slide
// is paused. So it keeps the tool and the place that it was made with.
pub fn Hand.press(edit self) {
  claim @next_tool() == if @place is none { Tool.look } else { @tool }
  claim identical(@next_place(), @place) and @is_down and @steps_held == 0
  claim if @tool == :needle and @place is some(place) {
    identical(@scratch[..], old @scratch + [place])
  } else {
    identical(@scratch, old @scratch)
  }

  (@is_down, @steps_held) = (true, 0)
  @unused_press = @held_stroke()
  if @tool == :needle and @place is some(place) { @scratch.push(place) }
}

pub fn Hand.move_to(edit self, place: Vec2) {
  claim identical(self, Hand { ..old self, place, scratch: @scratch })
  claim if @is_down and @tool == :needle and old @place is some(from) {
    identical(@scratch[..], old @scratch + places_between(from, place) + [place])
  } else {
    identical(@scratch, old @scratch)
  }

  if @is_down and @tool == :needle and @place is some(from) {
    @scratch += places_between(from, place)
    @scratch.push(place)
  }

  @place = place
}

fn places_between(from: Vec2, to: Vec2) -> List<Vec2> {
  count = ((to - from).length() * pricks_per_square).ceil().to_int_clamped()
  List.filled_by(count, k => from.mix(to, (F32(k) + 0.5) / F32(count)))
}

pub fn Hand.lift(edit self) {
  claim identical(self, Hand { ..old self, is_down: false })

  @is_down = false
}

// Takes the hand off the slide. It may still be down, but uses no tool until it has a place again,
// and scratches nothing on the way there.
pub fn Hand.leave(edit self) {
  claim identical(self, Hand { ..old self, place: none })

  @place = none
}

// Lifts the hand, and forgets a press that hasn't been used yet.
pub fn Hand.withdraw(edit self) {
  claim not @is_down and @is_idle()

  (@is_down, @unused_press, @scratch) = (false, none, [])
}

fn Hand.held_stroke(self) -> Stroke? {
  if @is_down { Stroke { tool: @tool, place: try @place } } else { none }
}

// The tool that the next step uses, and where. A hand that isn't pressing is only looking.
spec fn Hand.next_tool(self) -> Tool {
  @unused_press?.tool else if @is_down and @place is not none { @tool } else { :look }
}

spec fn Hand.next_place(self) -> Vec2? {
  if @unused_press is some(press) { press.place } else { @place }
}

spec fn Hand.is_idle(self) -> Bool { @next_tool() == :look and @scratch.is_empty() }

// Whether the hand is holding a pipette down at a place, and has nothing else left to do.
pub spec fn Hand.is_dripping(self, solution: Solution, place: Vec2) -> Bool {
  @tool.liquid == solution.liquid
    and @millimolar == solution.millimolar
    and @is_down
    and @next_tool() == @tool
    and @scratch.is_empty()
    and identical(@place, some(place))
    and identical(@next_place(), some(place))
}

pub fn Hand.step(edit self, edit world: World) {
  spec used = old @next_tool()

  // Looking changes nothing, and a press that's been let go counts only once.
  claim if old @is_idle() { identical(world, old world) }
  claim @tool == old @tool and @scratch.is_empty() and (old @is_down or @is_idle())

  // No tool adds or moves a unit by itself. That's left to the world's step.
  claim world.slide.supplied == old world.slide.supplied
    and world.slide.squares == old world.slide.squares
  claim has_same_cells(old world.slide, world.slide)
  claim every id in 0..world.slide.cells.size {
    world.slide.cells[id].sap == old world.slide.cells[id].sap
  }

  // The needle breaks each cell that it's been in, and no other cell breaks.
  claim every id in 0..world.slide.cells.size {
    if old world.slide.cells[id].membrane == :whole {
      is_hit = any place in old @scratch { old world.cell_at(place) == id }
      world.slide.cells[id].membrane == if is_hit { :pricked } else { :whole }
    }
  }

  claim if old world.is_unharmed() and old @scratch.is_empty() and used != :flame {
    world.is_unharmed()
  }

  // Only the flame warms the glass, and only a pipette lets a drop fall, of what it holds.
  claim if used == :flame {
    Warmth.hold_flame called
  } else {
    identical(world.warmth, old world.warmth)
  }

  claim if used.liquid is some(liquid) and old @steps_held % 10 == 0 {
    world.drops.size == old world.drops.size + 1
      and identical(world.drops[..old world.drops.size], old world.drops[..])
      and world.drops.last()?.solution == Solution { liquid, millimolar: @millimolar }
      and world.drops.last()?.age == 0
  } else {
    identical(world.drops, old world.drops)
  }

  // Each is used where the hand is, and a held pipette drips at every tenth step.
  claim before World.drip(_, place, _) { identical(some(place), old @next_place()) }
  claim before Warmth.hold_flame(_, place) { identical(some(place), old @next_place()) }
  claim @is_down == old @is_down and (used == :look or @steps_held == old @steps_held + 1)

  for done, place in replace(edit @scratch, []) {
    invariant every id in 0..world.slide.cells.size {
      if old world.slide.cells[id].membrane == :whole {
        is_hit = any earlier in (old @scratch)[..done] { old world.cell_at(earlier) == id }
        world.slide.cells[id].membrane == if is_hit { :pricked } else { :whole }
      }
    }

    prove world.cell_at(place) == (old world).cell_at(place)
    world.prick(place)
  }

  Stroke { tool, place } = (@unused_press.take() else @held_stroke()) else return
  if tool.liquid is some(liquid) and @steps_held % steps_between_drops == 0 {
    world.drip(place, Solution { liquid, millimolar: @millimolar })
  }

  if tool == :flame { world.warm(place) }
  @steps_held += 1
}
