// A hand that holds one tool over the slide.
import shading { Vec2 }
import ./drop { Liquid, Solution }
import ./world { World }

pub const steps_between_drops = 10

pub table Tool | liquid: Liquid? {
  brine        | :brine
  syrup        | :syrup
  water        | :water
  needle       | none
  flame        | none
  look         | none
}

// `place` is none while the hand is away from the slide.
pub type Hand {
  pub tool: Tool = :brine,
  pub millimolar: Size = 600,
  pub place: Vec2? = none,
  pub readonly is_down: Bool = false,
  pub readonly steps_held: Size = 0,
  has_unused_press: Bool = false,
}

pub fn Hand.new() -> Hand { Hand {} }

// A press counts even if it's let go before the next step.
pub fn Hand.press(edit self) { (@is_down, @has_unused_press, @steps_held) = (true, true, 0) }

pub fn Hand.lift(edit self) { @is_down = false }

pub fn Hand.step(edit self, edit world: World) {
  if not replace(edit @has_unused_press, false) and not @is_down { return }
  place = @place else return
  if @tool.liquid is some(liquid) and @steps_held % steps_between_drops == 0 {
    world.drip(place, Solution { liquid, millimolar: @millimolar })
  }

  if @tool == :needle { world.prick(place) }
  if @tool == :flame { world.warm(place) }
  @steps_held += 1
}
