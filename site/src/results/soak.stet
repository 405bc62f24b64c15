// Drips one solution until the slide has settled. It uses a hand, just as the student does.
import shading { vec2 }
import ../rules/balance { is_settled }
import ../rules/cell { Cell }
import ../sim/drop { Liquid, Solution }
import ../sim/hand { Hand, Tool }
import ../sim/world { SlideNumber, World, steps_per_second }
import ./row { Row, has_settled }

const place = vec2(4, 52)

// The slowest soak that's been found takes about half of this.
const most_steps = 5 * 60 * steps_per_second

pub type Ending = settled(Row) | all_broken | out_of_time

pub data Progress { settled: Int = 0, unbroken: Int = 0 }

pub type Soak { pub readonly solution: Solution, pub readonly hand: Hand }
  claim @hand.is_dripping(@solution, vec2(4, 52))

  // It drips for five minutes at most.
  claim @hand.steps_held <= 9000

pub fn Soak.new(solution: Solution) -> Soak {
  claim result.solution == solution and result.hand.steps_held == 0

  var hand = Hand()
  (hand.tool, hand.millimolar) = (pipette_of(solution.liquid), solution.millimolar)
  hand.move_to(place)
  hand.press()
  Soak { solution, hand }
}

table pipette_of(liquid: Liquid) -> Tool {
  :water => :water
  :brine => :brine
  :syrup => :syrup
}

pub fn Soak.progress(self, cells: [Cell]) -> Progress {
  milliosmoles = @solution.milliosmoles()
  Progress {
    settled: cells.count(cell => cell.membrane == :whole and is_settled(cell, milliosmoles)),
    unbroken: cells.count(cell => cell.membrane == :whole),
  }
}

// Either says how the soak has ended, or holds the pipette for one more step.
pub fn Soak.step(edit self, edit world: World, slide_number: SlideNumber) -> Ending? {
  spec cells = old world.slide.cells

  // There's a row as soon as the slide has settled, and it has the counts of that moment.
  claim (result is some(:settled(_))) == has_settled(cells, old @solution)
  claim if result is some(:settled(row)) { row.describes(slide_number, @solution, cells) }
  claim (result == :all_broken) == every cell in cells { cell.membrane != :whole }
  claim if result == :out_of_time { old @hand.steps_held == 9000 }

  // Until then, a drop of its solution falls at every tenth step.
  claim @solution == old @solution
  claim if result is none { @hand.steps_held == old @hand.steps_held + 1 }
  claim if result is none and old @hand.steps_held % 10 == 0 {
    world.drops.size == old world.drops.size + 1 and world.drops.last()?.solution == @solution
  } else {
    identical(world.drops, old world.drops)
  }

  claim before World.drip(_, at, _) { identical(at, vec2(4, 52)) }

  // It breaks no cell, and doesn't warm the glass.
  claim world.slide.cells.size == cells.size and identical(world.warmth, old world.warmth)
  claim every id in 0..cells.size { world.slide.cells[id].membrane == cells[id].membrane }

  Progress { settled, unbroken } = @progress(world.slide.cells)
  if unbroken == 0 { return :all_broken }
  if settled == unbroken {
    return :settled(Row(slide_number, @solution, world.slide.cells))
  }

  if @hand.steps_held == most_steps { return :out_of_time }
  @hand.step(edit world)
  none
}
