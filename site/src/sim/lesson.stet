// A demonstration that plays until the student takes over. It uses a hand, just as the student
// does.
import shading { Vec2, vec2 }
import ../sim/hand { Hand, Tool }
import ../sim/world { World, steps_per_second }

// In each scene, the hand first takes this long to reach its place.
const reaching_steps = 45

// The tool is held down for `working` seconds, and the scene goes on for `watching` more.
pub data Scene {
  tool: Tool,
  place: Vec2,
  working: Int,
  watching: Int,
  is_close_up: Bool = false,
  caption: Text,
}

const left_edge = vec2(4, 52)
pub const close_up = vec2(32, 52)

const scenes: List<Scene> = [
  Scene {
    tool: :brine,
    place: left_edge,
    working: 4,
    watching: 0,
    caption: "Brine runs in at one edge, and the paper draws it across the onion skin.",
  },
  Scene {
    tool: :brine,
    place: left_edge,
    working: 9,
    watching: 1,
    is_close_up: true,
    caption: "Water (blue) leaves for the brine. The sap pulls away from the wall, and its purple deepens.",
  },
  Scene {
    tool: :water,
    place: left_edge,
    working: 13,
    watching: 0,
    is_close_up: true,
    caption: "Now rinse. Once the sap is stronger than the bath, water goes back in.",
  },
  Scene {
    tool: :water,
    place: left_edge,
    working: 26,
    watching: 1,
    caption: "Each cell swells until its wall pushes back as hard as its sap pulls.",
  },
  Scene {
    tool: :syrup,
    place: vec2(80, 100),
    working: 8,
    watching: 4,
    caption: "Sugar draws water out too, but only half as hard as salt.",
  },
  Scene {
    tool: :needle,
    place: vec2(82, 78),
    working: 1,
    watching: 8,
    caption: "Pigment can't cross a whole membrane. Prick one, and it bleeds among its neighbors.",
  },
  Scene {
    tool: :flame,
    place: vec2(100, 30),
    working: 3,
    watching: 6,
    caption: "Heat ruins membranes too.",
  },
  Scene {
    tool: :water,
    place: vec2(140, 52),
    working: 22,
    watching: 4,
    caption: "Rinsing washes the spilled pigment onto the paper. The broken cells stay empty.",
  },
]

pub type Lesson { pub readonly hand: Hand, scenes_done: Int = 0, steps: Int = 0 }

pub fn Lesson.new() -> Lesson { Lesson { hand: Hand() } }

// This is none once the lesson is over.
pub fn Lesson.scene(self) -> Scene? { scenes.get(@scenes_done) }

pub fn Lesson.step(edit self, edit world: World) {
  scene = @scene() else return
  @steps += 1
  @hand.tool = scene.tool
  worked = @steps - reaching_steps
  from = @hand.place else vec2(-10, 0)
  @hand.move_to(if worked < 0 { from.mix(scene.place, 0.12) } else { scene.place })

  if worked == 0 { @hand.press() }
  if worked == scene.working * steps_per_second { @hand.lift() }
  @hand.step(edit world)
  if worked == (scene.working + scene.watching) * steps_per_second {
    (@scenes_done, @steps) = (@scenes_done + 1, 0)
  }
}
