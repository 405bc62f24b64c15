import ./grid
import ./polygon { HalfPlane }
import ./skin { Chamber }

test "the quickest tap lets one drop fall, and holding lets three fall in a second" {
  var world = World(1), hand = Hand { tool: :syrup, millimolar: 250, place: grid.middle }
  hand.press()
  hand.lift()
  for _ in 0..30 { hand.step(edit world) }
  expect world.drops.map(drop => drop.solution) == [Solution { liquid: :syrup, millimolar: 250 }]

  hand.press()
  for _ in 0..30 { hand.step(edit world) }
  expect world.drops.size == 4
}

test "only the needle and the flame break cells" {
  var world = World(1)
  var hand = Hand { tool: Tool.all[each(0..6)], millimolar: 1000, place: grid.middle }
  hand.press()
  for _ in 0..60 {
    hand.step(edit world)
    world.step()
  }

  expect world.slide.cells.any(cell => cell.membrane != :whole) == (hand.tool is :needle | :flame)
}

test "a tap counts with the tool and at the place where it was made" {
  var world = World(1), hand = Hand { tool: each(Tool.look, Tool.needle), place: grid.middle }
  expected = if hand.tool == :needle { world.cell_at(grid.middle) } else { none }
  hand.press()
  hand.lift()
  (hand.tool, hand.place) = (:needle, grid.middle / 2.0)
  for _ in 0..2 { hand.step(edit world) }
  for id, cell in world.slide.cells { expect (cell.membrane == :pricked) == (expected == id) }
}

type Gesture = press | lift | move(u8, u8) | step | swap_tool

// Whether any part of a line is at least this far inside a cell. It's clipped, and not sampled.
fn reaches(line: [Vec2], chamber: Chamber, depth: F32) -> Bool {
  var inside: List<Vec2> = line
  for side in chamber.sides {
    inside = polygon.clip(inside, HalfPlane { ..side, offset: side.offset + depth })
  }

  not inside.is_empty()
}

// A line that only grazes a wall may go either way.
test "the needle breaks the cells that it's drawn through, whenever the steps come" (
  gestures: List<Gesture>,
) {
  var world = World(1), hand = Hand { tool: :needle, place: grid.middle }
  var lines = List<List<Vec2>>(), at = grid.middle, is_in = false
  for gesture in gestures + [Gesture.step] {
    from = at
    match gesture {
      :press => {
        hand.press()
        is_in = hand.tool == :needle
      }
      :lift | :swap_tool => {
        hand.lift()
        is_in = false
        if gesture == :swap_tool {
          hand.tool = if hand.tool == :needle { :water } else { :needle }
        }
      }
      :move(x, y) => {
        at = shading.vec2(F32(x), F32(y)) * 0.6 - 4.0
        hand.move_to(at)
      }
      :step => hand.step(edit world)
    }

    if is_in { lines.push([from, at]) }
  }

  for site in world.sites {
    if world.slide.cells[site.id].membrane == :whole {
      expect not lines.any(line => reaches(line, site.chamber, 0.3))
    } else {
      expect lines.any(line => reaches(line, site.chamber, 0))
    }
  }
}
