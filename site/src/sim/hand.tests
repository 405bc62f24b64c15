import ./grid

test "the quickest tap lets one drop fall, and holding lets three fall in a second" {
  var world = World(1), hand = Hand { tool: :syrup, millimolar: 250, place: grid.middle }
  hand.press()
  hand.lift()
  for _ in 0..30 { hand.step(edit world) }
  expect world.drops.map(drop => drop.solution) == [Solution { liquid: :syrup, millimolar: 250 }]

  hand.press()
  for _ in 0..30 { hand.step(edit world) }
  expect world.drops.size == 4
}

test "only the needle and the flame break cells" {
  var world = World(1)
  var hand = Hand { tool: Tool.all[each(0..6)], millimolar: 1000, place: grid.middle }
  hand.press()
  for _ in 0..60 {
    hand.step(edit world)
    world.step()
  }

  expect world.slide.cells.any(cell => cell.membrane != :whole) == (hand.tool is :needle | :flame)
}

test "a tap counts with the tool and at the place where it was made" {
  var world = World(1), hand = Hand { tool: each(Tool.look, Tool.needle), place: grid.middle }
  expected = if hand.tool == :needle { world.cell_at(grid.middle) } else { none }
  hand.press()
  hand.lift()
  (hand.tool, hand.place) = (:needle, grid.middle / 2.0)
  for _ in 0..2 { hand.step(edit world) }
  for id, cell in world.slide.cells { expect (cell.membrane == :pricked) == (expected == id) }
}
