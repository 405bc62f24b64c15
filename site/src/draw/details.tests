import ../sim/drop { Solution }
import ../sim/world { World }

// Drips on the middle cell, and then counts the darts that leave it and those that enter it.
fn darts_after(edit world: World, solution: Solution, steps: Int) -> (Int, Int) {
  site = world.cell_at(grid.middle) else panic("no cell is there")
  center = world.sites[site].chamber.center
  for step in 0..steps {
    if step % 5 == 0 { world.drip(center, solution) }
    world.step()
  }

  darts = crossings(world.sites[site], world.slide, 0)
  (
    darts.count(dart => (dart.to - dart.from).dot(dart.to - center) > 0.0),
    darts.count(dart => (dart.to - dart.from).dot(dart.to - center) < 0.0),
  )
}

test "darts leave a cell in brine, and enter it as it's rinsed" {
  var world = World(1)
  expect darts_after(edit world, Solution { liquid: :water }, 10) == (0, 0)
  expect darts_after(edit world, Solution { liquid: :brine, millimolar: 600 }, 70) == (12, 0)
  expect darts_after(edit world, Solution { liquid: :water }, 50) == (0, 12)
}

test "threads show only once a cell has shrunk, and reach to its wall" {
  var world = World(1)
  id = world.cell_nearest(grid.middle)
  expect threads(world.sites[id]).is_empty()

  _ = darts_after(edit world, Solution { liquid: :brine, millimolar: 1000 }, 90)
  (tied, sides) = (threads(world.sites[id]), world.sites[id].chamber.sides)
  expect tied.size >= 3
  expect tied.all(thread => sides.any(side => side.depth_of(thread.to) < 0.31))
}
