import ../sim/grid

test "the history is the watched cell's latest 200 readings, oldest first" {
  var world = World(1), watch = CellWatch(world), seen = List<Int>()
  id = world.cell_at(grid.middle) else panic("no cell is there")
  world.prick(grid.middle)
  for _ in 0..203 {
    world.step()
    watch.record(world)
    seen.push(percent_full(world.slide.cells[id]))
  }

  expect watch.history().all(percent => percent > 100)
  expect watch.turn_to(world, grid.middle) and not watch.turn_to(world, vec2(1, 1))
  expect watch.history() == seen[3..] and seen[3] > seen[4] and seen[202] < 20
}
