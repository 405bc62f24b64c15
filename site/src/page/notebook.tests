import ../sim/grid

test "the history is the watched cell's latest 200 readings, oldest first" {
  var world = World(1), notes = Notebook(world), seen = List<Int>()
  id = world.cell_at(grid.middle) else panic("no cell is there")
  world.prick(grid.middle)
  for _ in 0..203 {
    world.step()
    notes.record(world)
    seen.push(percent_full(world.slide.cells[id]))
  }

  expect notes.history().all(percent => percent > 100)
  expect notes.watch(world, grid.middle) and not notes.watch(world, vec2(1, 1))
  expect notes.history() == seen[3..] and seen[3] > seen[4] and seen[202] < 20
}
