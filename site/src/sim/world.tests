import shading { vec2 }
import ../rules/cell { Cell }

const left_edge = vec2(4, 52)
const near = vec2(24, 52)
const far = vec2(120, 52)
const brine = Solution { liquid: :brine, millimolar: 600 }
const water = Solution { liquid: :water }

fn World.run(edit self, seconds: Int) {
  for _ in 0..seconds * steps_per_second { @step() }
}

// Drips three times a second at the left edge.
fn World.irrigate(edit self, solution: Solution, seconds: Int) {
  for step in 0..seconds * steps_per_second {
    if step % 10 == 0 { @drip(left_edge, solution) }
    @step()
  }
}

fn World.cell(self, place: Vec2) -> Cell {
  @slide.cells[@cell_at(place) else panic("no cell is there")]
}

fn World.percent_full(self, place: Vec2) -> Int {
  @cell(place).sap.water * 100 / @cell(place).capacity
}

test "cells in pure water stay as they are" {
  var world = World(1)
  world.run(2)
  expect world.slide.cells == World(1).slide.cells
}

test "brine shrinks the nearest cells first, and rinsing plumps them up" {
  var world = World(1)
  world.irrigate(brine, 7)
  expect world.percent_full(near) < 60
  expect world.percent_full(far) > 105

  world.irrigate(water, 14)
  expect world.percent_full(near) > 100
  expect world.slide.in_bath().pigment == 0
}

test "syrup shrinks a cell less than brine does, mole for mole" {
  var salted = World(1), sugared = World(1)
  salted.irrigate(brine, 6)
  sugared.irrigate(Solution { liquid: :syrup, millimolar: 600 }, 6)
  expect salted.percent_full(near) + 10 < sugared.percent_full(near) < 90
}

test "the paper soaks up as much as was dripped" {
  var world = World(1)
  before = world.slide.supplied.water
  world.irrigate(water, 3)
  world.run(8)
  expect 90 <= world.slide.blotted.water * 100 / (world.slide.supplied.water - before) <= 110
}
