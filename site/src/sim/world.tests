import shading { vec2 }
import ../figures/accounts { accounts_of }
import ../figures/readings
import ../rules/cell { Cell, Membrane }
import ../tests/helpers/balance_model { final_water }
import ./paper { Edge }

const left_edge = vec2(4, 52)
const near = vec2(24, 52)
const far = vec2(120, 52)
const brine = Solution { liquid: :brine, millimolar: 600 }
const syrup = Solution { liquid: :syrup, millimolar: 400 }
const water = Solution { liquid: :water }

fn World.run(edit self, seconds: Int) {
  for _ in 0..seconds * steps_per_second { @step() }
}

// Drips three times a second, as a held pipette does.
fn World.irrigate(edit self, solution: Solution, seconds: Int, at: Vec2 = left_edge) {
  for step in 0..seconds * steps_per_second {
    if step % 10 == 0 { @drip(at, solution) }
    @step()
  }
}

fn World.cell(self, place: Vec2) -> Cell {
  @slide.cells[@cell_at(place) else panic("no cell is there")]
}

fn World.percent_full(self, place: Vec2) -> Int {
  @cell(place).sap.water * 100 / @cell(place).capacity
}

test "cells in pure water stay as they are" {
  var world = World(1)
  world.run(2)
  expect world.slide.cells == World(1).slide.cells
}

test "brine shrinks the nearest cells first, and rinsing plumps them up" {
  var world = World(1)
  world.irrigate(brine, 7)
  expect world.percent_full(near) < 60
  expect world.percent_full(far) > 105

  world.irrigate(water, 14)
  expect world.percent_full(near) > 100
  expect world.slide.in_bath().pigment == 0
}

test "syrup shrinks a cell less than brine does, mole for mole" {
  var salted = World(1), sugared = World(1)
  salted.irrigate(brine, 6)
  sugared.irrigate(Solution { liquid: :syrup, millimolar: 600 }, 6)
  expect salted.percent_full(near) + 10 < sugared.percent_full(near) < 90
}

// Each cell is judged by the sugar and the capacity that it began with.
fn World.expect_balance(self, fresh: [Cell], solution: Solution, within: F64 = 0.0002) {
  for id, cell in @slide.cells {
    if cell.membrane != :whole { continue }
    expect (F64(cell.sap.water) / final_water(fresh[id], solution) - 1.0).abs() < within
  }
}

// The brine pulls every cell from its wall. The syrup is weak, so every wall still pushes.
test "every unbroken cell settles at its balance in one solution, and again when it's rinsed" {
  set_time_limit(10m)
  solution = each(brine, Solution { liquid: :syrup, millimolar: 200 })
  var world = World(3)
  fresh = world.slide.cells
  world.prick(grid.middle)

  world.irrigate(solution, 90)
  world.expect_balance(fresh, solution)
  stretched = world.slide.cells.count(cell => cell.sap.water > cell.capacity)
  expect stretched == if solution == brine { 0 } else { fresh.size - 1 }

  world.irrigate(water, 90)
  world.expect_balance(fresh, water)
  expect world.count(:whole) == fresh.size - 1
}

test "syrup at the middle of the top or the bottom does what it does at the left" {
  set_time_limit(10m)
  var world = World(1)
  world.irrigate(syrup, 120, at: each(vec2(72, 4), vec2(72, 100), left_edge))
  [turgid, _, plasmolyzed, broken] =
    readings.census(world.slide.cells).map(tally => tally.count) else panic("a count is missing")
  expect turgid == 0 and 47 <= plasmolyzed <= 49 and broken == 0
}

// Holds a pipette over a fresh slide for two minutes.
fn expect_skin_reached(number: Int, solution: Solution, at: Vec2) {
  var world = World(number)
  fresh = world.slide.cells
  world.irrigate(solution, 120, at: at)
  world.expect_balance(fresh, solution, within: 0.1)
}

// Places all round the coverslip, about 24 squares apart.
fn rim() -> List<Vec2> {
  var places = List<Vec2>()
  for x in 0..=144 by 24 { places += [vec2(F32(x), 4), vec2(F32(x), 100)] }
  for y in 26..=78 by 26 { places += [vec2(4, F32(y)), vec2(140, F32(y))] }
  places
}

// Each place has a slide of its own. Syrup is the slower to settle, so it gets most of them.
test "a pipette that's held anywhere along any edge reaches every cell" {
  set_time_limit(20m)
  k = each(0..rim().size)
  expect_skin_reached(k + 1, if k % 3 == 0 { brine } else { syrup }, rim()[k])
}

// The slowest cell is in a far corner, and the slowest drip is just outside the middle third. These
// were the slowest slides that a search of 500 found, one for each corner.
test "syrup from just outside the middle third reaches the farthest corner" {
  set_time_limit(10m)
  (number, place) =
    each((199, vec2(96.1, 100)), (357, vec2(96.1, 4)), (400, vec2(47.9, 100)), (494, vec2(47.9, 4)))
  expect_skin_reached(number, syrup, place)
}

test "each drop sends the paper across the slide, even one that's beside the coverslip" {
  var world = World(1)
  for (place, edge) in [
    (vec2(47, 4), Edge.right),
    (vec2(48, 4), Edge.bottom),
    (vec2(96, 100), Edge.top),
    (vec2(97, 100), Edge.left),
    (vec2(72, 52), Edge.bottom),
    (vec2(72, 109), Edge.top),
    (vec2(-5, -5), Edge.right),
    (vec2(72, -5), Edge.bottom),
    (vec2(149, 52), Edge.left),
  ] {
    world.drip(place, water)
    expect world.paper.edge == edge
  }
}

test "brine from above the coverslip runs in at the top, and reaches every cell" {
  set_time_limit(10m)
  var above = World(1), inside = World(1)
  fresh = above.slide.cells
  above.irrigate(brine, 1, at: vec2(72, -5))
  inside.irrigate(brine, 1, at: vec2(72, 4))
  expect above.slide == inside.slide

  above.irrigate(brine, 119, at: vec2(72, -5))
  above.expect_balance(fresh, brine, within: 0.1)
  expect readings.census(above.slide.cells).map(tally => tally.count) == [0, 0, 67, 0]
}

test "a rinse from the bottom washes pigment onto the paper, and the ledger adds up" {
  set_time_limit(10m)
  var world = World(1)
  world.prick(vec2(72, 52))
  world.irrigate(water, 60, at: vec2(72, 100))
  expect world.paper.edge == :top and world.slide.blotted.pigment > world.slide.in_bath().pigment

  rows = accounts_of(world.slide)
  expect rows[3].on_paper == world.slide.blotted.pigment.with_commas()
  expect rows.map(row => row.missing) == ["0", "0", "0", "0"]
}

test "the paper soaks up as much as was dripped" {
  var world = World(1)
  before = world.slide.supplied.water
  world.irrigate(water, 3)
  world.run(8)
  expect 90 <= world.slide.blotted.water * 100 / (world.slide.supplied.water - before) <= 110
}

fn World.count(self, membrane: Membrane) -> Int {
  @slide.cells.count(cell => cell.membrane == membrane)
}

test "a pricked cell bleeds among its neighbors, which keep their own pigment" {
  var world = World(1)
  before = world.cell(grid.middle).sap.pigment
  world.prick(grid.middle)
  world.run(8)
  expect world.count(:pricked) == 1
  expect world.cell(grid.middle).sap.pigment < before / 10
  expect world.slide.in_bath().pigment == before - world.cell(grid.middle).sap.pigment

  stained = world.sites.count(
    site => site.chamber.squares.sum(square => world.slide.squares[square].pigment) > before / 50
  )
  expect stained >= 3
}

test "a needle that misses the skin breaks nothing" {
  var world = World(1)
  world.prick(each(vec2(1, 1), vec2(-500, 52)))
  expect world.count(:whole) == world.sites.size
}

test "a brief flame is harmless, and a longer one scalds the cells above it" {
  var world = World(1)
  for step in 0..60 {
    world.warm(near)
    world.step()
    if step == 15 { expect world.count(:scalded) == 0 }
  }

  expect world.cell(near).membrane == :scalded
  expect world.count(:scalded) < 10
  expect world.slide.squares[grid.square_at(near)].pigment > 0

  world.run(12)
  expect world.warmth.hottest([grid.square_at(near)]) < 25
}

test "the books balance, and the film settles, after everything is done at once" {
  var world = World(2)
  for step in 0..90 {
    place = vec2(shading.random(step), shading.random(step + 100)) * grid.size
    world.drip(vec2(-9, -9), Solution { liquid: :brine, millimolar: 1000 })
    world.drip(place, Solution { liquid: :syrup, millimolar: 1000 })
    if step % 9 == 0 { world.prick(place) }
    world.warm(far)
    world.step()
  }

  world.run(20)
  var found = world.slide.in_cells()
  found.add(world.slide.in_bath())
  found.add(world.slide.blotted)
  expect found == world.slide.supplied
  expect world.slide.squares.all(liquid => grid.depth / 2 < liquid.water < grid.depth * 3 / 2)
}

test "the specks ride from the pipette toward the paper" {
  var world = World(1)
  world.irrigate(water, 3)
  before = world.specks
  world.step()
  var rightward = 0
  for k, speck in world.specks {
    if speck.place.x > before[k].place.x { rightward += 1 }
  }

  expect rightward > before.size * 8 / 10
}

test "a slide's cells are the same, whether or not they're mounted" {
  number = each(1, 2, 187, 1_000_000)
  expect fresh_cells(number) == World(number).slide.cells
}
