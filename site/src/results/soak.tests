import ../sim/grid
import ../sim/world { fresh_cells }
import ../tests/helpers/balance_model { final_water }
import ./possible

fn sugar(millimolar: Size) -> Solution { Solution { liquid: :syrup, millimolar } }

fn brine(millimolar: Size) -> Solution { Solution { liquid: :brine, millimolar } }

// The slider has a strength even when water is lit.
const water = Solution { liquid: :water, millimolar: 600 }

// How far the least settled of the unbroken cells has to go, as a part of what it ends with.
fn worst_error(world: World, solution: Solution) -> F64 {
  var worst = 0.0
  for cell in world.slide.cells {
    if cell.membrane != :whole { continue }
    worst = max(worst, (F64(cell.sap.water) / final_water(cell, solution) - 1.0).abs())
  }

  worst
}

// Soaks as the page does, and returns the row and the seconds that it took. A file could
// always have that row. The rules round the balance to a whole unit, so they may differ from
// `final_water` by that much.
fn soak_in(edit world: World, solution: Solution, slide: SlideNumber = 1) -> (Row, Int) {
  var soak = Soak(solution)
  loop {
    error = worst_error(world, solution)
    if soak.step(edit world, slide) is some(ending) {
      :settled(row) = ending else panic("it ended with no row")
      expect error < 0.001_000_1 and row.liquid == solution.liquid
      expect row.millimolar == if solution == water { 0 } else { solution.millimolar }
      possible.check(row, fresh_cells(row.slide))
      return (row, soak.hand.steps_held / steps_per_second)
    }

    expect error > 0.000_999_9
    world.step()
  }
}

fn counts(row: Row) -> Text { "{row.turgid} {row.limp} {row.plasmolyzed} {row.broken}" }

test "0.40 sugar plasmolyzes 48 cells in about two minutes, and water plumps them all up" {
  set_time_limit(10m)
  var world = World(1)
  world.drip(vec2(140, 52), water)
  (row, seconds) = soak_in(edit world, sugar(400))
  expect counts(row) == "0 19 48 0" and 100 <= seconds <= 140 and world.paper.edge == :right
  expect counts(soak_in(edit world, water).0) == "67 0 0 0"
}

test "a soak drips just as a held pipette does" {
  var soaked = World(1), dripped = World(1), soak = Soak(brine(250)), hand = Hand()
  hand.millimolar = 250
  hand.move_to(vec2(4, 52))
  hand.press()
  for _ in 0..45 {
    expect soak.step(edit soaked, 1) is none
    hand.step(edit dripped)
    soaked.step()
    dripped.step()
  }

  expect soaked.slide == dripped.slide and soaked.slide.supplied.salt > 0
}

test "one soak can follow another with no rinse, and brine does what twice as much sugar does" {
  set_time_limit(10m)
  var world = World(1)
  for (solution, plasmolyzed) in [
    (sugar(380), 40), (sugar(340), 22), (brine(170), 22), (brine(190), 40),
  ] {
    (row, _) = soak_in(edit world, solution)
    expect (row.plasmolyzed, row.unbroken()) == (plasmolyzed, 67)
  }
}

test "another slide has counts of its own" {
  set_time_limit(10m)
  var world = World(2)
  (row, _) = soak_in(edit world, sugar(380), slide: 2)
  expect (row.plasmolyzed, row.unbroken()) == (40, 65)
}

test "broken cells are counted, and aren't waited for" {
  set_time_limit(10m)
  var world = World(1)
  for at in [vec2(72, 52), vec2(30, 24)] { world.prick(at) }
  expect counts(soak_in(edit world, sugar(400)).0) == "0 18 47 2"
}

// The slowest soaks leave the cells just slack, once the strongest brine has been washed out. Slide
// 43 was the slowest of 80 that were tried so, and the next two are the slowest to reach a corner.
test "a soak settles within three minutes, even after the strongest brine" {
  set_time_limit(10m)
  (number, solution) = each((43, brine(150)), (199, sugar(310)), (357, sugar(50)))
  var world = World(number)
  _ = soak_in(edit world, brine(1000), slide: number)
  expect soak_in(edit world, solution, slide: number).1 < 180
}

test "a soak settles within three minutes of a flood, a scratch and a flame, and breaks nothing" {
  set_time_limit(10m)
  var world = World(2)
  for step in 0..150 {
    anywhere = vec2(shading.random(step), shading.random(step + 200)) * grid.size
    world.drip(anywhere, brine(1000))
    world.drip(vec2(144, 104), sugar(1000))
    if step % 30 == 0 { world.prick(anywhere) }
    world.warm(vec2(24, 52))
    world.step()
  }

  broken = world.slide.cells.count(cell => cell.membrane != :whole)
  (row, seconds) = soak_in(edit world, sugar(320), slide: 2)
  expect seconds < 180 and row.broken == broken and broken > 5

  var found = world.slide.in_cells()
  found.add(world.slide.in_bath())
  found.add(world.slide.blotted)
  expect found == world.slide.supplied
}

test "a slide that has already settled is recorded at once" {
  var world = World(1)
  expect Soak(water).progress(world.slide.cells) == Progress { settled: 67, unbroken: 67 }
  (row, _) = soak_in(edit world, water)
  expect counts(row) == "67 0 0 0" and world.steps == 0 and world.drops.is_empty()
}

test "a soak ends with no row when its last cell breaks" {
  var world = World(1), soak = Soak(sugar(400))
  for center in world.sites.map(site => site.chamber.center) {
    expect soak.step(edit world, 1) is none
    world.prick(center)
  }

  expect soak.step(edit world, 1) == :all_broken
}

// The world isn't stepped, so it never settles.
test "a soak gives up after five minutes, with no row" {
  var world = World(1), soak = Soak(sugar(400))
  for _ in 0..300 * 30 { expect soak.step(edit world, 1) is none }
  expect soak.step(edit world, 1) == :out_of_time
}
