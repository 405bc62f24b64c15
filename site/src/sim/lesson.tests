import ../figures/readings
import ../rules/condition { Condition }

fn Lesson.play_until(edit self, edit world: World, scenes_done: Int) {
  while @scenes_done < scenes_done {
    @step(edit world)
    world.step()
  }
}

fn count(world: World, condition: Condition) -> Int {
  readings.census(world.slide.cells)[Int(condition)].count
}

test "the lesson shows what its captions say" {
  set_time_limit(3m)
  var lesson = Lesson(), world = World(1)
  lesson.play_until(edit world, 2)
  expect count(world, :plasmolyzed) > world.sites.size / 2

  lesson.play_until(edit world, 4)
  expect count(world, :turgid) == world.sites.size

  lesson.play_until(edit world, 5)
  expect count(world, :plasmolyzed) > 5 and count(world, :broken) == 0
  expect world.paper.edge == :top

  lesson.play_until(edit world, 6)
  expect count(world, :broken) == 1

  lesson.play_until(edit world, 8)
  expect count(world, :broken) > 1 and world.slide.blotted.pigment > world.slide.in_bath().pigment
  expect lesson.scene() is none
}

// Only the hand is stepped, since nothing else decides what's pricked.
fn pricked_on(number: Int) -> Int {
  var lesson = Lesson(), world = World(number)
  while lesson.scenes_done < 6 { lesson.step(edit world) }
  count(world, :broken)
}

test "the lesson pricks one cell on each slide of a school day" {
  set_time_limit(3m)
  expect List.filled_by(250, k => k + 1).filter(number => pricked_on(number) != 1) == []
}
