fn poured(solution: Solution) -> Mix {
  var slide = Slide(grid.square_count), drop = Drop { place: grid.middle, solution }
  for _ in 0..60 { drop.step(edit slide) }
  slide.supplied
}

// A patch's weights add up to a third of its area, so ten steps pour 3.4 * 81 * pi / 3 depths.
test "a drop has the same water whatever is in it, and is as strong as its label says" {
  plain = poured(Solution { liquid: :water, millimolar: 555 })
  expect plain == Mix { water: plain.water } and plain.water / grid.depth == 288

  // That's one unit in a hundred, less what's rounded off in each of the 256 squares in each step.
  brine = poured(Solution { liquid: :brine, millimolar: 555 })
  expect brine == Mix { ..plain, salt: brine.salt }
  expect 0 <= plain.water / 100 - brine.salt < 2560
  expect poured(Solution { liquid: :syrup, millimolar: 555 }) == Mix { ..plain, sugar: brine.salt }
}
