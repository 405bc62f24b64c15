fn wet_slide() -> Slide {
  var slide = Slide(2)
  slide.mount(Cell(1_000_000, 80_000, 800))
  slide.drip(0, Mix { water: 1_000_000, salt: 10_000 })
  slide.drip(1, Mix { water: 1_000_000 })
  slide
}

test "trading equal shares spreads the salt, and leaves the water level" {
  var slide = wet_slide()
  slide.trade(0, 1, 100_000, 100_000)
  expect slide.squares
    == [Mix { water: 1_000_000, salt: 9000 }, Mix { water: 1_000_000, salt: 1000 }]
}

// The wall's pressure cancels the sap's strength, so the brine pulls with all of its 20,000.
test "a cell gives its water to the square that it's soaking in" {
  var slide = wet_slide()
  slide.soak(0, 0)
  expect slide.squares.map(square => square.water) == [1_060_000, 1_000_000]
  expect slide.in_cells().water == 1_020_000
}

test "spilled pigment can be followed from the cell to the paper" {
  var slide = wet_slide()
  slide.prick(0)
  slide.bleed(0, 0, 500_000)
  slide.trade(0, 1, 500_000, 0)
  slide.blot(1, 250_000)
  expect (slide.in_cells().pigment, slide.in_bath().pigment, slide.blotted.pigment)
    == (400, 350, 50)
  expect slide.supplied.pigment == 800
}
