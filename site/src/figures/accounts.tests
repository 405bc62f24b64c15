import ../rules/cell { Cell }

fn Account.line(self) -> Text {
  "{@substance} {@supplied} {@in_cells} {@in_bath} {@on_paper} {@missing}"
}

// Each cell has 1,080,000 units of water and 6,048 of sugar. One spills half of its sap, and the
// paper then takes a quarter of the bath.
test "the ledger follows a broken cell's sap, and a drop of brine, onto the paper" {
  var slide = Slide(1)
  slide.mount(Cell(1_000_000, 80_000, 800))
  slide.mount(Cell(1_000_000, 80_000, 500))
  slide.drip(0, Mix { water: 1_000_000, salt: 10_000 })
  slide.prick(0)
  slide.bleed(0, 0, 500_000)
  slide.blot(0, 250_000)
  expect accounts_of(slide).map(row => row.line()) == [
    "Water 3,160,000 1,620,000 1,155,000 385,000 0",
    "Salt 10,000 0 7,500 2,500 0",
    "Sugar 12,096 9,072 2,268 756 0",
    "Pigment 1,300 900 300 100 0",
  ]
}
