// Everything that's on the slide, in whole units. Other modules decide when and where things move,
// but they can only move them through these methods, so the rules hold whatever they decide.
import ./cell { Cell, is_osmosis, is_same_cell }
import ./mix { Mix, Share }

// `squares` is the film of liquid that bathes the cells. `supplied` is all that was ever put on the
// slide, and `blotted` is what the paper has soaked up.
pub type Slide {
  pub readonly squares: List<Mix>,
  pub readonly cells: List<Cell> = [],
  pub readonly supplied: Mix = Mix {},
  pub readonly blotted: Mix = Mix {},
}
  // Each substance is conserved to the unit.
  claim @supplied.water
    == @squares.sum(square => square.water) + @cells.sum(cell => cell.sap.water) + @blotted.water
  claim @supplied.salt
    == @squares.sum(square => square.salt) + @cells.sum(cell => cell.sap.salt) + @blotted.salt
  claim @supplied.sugar
    == @squares.sum(square => square.sugar) + @cells.sum(cell => cell.sap.sugar) + @blotted.sugar
  claim @supplied.pigment
    == @squares.sum(square => square.pigment)
      + @cells.sum(cell => cell.sap.pigment)
      + @blotted.pigment

  // The pigment that's outside the cells is exactly what the broken ones have lost.
  claim @squares.sum(square => square.pigment) + @blotted.pigment
    == @cells.sum(cell => spilled(cell))

spec fn spilled(cell: Cell) -> Int {
  if cell.membrane == :whole { 0 } else { cell.first_pigment - cell.sap.pigment }
}

// Whether no cell came or went, and each kept what a cell always keeps.
pub spec fn has_same_cells(before: Slide, after: Slide) -> Bool {
  after.cells.size == before.cells.size
    and every k in 0..after.cells.size { is_same_cell(before.cells[k], after.cells[k]) }
}

// Whether every square but these, which may be the same one, is as it was.
spec fn spares_squares(before: Slide, after: Slide, a: Int, b: Int) -> Bool {
  after.squares.size == before.squares.size and every k in 0..after.squares.size {
    k == a or k == b or after.squares[k] == before.squares[k]
  }
}

// A dry slide, with no cells on it.
pub fn Slide.new(square_count: Size) -> Slide {
  claim result.supplied == Mix {} and result.cells.is_empty()

  Slide { squares: List.filled(square_count, Mix {}) }
}

// ## Adding to the slide

pub fn Slide.mount(edit self, take cell: Cell) {
  require cell.membrane == :whole
  claim @cells == old @cells + [cell]

  @supplied.add(cell.sap)
  @cells.push(cell)
}

pub fn Slide.drip(edit self, square: Int, drop: Mix) {
  require drop.pigment == 0
  claim mix.are_conserved(old @supplied, drop, @supplied, Mix {})
  claim mix.are_conserved(old @squares[square], drop, @squares[square], Mix {})
  claim identical(@cells, old @cells) and spares_squares(old self, self, square, square)

  @supplied.add(drop)
  @squares[square].add(drop)
}

// ## Moving what's on it

// Whether nothing was added, and no membrane broke or healed.
pub spec fn is_only_moved(before: Slide, after: Slide) -> Bool {
  after.supplied == before.supplied
    and has_same_cells(before, after)
    and every k in 0..after.cells.size { after.cells[k].membrane == before.cells[k].membrane }
}

// Whether nothing was added, and no cell was touched.
pub spec fn is_only_stirred(before: Slide, after: Slide) -> Bool {
  after.supplied == before.supplied and identical(after.cells, before.cells)
}

pub fn Slide.blot(edit self, square: Int, share: Share) {
  claim is_only_stirred(old self, self) and spares_squares(old self, self, square, square)
  claim mix.has_poured(old @squares[square], @squares[square], share)

  @squares[square].pour(edit @blotted, share)
}

// Each of two squares gives the other a share of what it holds. Equal shares mix them, and unequal
// ones make a current.
pub fn Slide.trade(edit self, a: Int, b: Int, share_of_a: Share, share_of_b: Share) {
  require a != b
  claim is_only_stirred(old self, self) and spares_squares(old self, self, a, b)
  claim @blotted == old @blotted

  @squares.edit_two(a, b, (edit one, edit other) => one.trade(edit other, share_of_a, share_of_b))
}

// Whether the paper, and every cell and square but these two, are as they were.
spec fn touches_only(before: Slide, after: Slide, cell: Int, square: Int) -> Bool {
  spares_others(before, after, cell)
    and after.blotted == before.blotted
    and spares_squares(before, after, square, square)
}

pub fn Slide.soak(edit self, cell: Int, square: Int) {
  claim is_only_moved(old self, self) and touches_only(old self, self, cell, square)
  claim is_osmosis(old @cells[cell], old @squares[square], @cells[cell], @squares[square])

  @cells[cell].soak(edit @squares[square])
}

pub fn Slide.bleed(edit self, cell: Int, square: Int, share: Share) {
  claim is_only_moved(old self, self) and touches_only(old self, self, cell, square)
  claim if @cells[cell].membrane == :whole {
    @cells[cell] == old @cells[cell]
  } else {
    mix.has_poured(old @cells[cell].sap, @cells[cell].sap, share)
  }

  @cells[cell].bleed(edit @squares[square], share)
}

// ## Breaking a cell

pub spec fn spares_others(before: Slide, after: Slide, cell: Int) -> Bool {
  after.supplied == before.supplied
    and has_same_cells(before, after)
    and every k in 0..after.cells.size { k == cell or after.cells[k] == before.cells[k] }
}

pub fn Slide.prick(edit self, cell: Int) {
  claim spares_others(old self, self, cell)
  claim @cells[cell].sap == old @cells[cell].sap
  claim if old @cells[cell].membrane == :whole { @cells[cell].membrane == :pricked }

  @cells[cell].prick()
}

pub fn Slide.heat_to(edit self, cell: Int, celsius: Int) {
  claim spares_others(old self, self, cell)
  claim if celsius < 60 { is_only_moved(old self, self) }
  claim if celsius >= 60 and old @cells[cell].membrane == :whole {
    @cells[cell].membrane == :scalded
  }

  claim @cells[cell].sap == old @cells[cell].sap

  @cells[cell].heat_to(celsius)
}

// ## Counting

pub fn Slide.in_cells(self) -> Mix {
  claim result.water == @cells.sum(cell => cell.sap.water)
  claim result.salt == @cells.sum(cell => cell.sap.salt)
  claim result.sugar == @cells.sum(cell => cell.sap.sugar)
  claim result.pigment == @cells.sum(cell => cell.sap.pigment)

  var total = Mix {}
  for cell in @cells { total.add(cell.sap) }
  total
}

pub fn Slide.in_bath(self) -> Mix {
  claim result.water == @squares.sum(square => square.water)
  claim result.salt == @squares.sum(square => square.salt)
  claim result.sugar == @squares.sum(square => square.sugar)
  claim result.pigment == @squares.sum(square => square.pigment)

  var total = Mix {}
  for square in @squares { total.add(square) }
  total
}
