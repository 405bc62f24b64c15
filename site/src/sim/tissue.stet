// A cell's place in the skin, which decides the squares that it soaks in.
import shading { Vec2, random }
import ../rules/cell { Cell }
import ../rules/slide { Slide, is_only_moved, spares_others }
import ./grid
import ./outline { Outline }
import ./skin { Chamber }

// What a cell holds for each square that it covers.
const sap_per_square = 3_000_000
pub const pigment_per_square = 1_000_000

// In each step, a cell soaks in one of every so many of its squares.
const soaking_turns = 3

// The millionths of its sap that a cell loses in a step, through the middle of a wound, or through
// the whole of a scalded membrane.
const wound_share = 2400.0
const scalded_share = 7000

// `id` is the cell's position in the slide's list, and `wound` is where a needle broke it.
pub type Site {
  pub readonly id: Int,
  pub readonly chamber: Chamber,
  pub readonly outline: Outline,
  pub readonly wound: Vec2? = none,
  coverage: F32 = 1.0,
}

// Mounts a new cell on the slide.
pub fn Site.new(edit slide: Slide, take chamber: Chamber, seed: Int) -> Site {
  claim result.id == old slide.cells.size and slide.cells.size == result.id + 1
  claim slide.cells[..result.id] == old slide.cells and slide.cells[result.id].membrane == :whole

  slide.mount(cell_in(chamber, seed))
  Site { id: slide.cells.size - 1, outline: Outline(chamber, seed + 2), chamber }
}

// No two cells are quite as sweet or as purple as each other.
pub fn cell_in(chamber: Chamber, seed: Int) -> Cell {
  capacity = chamber.squares.size * sap_per_square
  swelling = capacity * between(66, 94, seed) / 1000
  pigment = chamber.squares.size * pigment_per_square * between(62, 135, seed + 1) / 100
  Cell(capacity, swelling, pigment)
}

fn between(low: Int, high: Int, seed: Int) -> Int {
  low + (random(seed) * F32(high - low)).to_int_clamped()
}

pub fn Site.prick(edit self, edit slide: Slide, place: Vec2) {
  if slide.cells[@id].membrane == :whole { @wound = place }
  slide.prick(@id)
}

pub fn Site.step(edit self, edit slide: Slide, turn: Int) {
  claim is_only_moved(old slide, slide) and spares_others(old slide, slide, @id)
  claim @id == old @id and identical(@chamber, old @chamber)

  // An unbroken cell soaks in each of its own squares every third turn, and never bleeds.
  claim before Slide.soak(_, cell, square) { cell == old @id and old @chamber.squares.has(square) }
  claim if old slide.cells[@id].membrane == :whole {
    every k in 0..@chamber.squares.size {
      k % 3 != turn % 3 or Slide.soak(cell: @id, square: @chamber.squares[k]) called
    }
  }

  claim before Slide.bleed(_, cell, _, _) {
    cell == old @id and old slide.cells[cell].membrane != :whole
  }

  squares = @chamber.squares
  if slide.cells[@id].membrane == :whole {
    for k in turn % soaking_turns..squares.size by soaking_turns {
      invariant every j in 0..k {
        j % 3 != turn % 3 or Slide.soak(cell: @id, square: squares[j]) called
      }

      slide.soak(@id, squares[k])
    }
  } else if @wound is some(wound) {
    for spot in grid.patch(wound, 2.2) {
      slide.bleed(@id, spot.square, (spot.weight * wound_share).to_int_clamped())
    }
  } else {
    for square in squares { slide.bleed(@id, square, scalded_share / squares.size) }
  }

  @reshape(slide)
}

// A cell that's only just full has round corners, and it takes pressure to push it into them. A
// broken one leaves an empty bag.
fn Site.reshape(edit self, slide: Slide) {
  cell = slide.cells[@id]
  @coverage = match cell.membrane {
    :whole => min(fullness(cell) * 0.95, 1.0)
    :pricked => min(0.4 + fullness(cell) * 0.55, @coverage)
    :scalded => min(0.7 + fullness(cell) * 0.3, @coverage)
  }

  @outline.step(@coverage, place => F32(slide.squares[grid.square_at(place)].strength()) * 8.0e-6)
}

// This is 1 when the sap just fills the wall.
pub fn fullness(cell: Cell) -> F32 { F32(cell.sap.water) / F32(cell.capacity) }
