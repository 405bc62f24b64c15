// A cell's place in the skin, which decides the squares that it soaks in.
import shading { random }
import ../rules/cell { Cell }
import ../rules/slide { Slide }
import ./grid
import ./outline { Outline }
import ./skin { Chamber }

// What a cell holds for each square that it covers.
const sap_per_square = 3_000_000
pub const pigment_per_square = 1_000_000

// In each step, a cell soaks in one of every so many of its squares.
const soaking_turns = 3

// `id` is the cell's position in the slide's list.
pub type Site { pub readonly id: Int, pub readonly chamber: Chamber, pub readonly outline: Outline }

// Mounts a new cell on the slide. No two are quite as sweet or as purple as each other.
pub fn Site.new(edit slide: Slide, take chamber: Chamber, seed: Int) -> Site {
  capacity = chamber.squares.size * sap_per_square
  swelling = capacity * between(66, 94, seed) / 1000
  pigment = chamber.squares.size * pigment_per_square * between(62, 135, seed + 1) / 100
  slide.mount(Cell(capacity, swelling, pigment))
  Site { id: slide.cells.size - 1, outline: Outline(chamber, seed + 2), chamber }
}

fn between(low: Int, high: Int, seed: Int) -> Int {
  low + (random(seed) * F32(high - low)).to_int_clamped()
}

pub fn Site.step(edit self, edit slide: Slide, turn: Int) {
  squares = @chamber.squares
  for k in turn % soaking_turns..squares.size by soaking_turns { slide.soak(@id, squares[k]) }
  @reshape(slide)
}

// A cell that's only just full has round corners, and it takes pressure to push it into them.
fn Site.reshape(edit self, slide: Slide) {
  coverage = min(fullness(slide.cells[@id]) * 0.95, 1.0)
  @outline.step(coverage, place => F32(slide.squares[grid.square_at(place)].strength()) * 8.0e-6)
}

// This is 1 when the sap just fills the wall.
pub fn fullness(cell: Cell) -> F32 { F32(cell.sap.water) / F32(cell.capacity) }
