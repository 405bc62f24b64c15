// Which cell is being watched, and how full every cell has lately been.
import shading { Vec2, vec2 }
import ../sim/world { World }
import ./readings { percent_full }

pub const history_size = 200

// Until someone points at a cell, the one that's watched is the nearest to this place.
const first_watched = vec2(20, 52)

// Each line has a percentage for every cell.
pub type CellWatch { pub readonly watched: Int, lines: List<List<Int>> = [] }

pub fn CellWatch.new(world: World) -> CellWatch {
  CellWatch { watched: world.cell_nearest(first_watched) }
}

// Turns to the cell at a place, and returns whether that's a change.
pub fn CellWatch.turn_to(edit self, world: World, place: Vec2) -> Bool {
  id = world.cell_at(place) else return false
  replace(edit @watched, id) != id
}

pub fn CellWatch.record(edit self, world: World) {
  if @lines.size == history_size { @lines.remove_range(0, 1) }
  @lines.push(world.slide.cells.map(cell => percent_full(cell)))
}

pub fn CellWatch.history(self) -> List<Int> { @lines.map(line => line[@watched]) }
