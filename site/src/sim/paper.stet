// A strip of filter paper. It's held to the left or the right edge, whichever is farther from the
// pipette. There it soaks up the surplus, and so draws each drop through the skin.
import shading { Vec2 }
import ../rules/mix { million }
import ../rules/slide { Slide, is_only_stirred }
import ./grid

pub const width = 56
pub const overlap = 4

pub type Edge = left | right

// `reach` goes from 0 to 1 as the strip is seen to slide into place.
pub type Paper { pub readonly edge: Edge = :right, pub readonly reach: F32 = 1.0 }

pub fn Paper.new() -> Paper { Paper {} }

pub fn Paper.move_opposite(edit self, place: Vec2) {
  edge = if place.x > grid.middle.x { Edge.left } else { Edge.right }
  if edge != @edge { (@edge, @reach) = (edge, 0.0) }
}

pub fn Paper.step(edit self, edit slide: Slide) {
  claim is_only_stirred(old slide, slide)

  @reach += (1.0 - @reach) * 0.2
  left = if @edge == :left { 0 } else { grid.columns - overlap }
  top = (grid.rows - width) / 2
  for row in top..top + width {
    for column in left..left + overlap { blot_surplus(edit slide, row * grid.columns + column) }
  }
}

fn blot_surplus(edit slide: Slide, square: Int) {
  water = slide.squares[square].water
  if water > grid.depth {
    slide.blot(square, (water - grid.depth) * million / water * 2 / 3)
  }
}
