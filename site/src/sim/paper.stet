// A strip of filter paper. It's held to the middle of an edge, across the slide from the pipette.
// There it soaks up the surplus, and so draws each drop through the skin.
import shading { Vec2, vec2 }
import ../rules/mix { million }
import ../rules/slide { Slide, is_only_stirred }
import ./grid

// A narrower strip leaves the corners beside it too slow to change.
pub const width = 72
const overlap = 4

// How far the strip slides to reach its place.
const approach = 22.0

pub table Edge | outward: Vec2 {
  left         | vec2(-1, 0)
  right        | vec2(1, 0)
  top          | vec2(0, -1)
  bottom       | vec2(0, 1)
}

// `reach` goes from 0 to 1 as the strip slides into place.
pub type Paper { pub readonly edge: Edge = :right, reach: F32 = 1.0 }

pub fn Paper.new() -> Paper { Paper {} }

// A drop in the middle third of the slide's width is drawn up or down. Drawn sideways, it would
// miss the skin behind it.
pub fn Paper.move_opposite(edit self, place: Vec2) {
  claim if place.x < 48.0 { @edge == :right }
  claim if place.x > 96.0 { @edge == :left }
  claim if 48.0 <= place.x <= 96.0 {
    @edge == if place.y > 52.0 { :top } else { :bottom }
  }

  edge = if grid.size.x / 3.0 <= place.x <= grid.size.x * 2.0 / 3.0 {
    if place.y > grid.middle.y { Edge.top } else { Edge.bottom }
  } else {
    if place.x > grid.middle.x { Edge.left } else { Edge.right }
  }

  if edge != @edge { (@edge, @reach) = (edge, 0.0) }
}

// How far in from the edge the strip's end is. It's negative until the strip gets there.
pub fn Paper.inset(self) -> F32 { F32(overlap) - (1.0 - @reach) * approach }

pub fn Paper.step(edit self, edit slide: Slide) {
  claim is_only_stirred(old slide, slide)
  claim before Slide.blot(_, square, _) { is_at_middle_of(old @edge, square) }

  @reach += (1.0 - @reach) * 0.2
  for inward in 0..overlap {
    if F32(inward) + 0.5 > @inset() { break }
    for across in -width / 2..width / 2 { blot_surplus(edit slide, @edge.square(inward, across)) }
  }
}

// Whether a square is one of those that the strip covers, once it's in place at an edge.
spec fn is_at_middle_of(edge: Edge, square: Int) -> Bool {
  (column, row) = (square % 144, square / 144)
  match edge {
    :left => column < 4 and 16 <= row < 88
    :right => column >= 140 and 16 <= row < 88
    :top => row < 4 and 36 <= column < 108
    :bottom => row >= 100 and 36 <= column < 108
  }
}

// The square that's so far in from an edge, and so far from its middle.
fn Edge.square(self, inward: Int, across: Int) -> Int {
  (column, row) = match self {
    :left => (inward, grid.rows / 2 + across)
    :right => (grid.columns - 1 - inward, grid.rows / 2 + across)
    :top => (grid.columns / 2 + across, inward)
    :bottom => (grid.columns / 2 + across, grid.rows - 1 - inward)
  }

  row * grid.columns + column
}

fn blot_surplus(edit slide: Slide, square: Int) {
  water = slide.squares[square].water
  if water > grid.depth {
    slide.blot(square, (water - grid.depth) * million / water * 2 / 3)
  }
}
