import ../rules/slide { Slide }

// Whether any paper is drawn over a place.
fn is_covered(held: Paper, place: Vec2) -> Bool {
  Strip(held, Mix {}).lay_over(shading.black, place, Lens { pixel: 0.01, seconds: 0 }).g > 0.1
}

// Every square has a surplus, so each one that the paper blots is seen to lose water. The strip's
// end is torn, so it may be up to a square out.
test "the paper blots just where it's drawn, at each edge and as it slides in" {
  var flooded = Slide(grid.square_count), held = Paper()
  for square in 0..grid.square_count { flooded.drip(square, Mix { water: 2 * grid.depth }) }

  for drop in [vec2(72, 4), vec2(140, 52), vec2(72, 100), vec2(4, 52)] {
    held.move_opposite(drop)
    for step in 0..25 {
      var slide = copy flooded
      held.step(edit slide)
      for square, liquid in slide.squares {
        center = grid.center_of(square)
        if liquid == flooded.squares[square] {
          expect not is_covered(held, center - held.edge.outward)
        } else {
          expect is_covered(held, center + held.edge.outward)
        }
      }

      if step == 0 {
        expect not is_covered(held, grid.middle + grid.middle * held.edge.outward)
      }

      if step == 24 { expect slide.blotted.water > 0 }
    }
  }
}
