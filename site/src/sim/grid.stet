// The squares under the coverslip. They're numbered in rows from the top left, and a square's side
// is the unit of length.
import shading { Vec2, vec2 }

pub const columns = 144
pub const rows = 104
pub const square_count = columns * rows
pub const size = vec2(F32(columns), F32(rows))
pub const middle = size / 2.0

// The units of water in a square when the film is at rest.
pub const depth = 10_000_000

pub fn center_of(square: Int) -> Vec2 {
  vec2(F32(square % columns) + 0.5, F32(square / columns) + 0.5)
}

// Beyond the edge, this gives the nearest square.
pub fn square_at(place: Vec2) -> Int {
  place.y.floor().to_int_clamped(0, rows - 1) * columns
    + place.x.floor().to_int_clamped(0, columns - 1)
}

// Visits the squares that a box touches, a row at a time.
pub fn each_square_in(top_left: Vec2, bottom_right: Vec2, visit: fn(Int)) {
  (first, last) = (square_at(top_left), square_at(bottom_right))
  for row in first / columns..=last / columns {
    for column in first % columns..=last % columns { visit(row * columns + column) }
  }
}

// `weight` falls smoothly from 1 in the middle of a patch to 0 at its rim.
pub data Spot { square: Int, weight: F64 }

// The squares whose centers are inside a circle.
pub fn patch(center: Vec2, radius: F32) -> List<Spot> {
  claim every spot in result { 0.0 <= spot.weight <= 1.0 }

  var spots = List<Spot>()
  each_square_in(center - radius, center + radius, square => {
    invariant every spot in spots { 0.0 <= spot.weight <= 1.0 }

    nearness = 1.0 - (center_of(square) - center).length_squared() / (radius * radius)
    if nearness > 0.0 {
      prove not (radius * radius < 0.0)
      prove not ((center_of(square) - center).length_squared() < 0.0)
      prove nearness <= 1.0
      prove 0.0 <= nearness * nearness <= 1.0
      spots.push(Spot { square, weight: F64(nearness * nearness) })
    }
  })

  spots
}

expect square_at(center_of(5000)) == 5000
expect square_at(vec2(-3, 900)) == (rows - 1) * columns
expect patch(vec2(0, 0), 2).map(spot => spot.square) == [0, 1, columns]
