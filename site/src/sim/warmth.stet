// How warm the glass is under each square.
import shading { Vec2 }
import ./grid

pub const room_celsius = 20.0
const boiling_celsius = 100.0
const flame_radius = 11.0

// In each step, the glass goes this part of the way to boiling, or back to the room's temperature.
const warming = 0.03
const cooling = 0.008

pub type Warmth { pub readonly celsius: List<F64> }

pub fn Warmth.new() -> Warmth {
  Warmth { celsius: List.filled(grid.square_count, room_celsius) }
}

pub fn Warmth.hold_flame(edit self, place: Vec2) {
  for spot in grid.patch(place, flame_radius) {
    @celsius[spot.square] += (boiling_celsius - @celsius[spot.square]) * warming * spot.weight
  }
}

pub fn Warmth.step(edit self) {
  for edit celsius in @celsius { celsius += (room_celsius - celsius) * cooling }
}

pub fn Warmth.hottest(self, squares: [Int]) -> Int {
  var hottest = room_celsius
  for square in squares { hottest = max(hottest, @celsius[square]) }
  hottest.to_int_clamped()
}
