// How warm the glass is under each square.
import shading { Vec2 }
import ./grid

pub const room_celsius = 20.0
const boiling_celsius = 100.0
const flame_radius = 11.0

// In each step, the glass goes this part of the way to boiling, or back to the room's temperature.
const warming = 0.03
const cooling = 0.008

pub type Warmth { pub readonly celsius: List<F64> }
  // The glass is never colder than the room, or hotter than boiling water.
  claim every degrees in @celsius { 20.0 <= degrees <= 100.0 }

pub fn Warmth.new() -> Warmth {
  claim every degrees in result.celsius { degrees == 20.0 }

  Warmth { celsius: List.filled(grid.square_count, room_celsius) }
}

pub fn Warmth.hold_flame(edit self, place: Vec2) {
  for spot in grid.patch(place, flame_radius) {
    @celsius[spot.square] += (boiling_celsius - @celsius[spot.square]) * warming * spot.weight
  }
}

pub spec fn is_no_warmer(before: Warmth, after: Warmth) -> Bool {
  after.celsius.size == before.celsius.size
    and every square in 0..after.celsius.size { after.celsius[square] <= before.celsius[square] }
}

pub fn Warmth.step(edit self) {
  claim is_no_warmer(old self, self)

  for edit celsius in @celsius { celsius += (room_celsius - celsius) * cooling }
}

pub spec fn Warmth.scalds(self, squares: [Int]) -> Bool {
  any square in squares { 0 <= square < @celsius.size and @celsius[square] >= 60.0 }
}

pub fn Warmth.hottest(self, squares: [Int]) -> Int {
  claim (result >= 60) == @scalds(squares)

  var hottest = room_celsius
  for square in squares { hottest = max(hottest, @celsius[square]) }
  hottest.to_int_clamped()
}
