// The walls of a torn piece of onion skin, which never move.
//
// Seeds are planted in staggered rows, and each cell gets the ground that's nearest to its seed.
// Stretching that honeycomb along its rows gives the long bricks of an onion's skin.
import shading { Vec2, direction, random, vec2 }
import ./grid
import ./polygon { HalfPlane }

const stretch = vec2(20, 8.6)
const row_spacing = 0.9

// How far from the middle of the slide a cell's corners may be. The rest is open water.
const reach = vec2(69, 49)

// The room inside one cell's wall. `squares` are those whose centers are in it.
pub data Chamber { corners: List<Vec2>, sides: List<HalfPlane>, center: Vec2, squares: List<Int> }

// Without the margin, rounding could put a point of a wall in both of its cells.
pub fn Chamber.has(self, place: Vec2) -> Bool { @sides.all(side => side.depth_of(place) > 0.001) }

// Each number gives a different piece of skin.
pub fn peel(number: Int) -> List<Chamber> {
  seeds = plant_seeds(number)
  tilt = direction(-0.05 - 0.12 * random(number))

  // A cell surrounds its seed, so one whose seed is off the skin needn't be worked out.
  seeds
    .filter(seed => is_on_skin(on_slide(seed, tilt)))
    .map(seed => territory(seed, seeds).map(corner => on_slide(corner, tilt)))
    .filter(corners => corners.all(is_on_skin))
    .map(corners => Chamber(without_slivers(corners)))
}

fn on_slide(point: Vec2, tilt: Vec2) -> Vec2 { (point * stretch).rotate(tilt) + grid.middle }

fn plant_seeds(number: Int) -> List<Vec2> {
  var seeds = List<Vec2>()
  for row in -8..=8 {
    for column in -5..=5 {
      key = number * 1000 + seeds.size * 2
      jitter = vec2((random(key) - 0.5) * 0.52, (random(key + 1) - 0.5) * 0.2)
      seeds.push(vec2(F32(column) + F32(row.floor_mod(2)) * 0.5, F32(row) * row_spacing) + jitter)
    }
  }

  seeds
}

fn territory(seed: Vec2, seeds: [Vec2]) -> List<Vec2> {
  var corners = [vec2(-2, -2), vec2(2, -2), vec2(2, 2), vec2(-2, 2)].map(corner => seed + corner)
  for rival in seeds {
    if rival == seed or (rival - seed).length() > 2.5 { continue }
    corners = polygon.clip(corners, HalfPlane.through(seed.mix(rival, 0.5), seed - rival))
  }

  corners
}

// The skin is a rectangle with rounded corners.
fn is_on_skin(place: Vec2) -> Bool {
  out = (place - grid.middle) / reach
  out.x.powi(8) + out.y.powi(8) < 1.0
}

// A very short side has no clear direction.
fn without_slivers(corners: [Vec2]) -> List<Vec2> {
  var kept = List<Vec2>()
  for k, corner in corners {
    if (polygon.next(corners, k) - corner).length() > 0.05 { kept.push(corner) }
  }

  kept
}

pub fn Chamber.new(corners: [Vec2]) -> Chamber {
  center = polygon.center(corners)
  var chamber = Chamber { corners, sides: polygon.sides(corners), center, squares: [] }
  var top_left = center, bottom_right = center
  for corner in corners {
    (top_left, bottom_right) = (top_left.min(corner), bottom_right.max(corner))
  }

  grid.each_square_in(top_left, bottom_right, square => {
    if chamber.has(grid.center_of(square)) { chamber.squares.push(square) }
  })

  chamber
}
