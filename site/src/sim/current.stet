// How the film of liquid flows. It runs from where it's deep to where it's shallow, and slow eddies
// stir it. That's worked out in floats, which only choose the shares that the squares trade.
import shading { Vec2, noise, smoothstep, vec2 }
import ../rules/mix { Share }
import ../rules/slide { Slide, is_only_stirred }
import ./grid { columns, rows, square_count }

// A wave crosses less than a square at a time, so it takes several strides in each step.
const strides = 5
const gravity = 0.33
const friction = 0.009

// Friction alone would leave the shortest waves ringing, so each stride also flattens them a
// little.
const smoothing = 0.05

// How much of their depth two neighbors swap in a step, even in still water.
const diffusion = 0.035

// What crosses each square's right and bottom sides, in depths.
type Flows {
  right: List<F64> = List.filled(square_count, 0.0),
  down: List<F64> = List.filled(square_count, 0.0),
}

// `stride` is the flow in one stride, and `moved` in the whole of the last step. `owed` is the part
// of that which a square was too shallow to give.
pub type Current {
  levels: List<F64> = List.filled(square_count, 1.0),
  momentum: Flows = Flows {},
  stride: Flows = Flows {},
  moved: Flows = Flows {},
  owed: Flows = Flows {},
  eddies: (Flows, Flows),
}

pub fn Current.new() -> Current {
  Current { eddies: (eddies(vec2(3, 7)), eddies(vec2(40.5, 21.5))) }
}

// Eddies follow the contours of a bumpy surface, so they never pile the liquid up.
fn eddies(offset: Vec2) -> Flows {
  var flows = Flows {}
  for square in 0..square_count {
    corner = grid.center_of(square) + 0.5
    flows.right[square] = bumps(corner, offset) - bumps(corner - vec2(0, 1), offset)
    flows.down[square] = bumps(corner - vec2(1, 0), offset) - bumps(corner, offset)
  }

  flows
}

fn bumps(place: Vec2, offset: Vec2) -> F64 {
  margin = place.min(grid.size - place)
  height = noise(place.rotate(vec2(0.8, 0.6)) / 11.0 + offset) - 0.5
  F64(height * 0.6 * smoothstep(0, 10, margin.x) * smoothstep(0, 10, margin.y))
}

pub fn Current.step(edit self, edit slide: Slide, seconds: F64) {
  claim is_only_stirred(old slide, slide)

  for square, liquid in slide.squares { @levels[square] = F64(liquid.water) / F64(grid.depth) }

  @stir(seconds)

  // Forgetting what's owed would feed the waves, until they tore the film apart.
  shift(edit @levels, edit @moved, @owed)
  for _ in 0..strides {
    @accelerate()
    shift(edit @levels, edit @moved, @stride)
  }

  @carry(edit slide)
}

// The two patterns of eddies take turns, so nothing circles in one place for ever.
fn Current.stir(edit self, seconds: F64) {
  (first, second) = ((seconds * 0.2).cos(), (seconds * 0.2).sin())
  for square in 0..square_count {
    @moved.right[square] = @eddies.0.right[square] * first + @eddies.1.right[square] * second
    @moved.down[square] = @eddies.0.down[square] * first + @eddies.1.down[square] * second
  }
}

fn Current.accelerate(edit self) {
  for row in 0..rows {
    for square in row * columns..(row + 1) * columns - 1 {
      slope = @levels[square] - @levels[square + 1]
      @momentum.right[square] = @momentum.right[square] * (1.0 - friction) + slope * gravity
      @stride.right[square] = @momentum.right[square] + slope * smoothing
    }
  }

  for square in 0..square_count - columns {
    slope = @levels[square] - @levels[square + columns]
    @momentum.down[square] = @momentum.down[square] * (1.0 - friction) + slope * gravity
    @stride.down[square] = @momentum.down[square] + slope * smoothing
  }
}

// Nothing flows out of the end of a row, so nothing leaks into the next one.
fn shift(edit levels: [F64], edit moved: Flows, flows: Flows) {
  shift_along(edit levels, edit moved.right, flows.right, 1)
  shift_along(edit levels, edit moved.down, flows.down, columns)
}

fn shift_along(edit levels: [F64], edit moved: [F64], flows: [F64], gap: Int) {
  for square in 0..square_count - gap {
    levels[square] -= flows[square]
    levels[square + gap] += flows[square]
    moved[square] += flows[square]
  }
}

fn Current.carry(edit self, edit slide: Slide) {
  for square in 0..square_count {
    if square % columns < columns - 1 {
      @owed.right[square] = cross(edit slide, square, square + 1, @moved.right[square])
    }

    if square < square_count - columns {
      @owed.down[square] = cross(edit slide, square, square + columns, @moved.down[square])
    }
  }
}

// Returns how much of the flow is still owed.
fn cross(edit slide: Slide, from: Int, to: Int, depths: F64) -> F64 {
  before = slide.squares[from].water
  forward = share_of(before, diffusion + max(depths, 0.0))
  back = share_of(slide.squares[to].water, diffusion + max(-depths, 0.0))
  slide.trade(from, to, forward, back)
  depths - F64(before - slide.squares[from].water) / F64(grid.depth)
}

fn share_of(water: Int, depths: F64) -> Share {
  (depths * F64(grid.depth * mix.million) / (F64(water) + 1.0)).to_int_clamped(0, 900_000)
}

// How far the liquid at a place moved in the last step.
pub fn Current.drift_at(self, place: Vec2) -> Vec2 {
  square = grid.square_at(place)
  left = if square % columns == 0 { 0.0 } else { @moved.right[square - 1] }
  top = if square < columns { 0.0 } else { @moved.down[square - columns] }
  (entering, leaving) =
    (vec2(F32(left), F32(top)), vec2(F32(@moved.right[square]), F32(@moved.down[square])))
  entering + (leaving - entering) * (place - grid.center_of(square) + 0.5)
}
