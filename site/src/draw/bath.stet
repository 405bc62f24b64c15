// Draws the liquid, as something that the cells are seen through. Salt and sugar are really clear,
// but here they're tinted so that they can be followed.
import gpu
import graphics { Frame, Texture }
import shading { Rgb, Rgba, Vec2, exp, noise, rgb, rgba, sin, smoothstep, vec2 }
import ../rules/mix { water_millimolar }
import ../sim/grid
import ../sim/tissue { pigment_per_square }
import ../sim/warmth { room_celsius }
import ../sim/world { World }
import ./lens { Lens }

const salt_absorbs = rgb(1.15, 0.24, 0.06)
const sugar_absorbs = rgb(0.0, 0.36, 1.5)
const pigment_absorbs = rgb(0.2, 2.6, 0.7)
const fuchsia = rgb(0.8, 0.05, 0.38)
const embers = rgb(1.0, 0.3, 0.02)

// A pixel for each square: its salt and sugar in moles a liter, its pigment as a part of what a
// cell holds, and its warmth, which is 1 at scalding.
pub fn survey(edit frame: Frame, world: World) -> Texture {
  measured = gpu.Buffer.of(measure(world))
  frame.render_to_texture(grid.columns, grid.rows, shading.transparent, (edit pass) => {
    pass.fill_with_alpha(:replace, pixel => {
      at = (min(pixel.row(), grid.rows - 1) * grid.columns + min(pixel.column(), grid.columns - 1))
        * 4
      readings = measured.items()
      rgba(readings[at], readings[at + 1], readings[at + 2], readings[at + 3])
    })
  })
}

fn measure(world: World) -> List<F32> {
  var readings = List.filled(grid.square_count * 4, F32(0))
  for square, liquid in world.slide.squares {
    molar = F64(water_millimolar) / 1000.0 / (F64(liquid.water) + 1.0)
    readings[square * 4] = F32(F64(liquid.salt) * molar)
    readings[square * 4 + 1] = F32(F64(liquid.sugar) * molar)
    readings[square * 4 + 2] = F32(F64(liquid.pigment) / F64(pigment_per_square))
    readings[square * 4 + 3] = F32((world.warmth.celsius[square] - room_celsius) / 40.0)
  }

  readings
}

// `slope` points toward the stronger solution.
pub data Sample { salt: F32, sugar: F32, pigment: F32, warmth: F32, slope: Vec2 }

// A slight wobble hides the squares, and frays the edge of a cloud of pigment.
pub fn sample(surveyed: Texture, place: Vec2, lens: Lens) -> Sample {
  drift = lens.seconds * 0.25
  wobble = vec2(noise(place * 0.33 + drift), noise(place * 0.33 + 19.0 - drift)) - 0.5
  (uv, step) = ((place + wobble * 1.8) / grid.size, vec2(0.75, 0.75) / grid.size)
  (left, right) = (surveyed.sample(uv - vec2(step.x, 0)), surveyed.sample(uv + vec2(step.x, 0)))
  (above, below) = (surveyed.sample(uv - vec2(0, step.y)), surveyed.sample(uv + vec2(0, step.y)))
  mean = (left + right + above + below) * 0.25
  slope = vec2(dissolved(right) - dissolved(left), dissolved(below) - dissolved(above))
  Sample { salt: mean.r, sugar: mean.g, pigment: mean.b, warmth: mean.a, slope }
}

fn dissolved(reading: Rgba) -> F32 { reading.r + reading.g }

// Light bends where two solutions meet, and shimmers over hot glass.
pub fn Sample.refraction(self, place: Vec2, lens: Lens) -> Vec2 {
  shimmer = vec2(sin(place.y * 1.3 + lens.seconds * 9.0), sin(place.x * 1.1 - lens.seconds * 7.0))
  @slope * 3.0 + shimmer * (@warmth * 0.08)
}

// This is 1 for the color of open water, and 0 for that of sap.
pub fn clearness(color: Rgb) -> F32 { smoothstep(0.35, 0.8, color.g) }

pub fn Sample.tint(self, behind: Rgb) -> Rgb {
  // The false colors are kept off the sap, whose own color is what matters.
  solutes = (salt_absorbs * @salt + sugar_absorbs * @sugar) * max(clearness(behind), 0.08)
  stain = @pigment / (@pigment + 0.16)
  light = behind * (solutes * -1.0 - pigment_absorbs * stain).map(exp)
  relief = 1.0 + shading.clamp(@slope.dot(vec2(0.9, 1.4)), -0.15, 0.15)
  light.mix(fuchsia, stain * 0.3).mix(embers, smoothstep(0, 1.8, @warmth) * 0.7) * relief
}
