// Draws what's round the liquid: the coverslip's edge, the darkness beyond it, and the filter
// paper.
import shading { Rgb, Vec2, exp, noise, rgb, smoothstep, vec2 }
import ../rules/mix { Mix }
import ../sim/grid
import ../sim/paper { Paper }
import ../sim/tissue { pigment_per_square }
import ./lens { Lens }

// This is the page's own background.
pub const darkness = shading.srgb(0x17111d)
const corner_radius = 3.0

pub fn frame(light: Rgb, place: Vec2, lens: Lens) -> Rgb {
  beyond = (place - grid.middle).abs() - grid.middle + corner_radius
  depth = corner_radius - beyond.max(Vec2.zero()).length() - min(max(beyond.x, beyond.y), 0.0)

  vignette = 1.04 - ((place - grid.middle) / grid.middle).length_squared() * 0.12
  meniscus = 1.0 - smoothstep(1.6, 0, depth) * 0.35
  halo = darkness + rgb(0.05, 0.035, 0.06) * exp(min(depth, 0.0) * 0.4)
  bevel = rgb(0.35, 0.38, 0.45) * lens.line(depth + 0.55, 0.07)
  (halo + bevel).mix(light * vignette * meniscus, lens.inside(depth))
}

// `outward` points from the middle of the slide to the strip. `dampness` and `stain` go from 0
// to 1.
pub data Strip { outward: Vec2, inset: F32, dampness: F32, stain: F32 }

pub fn Strip.new(held: Paper, blotted: Mix) -> Strip {
  Strip {
    outward: held.edge.outward,
    inset: held.inset(),
    dampness: 1.0 - exp(F32(blotted.water) / F32(grid.depth) / -6000.0),
    stain: 1.0 - exp(F32(blotted.pigment) / F32(pigment_per_square) / -250.0),
  }
}

pub fn Strip.lay_over(self, behind: Rgb, place: Vec2, lens: Lens) -> Rgb {
  (lengthwise, crosswise) = (@outward.abs(), @outward.perpendicular().abs())
  tip = grid.middle.dot(lengthwise) - @inset
  along = (place - grid.middle).dot(@outward) - tip
  across = F32(paper.width) / 2.0 - (place - grid.middle).dot(crosswise).abs()
  if min(along, across) < -4.0 { return behind }

  // The fibers and the torn end turn with the strip.
  grain = vec2(place.dot(lengthwise), place.dot(crosswise))
  tear = noise(grain * 0.3) * 1.2 + noise(grain * vec2(1, 3)) * 0.5
  depth = min(along + tear - 0.8, across + tear * 0.15)
  fibers = noise(grain * vec2(0.7, 4)) + noise(grain.rotate(vec2(0.6, 0.8)) * vec2(3.5, 0.6))
  soaked = smoothstep(0, 4, @dampness * 16.0 - along + tear * 2.0 - 3.0)
  wet = rgb(0.62, 0.68, 0.76).mix(rgb(0.66, 0.08, 0.34), @stain)
  color = rgb(0.84, 0.8, 0.7).mix(wet, soaked) * (0.84 + fibers * 0.16)

  shadowed = behind * (1.0 - smoothstep(-1.8, 0.3, depth) * 0.4)
  behind.mix(shadowed.mix(color, lens.inside(depth)), smoothstep(20, 3, along).powi(2))
}
