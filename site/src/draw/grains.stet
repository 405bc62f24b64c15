// Draws each speck as a grain of whatever is dissolved round it: a square for salt, or a hexagon
// for sugar. The stronger the solution, the more of them show. On hot glass, some become bubbles.
import gpu
import graphics { RenderPass, Texture }
import shading {
  Quad, Rgb, Rgba, Vec2, direction, fract, random, rgb, smoothstep, transparent, white,
}
import ../sim/grid
import ../sim/specks { Speck }
import ./bath
import ./lens { Lens }

data Grain { place: Vec2, presence: F32, luck: F32 }

pub fn draw(edit pass: RenderPass, specks: [Speck], surveyed: Texture, skin: Texture, lens: Lens) {
  grains = List.filled_by(specks.size, k => Grain {
    place: specks[k].place,
    presence: specks[k].presence(),
    luck: random(k),
  })

  pass.draw_quads(
    gpu.Buffer.of(grains),
    :alpha,
    grain => Quad.square(grain.place, 0.9),
    (pixel, grain) => {
      clearness = bath.clearness(skin.load(pixel.column(), pixel.row()).rgb())
      grain.color_at(pixel.position_2d(), surveyed.sample(grain.place / grid.size), clearness, lens)
    },
  )
}

// Salt and sugar are hidden by the sap, or they'd seem to have crossed its membrane.
fn Grain.color_at(self, place: Vec2, reading: Rgba, clearness: F32, lens: Lens) -> Rgba {
  (salt, sugar, warmth) = (reading.r * 1.3, reading.g * 1.3, reading.a)
  quirk = fract(@luck * 97.0)
  offset =
    (place - @place).rotate(direction(@luck * 40.0 + lens.seconds * (quirk - 0.5) * 2.0)).abs()
  if warmth > 0.5 + quirk * 0.6 {
    radius = smoothstep(0, 0.4, warmth - 0.5 - quirk * 0.6) * 0.7
    @outlined(radius - offset.length(), rgb(0.05, 0.02, 0.04), radius, lens)
  } else if @luck < salt {
    @outlined(
      0.3 - max(offset.x, offset.y),
      rgb(0.01, 0.25, 0.35),
      min((salt - @luck) * 15.0, clearness),
      lens,
    )
  } else if @luck < salt + sugar {
    depth = 0.4 - max(offset.x, offset.x * 0.5 + offset.y * 0.866)
    @outlined(depth, rgb(0.45, 0.18, 0.01), min((salt + sugar - @luck) * 15.0, clearness), lens)
  } else if quirk < 0.3 {
    rgb(0.2, 0.15, 0.2)
      .with_alpha(lens.line(offset.length(), 0.04 + quirk * 0.3) * @presence * 0.35)
  } else {
    transparent
  }
}

fn Grain.outlined(self, depth: F32, rim: Rgb, opacity: F32, lens: Lens) -> Rgba {
  rim.mix(white, lens.inside(depth - max(0.1, lens.pixel)) * 0.9)
    .with_alpha(lens.inside(depth) * @presence * min(opacity, 0.9))
}
