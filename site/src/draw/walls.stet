// Draws the cell walls, and the empty rooms between them.
import gpu
import graphics { Grid, RenderPass }
import shading { Quad, Rgba, Vec2, exp, ln, noise, rgb, smoothstep, vec2 }
import ../sim/outline { wall_thickness }
import ../sim/polygon { HalfPlane }
import ../sim/skin { Chamber }
import ../sim/tissue { Site }
import ./lens { Lens, lamp }

const cellulose = rgb(0.86, 0.58, 0.72)
const seam = rgb(0.12, 0.04, 0.13)

data Room { id: u8, quad: Quad }

pub fn draw(edit pass: RenderPass, sites: [Site], lens: Lens) {
  sides = side_grid(sites)
  rooms =
    gpu.Buffer.of(sites.map(site => Room { id: u8(site.id), quad: quad_around(site.chamber) }))

  // Each cell is first drawn as a solid slab. The slabs overlap, and then the rooms are hollowed
  // out.
  pass.draw_quads(
    rooms,
    :alpha,
    room => room.quad,
    (pixel, room) => {
      shadow_color(depth_in(sides, room.id, pixel.position_2d()), lens)
    },
  )
  pass.draw_quads(
    rooms,
    :alpha,
    room => room.quad,
    (pixel, room) => {
      slab_color(depth_in(sides, room.id, pixel.position_2d()), lens)
    },
  )
  pass.draw_quads(
    rooms,
    :alpha,
    room => room.quad,
    (pixel, room) => {
      room_color(pixel.position_2d(), depth_in(sides, room.id, pixel.position_2d()), lens)
    },
  )
}

pub fn quad_around(chamber: Chamber) -> Quad {
  var low = chamber.center, high = chamber.center
  for corner in chamber.corners { (low, high) = (low.min(corner), high.max(corner)) }
  Quad.rectangle(low.mix(high, 0.5), high - low + 2.4, 0)
}

// A row of sides for each cell, which is padded with sides that are too far away to matter.
fn side_grid(sites: [Site]) -> Grid<HalfPlane> {
  width = sites.map(site => site.chamber.sides.size).max() else 1
  far_away = HalfPlane { inward: Vec2.zero(), offset: -10 }
  var sides = List<HalfPlane>()
  for site in sites {
    sides.extend(site.chamber.sides)
    sides.grow_by(width - site.chamber.sides.size, far_away)
  }

  var rows = Grid.filled(width, sites.size, far_away)
  rows.cells = gpu.Buffer.of(sides)
  rows
}

// How far inside a cell a place is. A soft minimum rounds the corners.
fn depth_in(sides: Grid<HalfPlane>, id: u8, place: Vec2) -> F32 {
  var nearness: F32 = 1.0e-20
  for k in 0..sides.width { nearness += exp(-3.5 * sides.at(k, id).depth_of(place)) }
  ln(nearness) / -3.5
}

// This only shows round the torn edge of the skin.
fn shadow_color(depth: F32, lens: Lens) -> Rgba {
  seam.with_alpha(
    lens.inside(depth + wall_thickness + 0.1) * 0.75 + smoothstep(-1.2, 0, depth) * 0.16
  )
}

fn slab_color(depth: F32, lens: Lens) -> Rgba {
  (lamp * cellulose).mix(seam, lens.line(depth + 0.02, 0.025) * 0.4)
    .with_alpha(lens.inside(depth + wall_thickness))
}

fn room_color(place: Vec2, depth: F32, lens: Lens) -> Rgba {
  // A wall is beaded, since it has thin pits where neighbors touch.
  from_wall = depth - wall_thickness + noise(place * 1.7) * 0.09
  creases = noise(place * vec2(0.35, 2.6)) * 0.05 + noise(place * 3.0) * 0.025
  floor = lamp * rgb(0.96, 0.92, 0.96) * (1.0 - creases - smoothstep(1.2, -0.4, from_wall) * 0.2)
  floor.mix(seam, lens.line(from_wall, 0.09) * 0.9).with_alpha(lens.inside(from_wall + 0.08))
}
