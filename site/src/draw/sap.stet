// Draws the living part of each cell: its membrane, its purple sap and its nucleus.
import gpu
import graphics { Grid, RenderPass }
import shading {
  Quad, Rgb, Vec2, clamp, exp, floor, fract, mix, noise, random, rgb, sign, smoothstep, sqrt, vec2,
  white,
}
import ../rules/cell { Cell }
import ../sim/outline { bead_count }
import ../sim/polygon
import ../sim/tissue { Site }
import ./lens { Lens }
import ./walls

// How much of each color the pigment absorbs. Each cell's hue is somewhere between these.
const violet = rgb(0.85, 2.2, 0.62)
const magenta = rgb(0.55, 2.25, 0.85)

// `density` is the pigment over each square, which is about 1 in a plump cell.
data Body { id: u8, quad: Quad, absorbs: Rgb, density: F32, nucleus: Vec2 }

pub fn draw(edit pass: RenderPass, sites: [Site], cells: [Cell], lens: Lens) {
  var beads = Grid.filled(bead_count, sites.size, Vec2.zero())
  beads.cells = gpu.Buffer.of(sites.flat_map(site => site.outline.beads))
  bodies = gpu.Buffer.of(sites.map(site => Body(site, cells[site.id])))
  pass.draw_quads(
    bodies,
    :multiply,
    body => body.quad,
    (pixel, body) => {
      place = pixel.position_2d()
      body.tint(place, nearest_on_membrane(beads, body.id, place), lens).opaque()
    },
  )
}

// The same pigment in less room is what deepens the color.
fn Body.new(site: Site, cell: Cell) -> Body {
  beads = site.outline.beads
  Body {
    id: u8(site.id),
    quad: walls.quad_around(site.chamber),
    absorbs: violet.mix(magenta, random(site.id)),
    density: F32(cell.sap.pigment) / F32(tissue.pigment_per_square) / polygon.area(beads),
    nucleus: polygon.center(beads).mix(beads[site.id * 17 % bead_count], 0.5),
  }
}

// `depth` is how far inside the membrane a place is, and `along` is how many beads round it.
data Nearest { depth: F32, along: F32, inward: Vec2 }

fn nearest_on_membrane(beads: Grid<Vec2>, id: u8, place: Vec2) -> Nearest {
  var nearest: u8 = 0, least: F32 = 1.0e9
  for k in 0..bead_count {
    distance = (beads.at(k, id) - place).length_squared()
    if distance < least { (nearest, least) = (u8(k), distance) }
  }

  before = beads.at((Int(nearest) + bead_count - 1) % bead_count, id)
  after = beads.at((Int(nearest) + 1) % bead_count, id)
  found = nearest_on_curve(before, beads.at(nearest, id), after, place)

  // Beyond a sharp point the curve can mistake outside for inside, so it's only trusted close by.
  is_mistaken = found.depth > 0.15 and not is_enclosed(beads, id, place)
  Nearest {
    ..found,
    depth: if is_mistaken { -found.depth } else { found.depth },
    along: found.along + F32(nearest),
  }
}

// A ray from inside a ring crosses it an odd number of times.
fn is_enclosed(beads: Grid<Vec2>, id: u8, place: Vec2) -> Bool {
  var is_odd = false, from = beads.at(bead_count - 1, id) - place
  for k in 0..bead_count {
    to = beads.at(k, id) - place
    if (from.y > 0.0) != (to.y > 0.0) and (from.cross(to) > 0.0) == (to.y > 0.0) {
      is_odd = not is_odd
    }

    from = to
  }

  is_odd
}

// Near each bead, the membrane is a parabola that joins the middles of the bead's two sides.
fn nearest_on_curve(before: Vec2, bead: Vec2, after: Vec2, place: Vec2) -> Nearest {
  (heading, bend) = ((after - before) * 0.5, before + after - bead * 2.0)
  apex = bead + bend * 0.125
  along = clamp((place - apex).dot(heading) / (heading.length_squared() + 1.0e-6), -0.6, 0.6)
  offset = place - (apex + heading * along + bend * (along * along * 0.5))
  inward = (heading + bend * along).perpendicular().normalize_or_zero()

  // Close by, measuring along the normal hides any error in `along`.
  across = offset.dot(inward)
  depth = mix(across, offset.length() * sign(across), smoothstep(0.2, 0.8, offset.length()))
  Nearest { depth, along, inward }
}

// The share of the light that gets through.
fn Body.tint(self, place: Vec2, nearest: Nearest, lens: Lens) -> Rgb {
  edge = 1.0 - clamp(nearest.depth / 2.0, 0, 1)
  clouds =
    noise(place * 0.45 + vec2(lens.seconds * 0.08, F32(@id))) * 0.22 + noise(place * 2.2) * 0.05
  thickness = 0.42 + 0.46 * sqrt(max(1.0 - edge * edge, 0.0)) + clouds
  from_nucleus = ((place - @nucleus) * vec2(0.8, 1)).length()
  displaced = smoothstep(1.1, 0.75, from_nucleus) * 0.42

  // Taken literally, the density would make a shrunken cell nearly black.
  darkness = (@density + 0.001).pow(0.72)
  var light = (@absorbs * (-darkness * thickness * (1.0 - displaced))).map(exp)

  // The rounded edge is a lens, which is bright on one side and dark on the other.
  facing = nearest.inward.dot(vec2(0.45, 0.89))
  light = light * (1.0 + facing * edge * edge * 0.22)
  light += rgb(0.2, 0.12, 0.2)
    * (max(facing, 0.0).powi(3) * smoothstep(0.3, 0, (nearest.depth - 0.55).abs()))
  light =
    light * nucleus_shade(place - @nucleus, from_nucleus, lens) * @granule_shade(nearest, lens)

  membrane = white.mix(rgb(0.35, 0.14, 0.36), lens.line(nearest.depth, 0.05))
  white.mix(light, lens.inside(nearest.depth)) * membrane
}

fn nucleus_shade(offset: Vec2, distance: F32, lens: Lens) -> F32 {
  grain = noise(offset * 5.0) * lens.inside(1.05 - distance)
  nucleoli = lens.inside(0.2 - (offset - vec2(0.35, -0.15)).length())
    + lens.inside(0.14 - (offset - vec2(-0.4, 0.25)).length())
  1.0 - lens.line(distance - 1.05, 0.05) * 0.35 - grain * 0.2 - nucleoli * 0.4
}

// Specks of cytoplasm stream round just inside the membrane.
fn Body.granule_shade(self, nearest: Nearest, lens: Lens) -> F32 {
  speed = (random(Int(@id) + 300) - 0.5) * 1.6
  along = shading.modulo(nearest.along + lens.seconds * speed, bead_count)
  luck = random(floor(along).to_int_clamped(0, bead_count) + Int(@id) * 64)
  offset = vec2(
    fract(along) - 0.2 - fract(luck * 31.0) * 0.6,
    nearest.depth - 0.25 - fract(luck * 7.0) * 0.7,
  )
  1.0 - lens.line(offset.length(), luck * 0.11) * 0.45
}
