// The shape of a cell's membrane: a taut ring of beads, which is blown up to the area that the sap
// fills. It only shows the sap, and has no say in where water goes.
import shading { Vec2, clamp, random }
import ./polygon { HalfPlane }
import ./skin { Chamber }

pub const bead_count = 48

// Each cell has half of the wall that it shares with its neighbor.
pub const wall_thickness = 0.3

const tension = 0.5
const most_pressure = 0.6
const relaxations = 2

// A weak pull toward a smaller copy of the wall keeps the ring from pinching in two.
const skeleton = 0.015

// How much harder the bath may press on one part of the ring than on another. Much more than this
// would flatten that part.
const most_squeeze = 0.05

// A place on the wall, and how hard it holds on to its bead. The few that hold hard leave a
// shrunken cell scalloped, with threads of membrane stretched back to the wall.
pub data Anchor { place: Vec2, grip: F32 }

// `hold` scales every grip. It weakens while the cell is shrunken, so the scallops slowly round
// off.
pub type Outline {
  pub readonly beads: List<Vec2>,
  pub readonly anchors: List<Anchor>,
  walls: List<HalfPlane>,
  center: Vec2,
  room: F32,
  pressure: F32 = most_pressure,
  hold: F32 = 1.0,
}

pub fn Outline.new(chamber: Chamber, seed: Int) -> Outline {
  walls = chamber.sides.map(side => HalfPlane { ..side, offset: side.offset + wall_thickness })
  var corners = chamber.corners
  for wall in walls { corners = polygon.clip(corners, wall) }

  beads = polygon.spaced_points(corners, bead_count)
  stickiness = 0.25 + 0.5 * random(seed)
  anchors = List.filled_by(bead_count, k => Anchor {
    place: beads[k],
    grip: random(seed + 1 + k).powi(7) * stickiness,
  })

  Outline { beads, anchors, walls, center: chamber.center, room: polygon.area(corners) }
}

// How much of the room inside the wall the ring encloses, from 0 to 1.
pub fn Outline.coverage(self) -> F32 { polygon.area(@beads) / @room }

// `squeeze` says how hard the bath presses at a place, so the saltier side lets go of its wall
// first.
pub fn Outline.step(edit self, coverage: F32, squeeze: fn(Vec2) -> F32) {
  @hold = clamp(@hold + if coverage < 0.8 { -0.0007 } else { 0.01 }, 0.3, 1)
  (scale, squeezes) = (coverage.sqrt(), @beads.map(bead => squeeze(bead)))
  least = squeezes.min() else panic("a ring has beads")
  for _ in 0..relaxations {
    shortfall = (coverage - @coverage()) * @room / polygon.perimeter(@beads)
    @pressure = clamp(@pressure + shortfall * 0.1, -most_pressure, most_pressure)
    push = @pressure + shortfall * 0.5
    @beads = List.filled_by(bead_count, k => {
      @confined(@pulled(k, push - min(squeezes[k] - least, most_squeeze), scale))
    })
  }
}

// Where a bead is moved to by its neighbors, the sap, the cell's skeleton and its anchor.
fn Outline.pulled(self, k: Int, push: F32, scale: F32) -> Vec2 {
  (before, after, anchor) = (polygon.previous(@beads, k), polygon.next(@beads, k), @anchors[k])

  // Suction draws a bead toward the center. If it drew each side straight in, two could cross.
  outward = if push > 0.0 {
    (before - after).perpendicular() * 0.5
  } else {
    (@beads[k] - @center) * 0.1
  }

  taut = @beads[k].mix(before.mix(after, 0.5), tension) + outward * push
  bead = taut.mix(@center.mix(anchor.place, scale), skeleton)

  tether = anchor.place - bead
  bead + tether * min(anchor.grip * @hold * scale * scale / (tether.length() + 0.001), 1.0)
}

fn Outline.confined(self, place: Vec2) -> Vec2 {
  var bead = place
  for wall in @walls {
    depth = wall.depth_of(bead)
    if depth < 0.0 { bead -= wall.inward * depth }
  }

  bead
}
