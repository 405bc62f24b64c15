// The small signs of what's happening to a cell, and the ripples from a drop.
import shading { clamp, fract, random, rgb, sign, smoothstep, vec2, white }
import ../rules/slide { Slide }
import ../sim/drop { Drop }
import ../sim/grid
import ../sim/outline { bead_count }
import ../sim/polygon
import ../sim/tissue { Site }
import ./marks { Mark }

const plum = rgb(0.22, 0.03, 0.22)
const gold = rgb(1, 0.62, 0.02)
const water_blue = rgb(0.02, 0.2, 0.95)

// The threads of membrane that still tie a shrunken cell to its wall.
pub fn threads(site: Site) -> List<Mark> {
  var marks = List<Mark>()
  for k, anchor in site.outline.anchors {
    bead = site.outline.beads[k]
    if anchor.grip < 0.06 or (bead - anchor.place).length() < 0.4 { continue }
    root = bead + (bead - anchor.place).normalize_or_zero() * 0.15
    marks.push(Mark {
      from: root,
      to: anchor.place,
      radii: vec2(0.07, 0.025),
      fill: plum.with_alpha(0.55),
    })
  }

  marks
}

// Blue darts cross a whole membrane wherever water does, and go the same way.
pub fn crossings(site: Site, slide: Slide, seconds: F32) -> List<Mark> {
  (cell, beads) = (slide.cells[site.id], site.outline.beads)
  var marks = List<Mark>()
  if cell.membrane != :whole { return marks }
  for k in 0..bead_count by 4 {
    suction = F32(cell.suction(slide.squares[grid.square_at(beads[k])]))
    if suction.abs() < 500.0 { continue }

    inward = (polygon.next(beads, k) - polygon.previous(beads, k)).perpendicular()
    way = inward.normalize_or_zero() * sign(suction)
    progress = fract(seconds * 0.7 + random(site.id * bead_count + k)) * 2.0 - 1.0
    head = beads[k] + way * (progress * 1.5 + 0.3)
    size = clamp(suction.abs() / 7000.0, 0, 1).sqrt() * smoothstep(1, 0.5, progress.abs())
    marks.push(Mark {
      from: head - way * size,
      to: head,
      radii: vec2(0.04, 0.3) * size,
      fill: water_blue.with_alpha(min(size * 3.0, 1.0)),
      rim: white.with_alpha(size * 0.7),
      rim_width: 0.07,
    })
  }

  marks
}

// A gold line round the cell that the panel is reading.
pub fn highlight(site: Site) -> List<Mark> {
  corners = site.chamber.corners
  List.filled_by(corners.size, k => Mark {
    from: corners[k],
    to: polygon.next(corners, k),
    radii: vec2(0.19, 0.19),
    fill: gold.opaque(),
  })
}

pub fn wound(site: Site) -> Mark? {
  Mark.circle(try site.wound, 0.5, fill: plum.opaque(), rim: white.with_alpha(0.8), rim_width: 0.16)
}

pub fn ripples(fallen: Drop) -> List<Mark> {
  var marks = List<Mark>()
  fading = (1.0 - fallen.progress()).powi(2)
  for ring in 1..=2 {
    radius = fallen.progress().sqrt() * drop.radius * F32(ring) * 0.75
    marks.push(
      Mark.circle(fallen.place, radius, rim: white.with_alpha(fading * 0.8), rim_width: 0.35)
    )
    marks.push(
      Mark.circle(fallen.place, radius + 0.3, rim: plum.with_alpha(fading * 0.4), rim_width: 0.2)
    )
  }

  marks
}
