import shading { direction, vec2 }
import ./drop { Solution }
import ./world { World }

fn Outline.settle(edit self, coverage: F32) {
  from = @coverage()
  for step in 0..120 {
    @step(shading.mix(from, coverage, min(F32(step) / 60.0, 1.0)), _ => 0.0)
  }
}

fn Outline.is_tangled(self) -> Bool {
  for j, a in @beads {
    for k, c in @beads[..j] {
      (b, d) = (polygon.next(@beads, j), polygon.next(@beads, k))
      if separates(a, b, c, d) and separates(c, d, a, b) { return true }
    }
  }

  false
}

// Whether the line through a and b passes between c and d. Beads that lie along one wall are in
// line, so which side they come out on is only rounding.
fn separates(a: Vec2, b: Vec2, c: Vec2, d: Vec2) -> Bool {
  (b - a).cross(c - a) * (b - a).cross(d - a) < -1.0e-7
}

test "every outline follows its sap down and back up, inside its wall and without tangling" {
  coverages: List<F32> = [0.7, 0.4, 0.12, 0.6, 0.97]
  for id, chamber in skin.peel(each(1..4)) {
    var outline = Outline(chamber, id * 100)
    for coverage in coverages {
      outline.settle(coverage)
      expect (outline.coverage() - coverage).abs() < 0.02
      expect outline.beads.all(bead => chamber.sides.all(side => side.depth_of(bead) > 0.2))
      expect not outline.is_tangled()
    }
  }
}

test "the end that's squeezed harder pulls away from its wall" {
  chamber = skin.peel(1)[20]
  var from_left = Outline(chamber, 0), from_right = Outline(chamber, 0)
  for _ in 0..100 {
    from_left.step(0.6, place => if place.x < chamber.center.x { 0.05 } else { 0.0 })
    from_right.step(0.6, place => if place.x > chamber.center.x { 0.05 } else { 0.0 })
  }

  expect polygon.center(from_left.beads).x > polygon.center(from_right.beads).x + 0.5
}

// The paper draws it to the right, so its left front stands across some cells for a long while.
test "no outline tangles at the front of the strongest brine" {
  var world = World(1)
  for _ in 0..80 {
    world.drip(vec2(72, 4), Solution { liquid: :brine, millimolar: 1000 })
    for _ in 0..10 { world.step() }
    expect world.sites.count(site => site.outline.is_tangled()) == 0
  }
}

// A front is as sharp as can be, and may squeeze twice as hard as the strongest brine does.
test "an outline follows its sap without tangling, whatever fronts cross it" (
  number: u8,
  seed: u16,
) {
  chambers = skin.peel(number)
  for id in Int(seed) % 8..chambers.size by 8 {
    var outline = Outline(chambers[id], id * 100), from: F32 = 1
    for front in 0..4 {
      luck = List.filled_by(4, k => random(((Int(seed) * 100 + id) * 4 + front) * 4 + k))
      (way, offset) = (direction(luck[0] * 6.28), luck[1] * 12.0 - 6.0)
      (squeeze, coverage) = (luck[2] * 0.6, 0.12 + luck[3] * 0.85)
      for step in 1..=150 {
        outline.step(
          shading.mix(from, coverage, min(F32(step) / 60.0, 1.0)),
          place => if (place - chambers[id].center).dot(way) > offset { squeeze } else { 0.0 },
        )
        if step % 15 == 0 { expect not outline.is_tangled() }
      }

      expect (outline.coverage() - coverage).abs() < 0.02
      from = coverage
    }
  }
}
