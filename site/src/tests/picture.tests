// What the GPU draws, read back a pixel at a time.
import shading { Vec2, vec2 }
import test_tabs { BrowserTab, TestColor, css, open_tab }
import ../sim/paper { Edge }
import ../sim/skin { Chamber }
import ./helpers/devices { mouse }
import ./helpers/microscope {
  chamber_near, color_of, look, open_microscope, open_with, papered_edges, pass_time, pixel_of,
}

// `open_microscope` says why a test needs its own time limit.
with test_tabs

fn is_purple(color: TestColor) -> Bool { color.r > color.g + 30 and color.b > color.g + 30 }

fn is_aqua(color: TestColor) -> Bool { color.g > color.r + 15 and color.b > color.r + 15 }

fn is_orange(color: TestColor) -> Bool { color.r > color.g and color.g > color.b + 15 }

fn is_dart(color: TestColor) -> Bool { color.b > color.r + 100 and color.b > color.g + 60 }

fn is_grain(color: TestColor) -> Bool { is_aqua(color) and color.g < 195 }

// Searches a few squares round a place, for something that's small and moving.
fn shows_near(tab: BrowserTab, place: Vec2, is_wanted: fn(TestColor) -> Bool) -> Bool {
  (x, y) = pixel_of(tab, place)
  for down in -10..10 {
    for across in -16..16 {
      if is_wanted(tab.color_at(css("canvas"), x + F64(across), y + F64(down))) { return true }
    }
  }

  false
}

// A place that's just inside a cell's farthest corner.
fn far_end(chamber: Chamber) -> Vec2 {
  corner = chamber.corners.max_by(it => (it - chamber.center).length()) else chamber.center
  chamber.center.mix(corner, 0.8)
}

test "a cell pulls away from its wall in brine, and deepens in color" {
  set_time_limit(16m)
  tab = open_microscope()
  cell = chamber_near(vec2(20, 52))
  look(tab)
  plump = color_of(tab, cell.center)
  expect is_purple(plump) and is_purple(color_of(tab, far_end(cell)))
  expect color_of(tab, cell.corners[0]).b < 140 and is_orange(color_of(tab, cell.corners[0]))
  expect tab.texts(css(".census li"))
    == ["{skin.peel(1).size} turgid", "0 limp", "0 plasmolyzed", "0 broken"]
  expect tab.texts(css(".balance span")) == ["Sap 346 mOsm", "Bath 0 mOsm", "Wall 8.4 bar"]
  expect tab.texts(css(".chart p")) == ["108% full, at 20 °C"]

  mouse.click(tab, :place(vec2(4, 52)), held: 6s)
  look(tab)
  expect not is_purple(color_of(tab, far_end(cell)))
  expect color_of(tab, cell.center).g < plump.g - 20
  expect is_aqua(color_of(tab, vec2(3, 40))) and not is_aqua(color_of(tab, vec2(140, 10)))

  expect tab.texts(css(".cell .condition")) == ["Plasmolyzed"]
  expect tab.is_visible("Water is leaving, toward the stronger solution.")

  expect shows_near(tab, cell.center + vec2(0, 2.5), is_dart)
  expect shows_near(tab, vec2(6, 62), is_grain)

  wall = color_of(tab, chamber_near(vec2(100, 52)).corners[0])
  expect wall.g > 160 and wall.r > wall.g + 15

  bulb = color_of(tab, vec2(11.8, 37))
  expect bulb.r > 150 and bulb.g < 100 and bulb.b < 100
}

test "the needle drains a cell, and the flame glows, each where it's held" {
  set_time_limit(16m)
  tab = open_microscope()
  (cell, open_water) = (chamber_near(vec2(60, 30)), vec2(130, 100))
  tab.click("Needle")
  mouse.click(tab, :place(far_end(cell)), held: 100ms)
  pass_time(tab, 4s)
  expect tab.is_visible("A needle tore its membrane, which can't hold the sap in.")
  expect tab.is_visible("1 broken")
  tab.click("Flame")
  mouse.click(tab, :place(open_water), held: 2s)
  look(tab)
  expect color_of(tab, open_water) == TestColor { r: 255, g: 255, b: 231, a: 255 }
  expect is_orange(color_of(tab, open_water + vec2(3, 0)))
    and not is_orange(color_of(tab, vec2(10, 100)))

  // The sap has gone from one end of the cell, and has stained the water at the other.
  drained = color_of(tab, cell.center.mix(far_end(cell), -0.9))
  stained = color_of(tab, cell.center.mix(far_end(cell), 0.85))
  expect drained.g > 160
  expect stained.r > stained.b and stained.b > stained.g + 20

  wound = color_of(tab, far_end(cell))
  expect (wound.r, wound.b) == (129, 129)
}

test "sugar tints the water amber, and rinsing clears it" {
  set_time_limit(16m)
  tab = open_microscope()
  corner = vec2(6, 6)
  tab.click("Sugar")
  mouse.click(tab, :place(corner), held: 1s)
  look(tab)
  expect is_orange(color_of(tab, vec2(4, 9)))

  tab.click("Water")
  mouse.click(tab, :place(corner), held: 2s)
  look(tab)
  expect not is_orange(color_of(tab, vec2(4, 9)))
}

test "the paper moves opposite the pipette, and the slide outlasts the GPU" {
  set_time_limit(16m)
  tab = open_microscope()
  (left, right) = (vec2(-2, 52), vec2(146, 52))
  look(tab)
  expect color_of(tab, left).g < 80 and color_of(tab, right).g > 160

  mouse.click(tab, :place(vec2(138, 98)), held: 1s)
  tab.lose_gpu(missing_for: 1s)
  pass_time(tab, 2200ms)
  look(tab)
  expect color_of(tab, left).g > 160 and color_of(tab, right).g < 80
  expect is_aqua(color_of(tab, vec2(135, 101)))

  tab.click("Fresh slide")
  pass_time(tab, 200ms)
  look(tab)
  expect not is_aqua(color_of(tab, vec2(135, 101)))
}

test "the one strip of paper goes to the bottom and to the top, and is centered there" {
  set_time_limit(16m)
  (drop, edge, y) = each((vec2(72, 4), Edge.bottom, F32(106)), (vec2(60, 100), Edge.top, F32(-2)))
  tab = open_with("Sugar")
  mouse.click(tab, :place(drop), held: 1s)
  expect papered_edges(tab) == [edge]
  for side in [F32(-1), 1] {
    end = vec2(72.0 + side * F32(paper.width) / 2.0, y)
    expect color_of(tab, end - vec2(side, 0)).g > 160 and color_of(tab, end + vec2(side, 0)).g < 80
  }
}

test "a browser with no GPU is told so" {
  expect open_tab("/").is_visible("This page needs WebGPU.")
}
