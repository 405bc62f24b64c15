// What starts, holds and ends a soak on the page.
import shading { vec2 }
import test_tabs { css, wait }
import ../sim/drop { Solution }
import ../sim/grid
import ../sim/world { World }
import ./helpers/devices { finger, keys, mouse, second_finger }
import ./helpers/microscope { bystander, color_of, look, open_microscope, open_with }
import ./helpers/panel { broken_count, invitation, supplied }
import ./helpers/soaks {
  expect_no_dripping, finish_soak, first_row, read_results, soak_status, start_soak,
}

// `open_microscope` says why a test needs its own time limit.
with test_tabs

// Part of a drop at the edge misses the coverslip.
fn salt_in_edge_drop() -> Int {
  var world = World(1)
  world.drip(vec2(4, 52), Solution { liquid: :brine, millimolar: 600 })
  for _ in 0..10 { world.step() }
  world.slide.supplied.salt
}

test "Soak is enabled while a pipette is lit and some cell is unbroken" {
  set_time_limit(16m)
  tab = open_microscope()
  expect not tab.is_disabled("Soak")
  for k, tool in ["Brine", "Sugar", "Water", "Needle", "Flame", "Look"] {
    tab.click(tool)
    expect tab.is_disabled("Soak") == (k >= 3)
  }

  tab.click("Needle")
  wait(200ms)
  for y in 4..104 by 4 {
    mouse.drag(tab, :place(vec2(0, F32(y))), :place(vec2(144, F32(y))))
  }

  expect broken_count(tab) == 67
  tab.click("Water")
  expect tab.is_disabled("Soak")
  tab.click("Fresh slide")
  expect not tab.is_disabled("Soak")
}

test "a soak ends the lesson and a pause, shows its pipette, and runs four times as fast" {
  set_time_limit(16m)
  tab = open_microscope()
  wait(200ms)
  tab.click("Pause")
  tab.click("Soak")
  expect not tab.is_visible(invitation) and tab.is_visible("Pause") and tab.is_visible("Stop")
  expect soak_status(tab) == "Dripping 0.60 mol/L brine."
  wait(800ms)
  expect tab.is_visible("0 of 67 cells have settled.")

  tab.click("Look")
  look(tab)
  bulb = color_of(tab, vec2(11.8, 37))
  expect bulb.r > 150 and bulb.g < 100 and bulb.b < 100

  tab.click("Stop")
  tab.set_gpu_drawing(false)
  wait(700ms)
  expect supplied(tab)[1] == 12 * salt_in_edge_drop()
}

test "the needle, Stop, Fresh slide and Show me each end a soak with no row" {
  set_time_limit(16m)
  (tab, interruption) = (open_microscope(), each("Needle", "Stop", "Fresh slide", "Show me"))
  start_soak(tab, "Sugar", 400)
  wait(2s)
  tab.click("Needle")
  wait(200ms)
  expect soak_status(tab) == "Dripping 0.40 mol/L sugar." and not tab.is_disabled("Stop")

  if interruption == "Needle" {
    mouse.click(tab, :place(bystander), held: 100ms)
  } else {
    tab.click(interruption)
  }

  expect soak_status(tab) == "" and not tab.is_visible("Stop")
  expect broken_count(tab) == if interruption == "Needle" { 1 } else { 0 }
  expect tab.is_visible(invitation) == (interruption == "Show me")
  if interruption != "Show me" {
    expect tab.is_disabled("Soak")
    expect_no_dripping(tab)
  }

  tab.click("Water")
  expect not tab.is_disabled("Soak") and read_results(tab).0.is_empty()
}

test "a soak's last words outlast Look but not a drop, and Stop takes its count away" {
  set_time_limit(16m)
  tab = open_with("Water")
  tab.click("Soak")
  wait(200ms)
  recorded = "Recorded a row: 0.0% plasmolyzed in water."
  expect soak_status(tab) == recorded
  for (tool, said) in [("Look", recorded), ("Water", "")] {
    tab.click(tool)
    mouse.click(tab, :place(grid.middle), held: 100ms)
    expect soak_status(tab) == said
  }

  start_soak(tab, "Sugar")
  wait(1s)
  expect soak_status(tab) == "Dripping 0.60 mol/L sugar."
  expect tab.is_visible("0 of 67 cells have settled.")
  tab.click("Stop")
  expect tab.texts(css(".soak")) == ["Soak Results"]
}

test "a pipette or the flame ends a paused soak, by every device" {
  set_time_limit(16m)
  (tab, device) = (open_microscope(), each(mouse, finger, keys))
  for tool in ["Flame", "Brine"] {
    start_soak(tab, "Sugar", 400)
    tab.click("Pause")
    tab.click(tool)
    wait(200ms)
    expect tab.is_visible("Stop")
    device.press(tab, :place(grid.middle))
    device.lift(tab)
    expect tab.is_visible("Soak") and tab.is_visible("Pause") and soak_status(tab) == ""
  }

  expect supplied(tab)[1] == 0
  wait(700ms)
  expect supplied(tab)[1] > 0
}

test "a soak lifts a pipette that a finger is still holding" {
  set_time_limit(16m)
  tab = open_with("Brine")
  finger.press(tab, :place(grid.middle))
  wait(500ms)
  tab.press_in("Soak", "enter")
  wait(200ms)
  tab.press_in("Stop", "enter")
  expect_no_dripping(tab)
}

test "a soak keeps its solution while the student looks around, and a pause holds it" {
  set_time_limit(16m)
  tab = open_microscope()
  start_soak(tab, "Sugar", 400)
  wait(1s)
  tab.click("Brine")
  tab.type("Strength", "1000")
  for tool in ["Brine", "Look"] {
    tab.click(tool)
    finger.press(tab, :place(vec2(50, 45)))
    wait(100ms)
    second_finger.press(tab, :place(vec2(70, 45)))
    second_finger.move(tab, :place(vec2(80, 45)))
    second_finger.lift(tab)
    finger.lift(tab)
    wait(400ms)
  }

  mouse.drag(tab, :place(vec2(60, 40)), :place(vec2(90, 56)))
  expect read_results(tab).0.is_empty() and not tab.is_disabled("Zoom out")

  tab.click("Pause")
  expect_no_dripping(tab)
  expect soak_status(tab) == "Dripping 0.40 mol/L sugar."
  tab.click("Resume")
  finish_soak(tab)
  expect read_results(tab).0 == [first_row] and supplied(tab)[1] == 0
}

test "a soak's progress and Stop stay in sight with the slide, however the panel is scrolled" {
  set_time_limit(16m)
  (width, height) = each((960, 560), (390, 664), (320, 480), (667, 320))
  tab = open_microscope()
  tab.resize(width, height)
  start_soak(tab, "Sugar", 400)
  wait(300ms)
  for distance in [-2000.0, 2000.0] {
    tab.scroll_by(css("aside"), 0.0, distance)
    (panel, slide) = (tab.bounding_box(css("aside")), tab.bounding_box(css("canvas")))
    expect slide.y >= 0.0 and slide.y + slide.height <= F64(height)
    for part in ["Stop", css(".soak [role=status]"), css(".soak .muted")] {
      box = tab.bounding_box(part)
      expect box.y >= panel.y and box.y + box.height <= F64(height)
      expect box.x >= panel.x and box.x + box.width <= F64(width)
    }
  }
}

test "a soak of a slide that has settled ends within a second, and says so in sight" {
  set_time_limit(16m)
  tab = open_microscope()
  start_soak(tab, "Water")
  tab.resize(390, 664)
  tab.scroll_by(css("aside"), 0.0, 2000.0)
  wait(1s)
  expect tab.bounding_box(css(".soak [role=status]")).y >= tab.bounding_box(css("aside")).y
  tab.resize(960, 560)
  expect soak_status(tab) == "Recorded a row: 0.0% plasmolyzed in water." and tab.is_visible("Soak")
  expect read_results(tab).0 == ["1 water 0.00 67 0 0 0 0.0"]
}
