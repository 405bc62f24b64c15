// When a press of the mouse, a finger or Space uses the tool.
import shading { vec2 }
import test_tabs { css, wait }
import ../sim/grid
import ../sim/skin
import ./helpers/devices { finger, keys, mouse, second_finger }
import ./helpers/microscope { chamber_near, open_microscope, open_with, pass_time }
import ./helpers/panel { broken_count, drops_of_brine }

// `open_microscope` says why a test needs its own time limit.
with test_tabs

test "a click with Look doesn't turn into a prick while the slide is paused" {
  set_time_limit(16m)
  tab = open_microscope()
  tab.click("Look")
  tab.click("Pause")
  mouse.click(tab, :place(chamber_near(vec2(50, 40)).center), held: 200ms)
  tab.click("Needle")
  tab.click("Resume")
  pass_time(tab, 400ms)
  expect tab.is_visible("0 broken")
}

test "a finger that only rests with the needle, or is interrupted, pricks nothing" {
  set_time_limit(16m)
  tab = open_with("Needle")
  finger.press(tab, :place(vec2(50, 45)))
  wait(1s)
  second_finger.press(tab, :place(vec2(70, 45)))
  finger.lift(tab)
  second_finger.lift(tab)
  expect broken_count(tab) == 0

  finger.press(tab, :place(vec2(50, 45)))
  tab.cancel_touch()
  expect broken_count(tab) == 0
}

test "one finger pricks a cell by a tap, and scratches several by a drag" {
  set_time_limit(16m)
  tab = open_with("Needle")
  finger.click(tab, :place(chamber_near(vec2(30, 30)).center))
  expect broken_count(tab) == 1

  finger.press(tab, :place(chamber_near(vec2(70, 30)).center))
  wait(400ms)
  for place in [vec2(70, 45), vec2(70, 60)] {
    finger.move(tab, :place(chamber_near(place).center))
    wait(200ms)
  }

  finger.lift(tab)
  expect broken_count(tab) >= 3
}

test "one finger lets a drop fall by a tap, and more by holding" {
  set_time_limit(16m)
  tab = open_with("Brine")
  finger.click(tab, :place(vec2(72, 52)))
  expect drops_of_brine(tab) == 1

  finger.press(tab, :place(vec2(72, 52)))
  wait(1150ms)
  finger.lift(tab)
  expect drops_of_brine(tab) == 4
}

test "a Space that's held to drip doesn't prick when the needle is picked up" {
  set_time_limit(16m)
  tab = open_with("Brine")
  tab.focus(css("canvas"))
  tab.key_down("space")
  wait(200ms)
  tab.press("4")
  tab.key_repeat("space")
  expect broken_count(tab) == 0
}

test "a click while the GPU is away doesn't prick the next slide" {
  set_time_limit(16m)
  tab = open_with("Needle")
  tab.lose_gpu(missing_for: 1s)
  wait(200ms)
  mouse.click(tab, :place(vec2(72, 52)), held: 100ms)
  tab.click("Fresh slide")
  wait(3s)
  expect broken_count(tab) == 0

  mouse.click(tab, :place(vec2(72, 52)), held: 100ms)
  expect broken_count(tab) == 1
}

test "any press ends when the tool or the slide is changed" {
  set_time_limit(16m)
  (tab, device) = (open_with("Water"), each(mouse, finger, keys))
  for lingering in [0ms, 400ms] {
    tab.click("Water")
    device.press(tab, :place(grid.middle))
    tab.press("4")
    wait(lingering)
    device.move(tab, :place(vec2(72, 70)))
    device.lift(tab)
    expect broken_count(tab) == 0

    device.press(tab, :place(grid.middle))
    tab.press_in("Fresh slide", "enter")
    wait(lingering)
    device.move(tab, :place(vec2(72, 70)))
    device.lift(tab)
    expect broken_count(tab) == 0
  }

  device.press(tab, :place(grid.middle))
  device.move(tab, :place(vec2(72, 70)))
  device.lift(tab)
  expect broken_count(tab) > 0
}

test "a quick scratch breaks every cell that it crosses, by the mouse or by a finger" {
  set_time_limit(16m)
  tab = open_with("Needle")
  (from, to) = (vec2(70, 20), vec2(70, 80))
  each(mouse, finger).drag(tab, :place(from), :place(to))

  line = List.filled_by(601, k => from.mix(to, F32(k) / 600.0))
  expect broken_count(tab) == skin.peel(1).count(cell => line.any(place => cell.has(place)))
}

test "a needle that's down isn't dragged to a hovering mouse or to a finger that lands" {
  set_time_limit(16m)
  tab = open_with("Needle")
  keys.press(tab, :place(grid.middle))
  mouse.move(tab, :place(vec2(30, 30)))
  finger.press(tab, :place(vec2(110, 80)))
  expect broken_count(tab) == 1
}
