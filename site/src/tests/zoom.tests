// Zooming and moving the view, and where the tool then lands.
import shading { vec2 }
import test_tabs { css, wait }
import ../sim/skin
import ./helpers/devices { finger, mouse, second_finger }
import ./helpers/microscope {
  bystander, chamber_near, color_of, look, open_microscope, open_with, pass_time, zoom_in,
}
import ./helpers/panel { broken_count, drops_of_brine, expect_view }

// `open_microscope` says why a test needs its own time limit.
with test_tabs

test "a drag moves the view with Look, and with no other tool" {
  set_time_limit(16m)
  tab = open_with("Water")
  tab.click("Zoom in")
  mouse.drag(tab, :place(vec2(60, 40)), :place(vec2(90, 56)))
  expect_view(tab, place => place * 2.0 - vec2(72, 52))

  tab.click("Look")
  mouse.drag(tab, :place(vec2(60, 40)), :place(vec2(90, 56)))
  expect_view(tab, place => place * 2.0 - vec2(72, 52) + vec2(30, 16))

  finger.press(tab, :place(vec2(90, 56)))
  finger.move(tab, :place(vec2(40, 30)))
  finger.lift(tab)
  expect_view(tab, place => place * 2.0 - vec2(72, 52) - vec2(20, 10))
}

test "the wheel zooms about the pointer, as far as eight times" {
  set_time_limit(16m)
  tab = open_with("Needle")
  for _ in 0..10 { tab.scroll_by(css("canvas"), 0.0, -500.0) }
  expect tab.is_disabled("Zoom in") and broken_count(tab) == 0

  for offset in [vec2(0, -6.5), vec2(0, 0), vec2(0, 6.5)] {
    id = skin.peel(1).find_where(cell => cell.has(vec2(72, 52) + offset))
      else panic("no cell is there")
    mouse.move(tab, :place(vec2(72, 52) + offset * 8.0))
    wait(200ms)
    expect tab.texts(css(".cell h2")) == ["Cell {id + 1}"]
  }
}

// The first finger lands early, and slides a little.
test "two fingers zoom about their middle, and neither uses the tool" {
  set_time_limit(16m)
  tab = open_with(each("Needle", "Brine"))
  finger.press(tab, :place(vec2(54, 45)))
  finger.move(tab, :place(vec2(50, 45)))
  wait(200ms)
  second_finger.press(tab, :place(vec2(70, 45)))
  finger.move(tab, :place(vec2(40, 45)))
  second_finger.move(tab, :place(vec2(80, 45)))
  second_finger.lift(tab)
  wait(400ms)
  finger.lift(tab)
  expect broken_count(tab) == 0 and drops_of_brine(tab) == 0
  expect_view(tab, place => place * 2.0 - vec2(60, 45))
}

test "after a zoom, the needle pricks the cell that's drawn under it" {
  set_time_limit(16m)
  tab = open_microscope()
  cell = chamber_near(vec2(50, 40))
  magnified = cell.center * 2.0 - vec2(72, 52)
  tab.click("Needle")
  pass_time(tab, 200ms)
  tab.click("Zoom in")
  mouse.click(tab, :place(magnified), held: 100ms)
  look(tab)
  wound = color_of(tab, magnified + vec2(-0.3, 0.3))
  expect (wound.r, wound.b) == (129, 129)

  id = skin.peel(1).find(cell) else panic("it's not in the skin")
  expect tab.texts(css(".cell h2, .cell .condition")) == ["Cell {id + 1}", "Broken"]
}

test "the cell that the keys prick on a zoomed slide is in view" {
  set_time_limit(16m)
  tab = open_with("Needle")
  for _ in 0..2 { tab.press_in("Zoom in", "enter") }
  for _ in 0..13 { tab.press_in(css("canvas"), "left") }
  tab.press("space")
  expect broken_count(tab) == 1

  var seen = List<Text>()
  for x in 0..=144 by 24 {
    mouse.move(tab, :place(vec2(F32(144 - x), 52)))
    wait(100ms)
    seen += tab.texts(css(".cell .condition"))
  }

  expect seen.has("Broken") and seen.has("Turgid")
}

test "a finger that's resting with the needle pricks nothing once the view has moved" {
  set_time_limit(16m)
  tab = open_with("Needle")
  finger.press(tab, :place(bystander))
  zoom_in(tab, 1)
  finger.lift(tab)
  expect broken_count(tab) == 0
}

test "Space brings a needle that's out of sight into view, and pricks only at its next press" {
  set_time_limit(16m)
  tab = open_with("Needle")
  mouse.move(tab, :place(bystander))
  zoom_in(tab, 2)
  for count in 0..=1 {
    tab.press_in(css("canvas"), "space")
    expect broken_count(tab) == count
  }
}
