// The lesson on the page, and taking over from it.
import shading { vec2 }
import test_tabs { BrowserTab, css, wait }
import ./helpers/devices { Device, finger, keys, mouse, second_finger }
import ./helpers/microscope { bystander, open_microscope, pass_time }
import ./helpers/panel { broken_count, drops_of_brine, expect_view, invitation }

// `open_microscope` says why a test needs its own time limit.
with test_tabs

fn lit_tool(tab: BrowserTab) -> Text { tab.texts(css(".tool[aria-pressed=true]"))[0] }

// The lesson has pricked one cell by then. Its flame is burning, but hasn't yet scalded any.
fn open_lesson_at(tool: Str) -> BrowserTab {
  tab = open_microscope()

  // Even a GPU that isn't drawing is much quicker in a tiny window.
  tab.resize(100, 120)
  wait(if tool == "Needle" { 80s } else { 85600ms })
  tab.resize(960, 560)
  expect broken_count(tab) == 1 and lit_tool(tab) == tool and tab.is_visible(invitation)
  tab
}

// A long press and a drag should end the lesson, and do nothing else. Each case is a test of its
// own, so that they sit through the lesson side by side.
fn expect_harmless_takeover(tool: Str, device: Device, is_paused: Bool = false) {
  tab = open_lesson_at(tool)
  if is_paused { tab.click("Pause") }
  device.press(tab, :place(bystander))
  wait(5s)
  expect tab.texts(css(".chart p"))[0].ends_with("at 20 °C")
  device.move(tab, :place(vec2(120, 24)))
  device.lift(tab)
  expect not tab.is_visible(invitation) and lit_tool(tab) == tool
  expect tab.is_visible("Resume") == is_paused
  if is_paused { tab.click("Resume") }
  expect broken_count(tab) == 1

  // The next press uses the tool.
  device.press(tab, :place(bystander))
  if tool == "Flame" { wait(5s) }
  device.lift(tab)
  expect if tool == "Needle" { broken_count(tab) == 2 } else { broken_count(tab) > 1 }
  expect tab.texts(css(".cell .condition")) == ["Broken"]
}

test "the lesson drips by itself, waits while it's paused, and stops when the student takes over" {
  set_time_limit(16m)
  tab = open_microscope()
  first_caption = "Brine runs in at one edge, and the paper draws it across the onion skin."
  pass_time(tab, 4s)
  expect tab.is_visible(first_caption)
  expect tab.is_visible("Water is leaving, toward the stronger solution.")

  tab.click("Pause")
  paused = tab.texts(css(".balance span"))
  pass_time(tab, 1s)
  expect tab.texts(css(".balance span")) == paused

  tab.click("Look")
  expect not tab.is_visible(first_caption)
  tab.click("Show me")
  expect tab.is_visible(first_caption) and tab.is_visible("Bath 0 mOsm")
}

test "the mouse takes the lesson's needle, and pricks only at its next press" {
  set_time_limit(16m)
  expect_harmless_takeover("Needle", :mouse)
}

test "a finger takes the lesson's needle, and pricks only at its next press" {
  set_time_limit(16m)
  expect_harmless_takeover("Needle", :finger)
}

test "Space takes a paused lesson's needle, and pricks only at its next press" {
  set_time_limit(16m)
  expect_harmless_takeover("Needle", :keys, is_paused: true)
}

test "the mouse takes the lesson's flame, and warms only at its next press" {
  set_time_limit(16m)
  expect_harmless_takeover("Flame", :mouse)
}

test "a finger takes a paused lesson's flame, and warms only at its next press" {
  set_time_limit(16m)
  expect_harmless_takeover("Flame", :finger, is_paused: true)
}

test "Space takes the lesson's flame, and warms only at its next press" {
  set_time_limit(16m)
  expect_harmless_takeover("Flame", :keys)
}

// The second finger is late, and the first has slid.
test "a pinch that ends the lesson zooms, and pricks nothing" {
  set_time_limit(16m)
  tab = open_lesson_at("Needle")
  finger.press(tab, :place(vec2(54, 45)))
  finger.move(tab, :place(vec2(50, 45)))
  wait(500ms)
  second_finger.press(tab, :place(vec2(70, 45)))
  finger.move(tab, :place(vec2(40, 45)))
  second_finger.move(tab, :place(vec2(80, 45)))
  second_finger.lift(tab)
  finger.lift(tab)
  expect broken_count(tab) == 1
  expect_view(tab, place => place * 2.0 - vec2(60, 45))
}

test "the first click pricks, if the lesson was ended by choosing the needle" {
  set_time_limit(16m)
  tab = open_lesson_at("Needle")
  tab.click("Needle")
  mouse.click(tab, :place(bystander), held: 100ms)
  expect broken_count(tab) == 2
}

// The lesson's own first drop isn't due for a second and a half.
test "the press that takes a pipette from the lesson drips" {
  set_time_limit(16m)
  (tab, device) = (open_microscope(), each(mouse, finger, keys))
  wait(200ms)
  device.press(tab, :place(vec2(4, 52)))
  wait(100ms)
  device.lift(tab)
  expect not tab.is_visible(invitation) and drops_of_brine(tab) == 1
}
