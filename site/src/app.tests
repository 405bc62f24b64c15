import random
import shading { Vec2, vec2 }
import test_tabs { BrowserTab, css, open_tab, wait }
import ./sim/drop { Solution }
import ./sim/grid
import ./sim/paper { Edge }
import ./sim/skin
import ./tests/helpers/microscope {
  bystander, chamber_near, color_of, look, open_microscope, open_with, papered_edges, pass_time,
  pixel_of,
}
import ./tests/helpers/panel {
  broken_count, drops_of_brine, expect_view, expect_whole_panel_in_sight, figures_in, invitation,
  ledger_rows, supplied,
}

with test_tabs

fn point_to(tab: BrowserTab, place: Vec2) {
  (x, y) = pixel_of(tab, place)
  tab.point_at(css("canvas"), x, y)
}

fn hold(tab: BrowserTab, place: Vec2, time: Duration) {
  point_to(tab, place)
  tab.pointer_down()
  pass_time(tab, time)
  tab.pointer_up()
}

test "the number keys choose tools, and only solutions have a strength" {
  tab = open_tab("/")
  tab.type("Strength", "250")
  expect tab.texts(css("output")) == ["0.25 mol/L"]
  tab.click("Sugar")
  tab.press("4")
  expect tab.texts(css(".tool[aria-pressed=true]")) == ["Needle"]
  expect tab.is_visible("Prick a cell, or scratch across several.")
  expect tab.is_disabled("Strength")
}

test "the lesson drips by itself, waits while it's paused, and stops when the student takes over" {
  set_time_limit(16m)
  tab = open_microscope()
  first_caption = "Brine runs in at one edge, and the paper draws it across the onion skin."
  pass_time(tab, 4s)
  expect tab.is_visible(first_caption)
  expect tab.is_visible("Water is leaving, toward the stronger solution.")

  tab.click("Pause")
  paused = tab.texts(css(".balance span"))
  pass_time(tab, 1s)
  expect tab.texts(css(".balance span")) == paused

  tab.click("Look")
  expect not tab.is_visible(first_caption)
  tab.click("Show me")
  expect tab.is_visible(first_caption) and tab.is_visible("Bath 0 mOsm")
}

// ## Fingers, and moving the view
//
// A place here is where the pointer would be if the view had never moved.

fn finger_down(tab: BrowserTab, place: Vec2, finger: Int = 1) {
  (x, y) = pixel_of(tab, place)
  tab.finger_down(css("canvas"), x, y, finger: finger)
}

fn finger_move(tab: BrowserTab, place: Vec2, finger: Int = 1) {
  (x, y) = pixel_of(tab, place)
  tab.finger_move(css("canvas"), x, y, finger: finger)
}

fn drag(tab: BrowserTab, from: Vec2, to: Vec2) {
  point_to(tab, from)
  tab.pointer_down()
  point_to(tab, to)
  tab.pointer_up()
}

// Cell 27 is at 8.152 bar, cells 15 and 48 are at 6.351, and cells 46 and 62 are at 6.256.
test "the wall's pressure is shown to the nearest tenth of a bar" {
  set_time_limit(16m)
  tab = open_with("Look")
  for (number, bars) in [
    (27, "8.2"), (15, "6.4"), (48, "6.4"), (46, "6.3"), (62, "6.3"), (25, "8.4"),
  ] {
    point_to(tab, skin.peel(1)[number - 1].center)
    wait(200ms)
    expect tab.texts(css(".cell h2, span.wall")) == ["Cell {number}", "Wall {bars} bar"]
  }
}

type Device = mouse | finger | keys

fn Device.press(self, tab: BrowserTab, at: Vec2 = grid.middle) {
  point_to(tab, at)
  tab.focus(css("canvas"))
  match self {
    :mouse => tab.pointer_down()
    :finger => finger_down(tab, at)
    :keys => tab.key_down("space")
  }
}

fn Device.lift(self, tab: BrowserTab) {
  match self {
    :mouse => tab.pointer_up()
    :finger => tab.finger_up()
    :keys => tab.key_up("space")
  }
}

// The keys only move by one press of an arrow.
fn Device.move_and_lift(self, tab: BrowserTab, to: Vec2 = vec2(72, 70)) {
  tab.focus(css("canvas"))
  match self {
    :mouse => point_to(tab, to)
    :finger => finger_move(tab, to)
    :keys => {
      tab.key_repeat("space")
      tab.press("down")
    }
  }

  @lift(tab)
}

// ## The picture's edge, and a zoom in mid-scratch
//
// The picture is 640 by 560 pixels.

fn Device.press_pixel(self, tab: BrowserTab, x: F64, y: F64) {
  if self == :finger { return tab.finger_down(css("canvas"), x, y) }
  tab.point_at(css("canvas"), x, y)
  tab.pointer_down()
}

fn Device.move_to_pixel(self, tab: BrowserTab, x: F64, y: F64) {
  if self == :finger {
    tab.finger_move(css("canvas"), x, y)
  } else {
    tab.point_at(css("canvas"), x, y)
  }
}

// ## Taking over from the lesson

fn lit_tool(tab: BrowserTab) -> Text { tab.texts(css(".tool[aria-pressed=true]"))[0] }

// The lesson has pricked one cell by then. Its flame is burning, but hasn't yet scalded any.
fn open_lesson_at(tool: Str) -> BrowserTab {
  tab = open_microscope()

  // Even a GPU that isn't drawing is much quicker in a tiny window.
  tab.resize(100, 120)
  wait(if tool == "Needle" { 80s } else { 85600ms })
  tab.resize(960, 560)
  expect broken_count(tab) == 1 and lit_tool(tab) == tool and tab.is_visible(invitation)
  tab
}

// A long press and a drag should end the lesson, and do nothing else. Each case is a test of its
// own, so that they sit through the lesson side by side.
fn expect_harmless_takeover(tool: Str, device: Device, is_paused: Bool = false) {
  tab = open_lesson_at(tool)
  if is_paused { tab.click("Pause") }
  device.press(tab, at: bystander)
  wait(5s)
  expect tab.texts(css(".chart p"))[0].ends_with("at 20 °C")
  device.move_and_lift(tab, to: vec2(120, 24))
  expect not tab.is_visible(invitation) and lit_tool(tab) == tool
  expect tab.is_visible("Resume") == is_paused
  if is_paused { tab.click("Resume") }
  expect broken_count(tab) == 1

  // The next press uses the tool.
  device.press(tab, at: bystander)
  if tool == "Flame" { wait(5s) }
  device.lift(tab)
  expect if tool == "Needle" { broken_count(tab) == 2 } else { broken_count(tab) > 1 }
  expect tab.texts(css(".cell .condition")) == ["Broken"]
}

test "the mouse takes the lesson's needle, and pricks only at its next press" {
  set_time_limit(16m)
  expect_harmless_takeover("Needle", :mouse)
}

test "a finger takes the lesson's needle, and pricks only at its next press" {
  set_time_limit(16m)
  expect_harmless_takeover("Needle", :finger)
}

test "Space takes a paused lesson's needle, and pricks only at its next press" {
  set_time_limit(16m)
  expect_harmless_takeover("Needle", :keys, is_paused: true)
}

test "the mouse takes the lesson's flame, and warms only at its next press" {
  set_time_limit(16m)
  expect_harmless_takeover("Flame", :mouse)
}

test "a finger takes a paused lesson's flame, and warms only at its next press" {
  set_time_limit(16m)
  expect_harmless_takeover("Flame", :finger, is_paused: true)
}

test "Space takes the lesson's flame, and warms only at its next press" {
  set_time_limit(16m)
  expect_harmless_takeover("Flame", :keys)
}

// The second finger is late, and the first has slid.
test "a pinch that ends the lesson zooms, and pricks nothing" {
  set_time_limit(16m)
  tab = open_lesson_at("Needle")
  finger_down(tab, vec2(54, 45))
  finger_move(tab, vec2(50, 45))
  wait(500ms)
  finger_down(tab, vec2(70, 45), finger: 2)
  finger_move(tab, vec2(40, 45))
  finger_move(tab, vec2(80, 45), finger: 2)
  tab.finger_up(finger: 2)
  tab.finger_up()
  expect broken_count(tab) == 1
  expect_view(tab, place => place * 2.0 - vec2(60, 45))
}

test "the first click pricks, if the lesson was ended by choosing the needle" {
  set_time_limit(16m)
  tab = open_lesson_at("Needle")
  tab.click("Needle")
  hold(tab, bystander, 100ms)
  expect broken_count(tab) == 2
}

// The lesson's own first drop isn't due for a second and a half.
test "the press that takes a pipette from the lesson drips" {
  set_time_limit(16m)
  (tab, device) = (open_microscope(), each(Device.mouse, Device.finger, Device.keys))
  wait(200ms)
  device.press(tab, at: vec2(4, 52))
  wait(100ms)
  device.lift(tab)
  expect not tab.is_visible(invitation) and drops_of_brine(tab) == 1
}

// ## Soaking

fn start_soak(tab: BrowserTab, tool: Str, millimolar: Int? = none) {
  tab.click(tool)
  if millimolar is some(strength) { tab.type("Strength", "{strength}") }
  tab.click("Soak")
}

fn soak_status(tab: BrowserTab) -> Text { tab.texts(css(".soak [role=status]")).join("") }

fn expect_no_dripping(tab: BrowserTab) {
  wait(700ms)
  before = supplied(tab)
  wait(1s)
  expect supplied(tab) == before
}

test "Soak is enabled while a pipette is lit and some cell is unbroken" {
  set_time_limit(16m)
  tab = open_microscope()
  expect not tab.is_disabled("Soak")
  for k, tool in ["Brine", "Sugar", "Water", "Needle", "Flame", "Look"] {
    tab.click(tool)
    expect tab.is_disabled("Soak") == (k >= 3)
  }

  tab.click("Needle")
  wait(200ms)
  for y in 4..104 by 4 { drag(tab, vec2(0, F32(y)), vec2(144, F32(y))) }
  expect broken_count(tab) == 67
  tab.click("Water")
  expect tab.is_disabled("Soak")
  tab.click("Fresh slide")
  expect not tab.is_disabled("Soak")
}

// Part of a drop at the edge misses the coverslip.
fn salt_in_edge_drop() -> Int {
  var world = World(1)
  world.drip(vec2(4, 52), Solution { liquid: :brine, millimolar: 600 })
  for _ in 0..10 { world.step() }
  world.slide.supplied.salt
}

test "a soak ends the lesson and a pause, shows its pipette, and runs four times as fast" {
  set_time_limit(16m)
  tab = open_microscope()
  wait(200ms)
  tab.click("Pause")
  tab.click("Soak")
  expect not tab.is_visible(invitation) and tab.is_visible("Pause") and tab.is_visible("Stop")
  expect soak_status(tab) == "Dripping 0.60 mol/L brine."
  wait(800ms)
  expect tab.is_visible("0 of 67 cells have settled.")

  tab.click("Look")
  look(tab)
  bulb = color_of(tab, vec2(11.8, 37))
  expect bulb.r > 150 and bulb.g < 100 and bulb.b < 100

  tab.click("Stop")
  tab.set_gpu_drawing(false)
  wait(700ms)
  expect supplied(tab)[1] == 12 * salt_in_edge_drop()
}

test "the needle, Stop, Fresh slide and Show me each end a soak with no row" {
  set_time_limit(16m)
  (tab, interruption) = (open_microscope(), each("Needle", "Stop", "Fresh slide", "Show me"))
  start_soak(tab, "Sugar", 400)
  wait(2s)
  tab.click("Needle")
  wait(200ms)
  expect soak_status(tab) == "Dripping 0.40 mol/L sugar." and not tab.is_disabled("Stop")

  if interruption == "Needle" { hold(tab, bystander, 100ms) } else { tab.click(interruption) }
  expect soak_status(tab) == "" and not tab.is_visible("Stop")
  expect broken_count(tab) == if interruption == "Needle" { 1 } else { 0 }
  expect tab.is_visible(invitation) == (interruption == "Show me")
  if interruption != "Show me" {
    expect tab.is_disabled("Soak")
    expect_no_dripping(tab)
  }

  tab.click("Water")
  expect not tab.is_disabled("Soak") and read_results(tab).0.is_empty()
}

test "a pipette or the flame ends a paused soak, by every device" {
  set_time_limit(16m)
  (tab, device) = (open_microscope(), each(Device.mouse, Device.finger, Device.keys))
  for tool in ["Flame", "Brine"] {
    start_soak(tab, "Sugar", 400)
    tab.click("Pause")
    tab.click(tool)
    wait(200ms)
    expect tab.is_visible("Stop")
    device.press(tab)
    device.lift(tab)
    expect tab.is_visible("Soak") and tab.is_visible("Pause") and soak_status(tab) == ""
  }

  expect supplied(tab)[1] == 0
  wait(700ms)
  expect supplied(tab)[1] > 0
}

test "a soak lifts a pipette that a finger is still holding" {
  set_time_limit(16m)
  tab = open_with("Brine")
  finger_down(tab, grid.middle)
  wait(500ms)
  tab.press_in("Soak", "enter")
  wait(200ms)
  tab.press_in("Stop", "enter")
  expect_no_dripping(tab)
}

test "a soak's progress and Stop stay in sight with the slide, however the panel is scrolled" {
  set_time_limit(16m)
  (width, height) = each((960, 560), (390, 664), (320, 480), (667, 320))
  tab = open_microscope()
  tab.resize(width, height)
  start_soak(tab, "Sugar", 400)
  wait(300ms)
  for distance in [-2000.0, 2000.0] {
    tab.scroll_by(css("aside"), 0.0, distance)
    (panel, slide) = (tab.bounding_box(css("aside")), tab.bounding_box(css("canvas")))
    expect slide.y >= 0.0 and slide.y + slide.height <= F64(height)
    for part in ["Stop", css(".soak [role=status]"), css(".soak .muted")] {
      box = tab.bounding_box(part)
      expect box.y >= panel.y and box.y + box.height <= F64(height)
      expect box.x >= panel.x and box.x + box.width <= F64(width)
    }
  }
}

test "at 960 by 560 the whole panel is in sight, in the lesson, during a soak and after it" {
  set_time_limit(16m)
  tab = open_microscope()
  wait(2s)
  expect tab.is_visible(invitation)
  expect_whole_panel_in_sight(tab)

  tab.click("Fresh slide")
  start_soak(tab, "Sugar", 400)
  wait(1s)
  expect tab.is_visible("Stop") and tab.count(css(".soak .muted")) == 1
  expect_whole_panel_in_sight(tab)

  tab.click("Fresh slide")
  start_soak(tab, "Water")
  wait(1s)
  expect soak_status(tab).starts_with("Recorded a row")
  expect_whole_panel_in_sight(tab)
}

test "a soak of a slide that has settled ends within a second, and says so in sight" {
  set_time_limit(16m)
  tab = open_microscope()
  start_soak(tab, "Water")
  tab.resize(390, 664)
  tab.scroll_by(css("aside"), 0.0, 2000.0)
  wait(1s)
  expect tab.bounding_box(css(".soak [role=status]")).y >= tab.bounding_box(css("aside")).y
  tab.resize(960, 560)
  expect soak_status(tab) == "Recorded a row: 0.0% plasmolyzed in water." and tab.is_visible("Soak")
  expect read_results(tab).0 == ["1 water 0.00 67 0 0 0 0.0"]
}

// ## From a soak to its results

// Waits in a tiny window, which is much quicker.
fn finish_soak(tab: BrowserTab) {
  tab.resize(100, 120)
  for _ in 0..75 {
    if not soak_status(tab).starts_with("Dripping") { break }
    wait(1s)
  }

  tab.resize(960, 560)
  expect soak_status(tab).starts_with("Recorded a row")
}

// Reads the rows, and then each liquid's answer.
fn read_results(tab: BrowserTab) -> (List<Text>, List<Text>) {
  tab.click("Results")
  found = (tab.texts(css(".report tbody tr:has(button)")), tab.texts(css(".answer h3 + p")))
  tab.click("Close")
  found
}

fn soak_in(tab: BrowserTab, tool: Str, millimolar: Int? = none) {
  start_soak(tab, tool, millimolar)
  finish_soak(tab)
}

const first_row = "1 sugar 0.40 0 19 48 0 71.6"

test "soaks in sugar and in water give two rows, a rough half point and a file" {
  set_time_limit(16m)
  tab = open_microscope()
  soak_in(tab, "Sugar", 400)
  expect soak_status(tab) == "Recorded a row: 71.6% plasmolyzed in 0.40 mol/L sugar."
  expect tab.texts(css(".census li")) == ["0 turgid", "19 limp", "48 plasmolyzed", "0 broken"]
  expect_no_dripping(tab)
  expect papered_edges(tab) == [Edge.right]
  tab.set_gpu_drawing(false)
  for row in ledger_rows(tab) {
    figures = figures_in(row)
    expect figures[0] == figures[1..4].sum() and figures[4] == 0
  }

  (rows, answers) = read_results(tab)
  expect rows == [first_row]
  expect answers[0].ends_with("Try a weaker solution.") and answers[1].starts_with("To get a point")

  soak_in(tab, "Water")
  expect read_results(tab).1
    == ["0.279 mol/L, 279 mOsm, 6.8 bar", "No point reaches 50% yet. Try a stronger solution."]
  tab.click("Results")
  tab.click("Download")
  expect tab.downloads()[0].text().lines() == [
    "slide,liquid,mol_per_l,turgid,limp,plasmolyzed,broken,percent_plasmolyzed",
    "1,sugar,0.40,0,19,48,0,71.6",
    "1,water,0.00,67,0,0,0,0.0",
  ]
}

test "the rows of soaks on two slides add up, and outlast a reload" {
  set_time_limit(64m)
  tab = open_microscope()
  for (tool, millimolar) in [("Sugar", 380), ("Sugar", 340), ("Brine", 170), ("Brine", 190)] {
    soak_in(tab, tool, millimolar)
  }

  (in_sugar, in_brine) = ("0.366 mol/L, 366 mOsm, 8.9 bar", "0.183 mol/L, 366 mOsm, 8.9 bar")
  expect read_results(tab).1 == [in_sugar, in_brine]

  tab.click("Fresh slide")
  soak_in(tab, "Sugar", 380)
  (rows, answers) = read_results(tab)
  expect rows.size == 5 and rows[4].starts_with("2 sugar 0.38 ")
  for k, ending in ["40 0 59.7", "22 0 32.8", "22 0 32.8", "40 0 59.7", "40 0 61.5"] {
    expect rows[k].ends_with(ending)
  }

  expect answers == ["0.365 mol/L, 365 mOsm, 8.9 bar", in_brine]

  tab.reload()
  expect read_results(tab) == (rows, answers)
  tab.click("Results")
  expect tab.count(css(".graph > svg .syrup circle")) == 2
  tab.click("Delete row 5")
  expect tab.texts(css(".answer h3 + p")) == [in_sugar, in_brine]
}

test "a soak's row counts the broken cells, and doesn't change when another breaks" {
  set_time_limit(16m)
  tab = open_with("Needle")
  for place in [grid.middle, bystander] { hold(tab, place, 100ms) }
  soak_in(tab, "Sugar", 400)
  tab.click("Needle")
  wait(200ms)
  hold(tab, chamber_near(vec2(100, 70)).center, 100ms)
  expect broken_count(tab) == 3 and read_results(tab).0 == ["1 sugar 0.40 0 18 47 2 72.3"]
}

test "a soak keeps its solution while the student looks around, and a pause holds it" {
  set_time_limit(16m)
  tab = open_microscope()
  start_soak(tab, "Sugar", 400)
  wait(1s)
  tab.click("Brine")
  tab.type("Strength", "1000")
  for tool in ["Brine", "Look"] {
    tab.click(tool)
    finger_down(tab, vec2(50, 45))
    wait(100ms)
    finger_down(tab, vec2(70, 45), finger: 2)
    finger_move(tab, vec2(80, 45), finger: 2)
    tab.finger_up(finger: 2)
    tab.finger_up()
    wait(400ms)
  }

  drag(tab, vec2(60, 40), vec2(90, 56))
  expect read_results(tab).0.is_empty() and not tab.is_disabled("Zoom out")

  tab.click("Pause")
  expect_no_dripping(tab)
  expect soak_status(tab) == "Dripping 0.40 mol/L sugar."
  tab.click("Resume")
  finish_soak(tab)
  expect read_results(tab).0 == [first_row] and supplied(tab)[1] == 0
}

test "a soak goes on while a file is added, and its row comes after the file's" {
  set_time_limit(16m)
  tab = open_microscope()
  start_soak(tab, "Sugar", 400)
  wait(1s)
  tab.click("Results")
  tab.add_file(
    "a.csv",
    "text/csv",
    """
      slide,liquid,mol_per_l,turgid,limp,plasmolyzed,broken,percent_plasmolyzed
      1,sugar,0.34,29,16,22,0,32.8
      1,sugar,0.38,10,17,40,0,59.7
      """,
  )
  tab.type(css("input[type=file]"), "a.csv")
  expect tab.is_visible("Added 2 rows from a.csv.")
  tab.click("Close")
  expect soak_status(tab) == "Dripping 0.40 mol/L sugar."

  finish_soak(tab)
  expect read_results(tab).0
    == ["1 sugar 0.34 29 16 22 0 32.8", "1 sugar 0.38 10 17 40 0 59.7", first_row]
  expect tab.texts(css(".cell h2, .balance span"))
    == ["Cell 25", "Sap 400 mOsm", "Bath 400 mOsm", "Wall 0.0 bar"]
  expect_whole_panel_in_sight(tab)
}

test "a soak's row shows in Results that are open, even if the browser can't store it" {
  set_time_limit(16m)
  tab = open_microscope()
  tab.set_storage_full(true)
  for count in 1..=2 {
    start_soak(tab, "Water")
    tab.click("Results")
    wait(1s)
    expect tab.texts(css(".report tbody tr")) == List.filled(count, "1 water 0.00 67 0 0 0 0.0")
    tab.click("Close")
  }
}

test "soaks in two tabs at once both keep their rows" {
  set_time_limit(16m)
  (tab, other) = (open_microscope(), open_microscope())
  for each_tab in [tab, other] { start_soak(each_tab, "Water") }
  wait(1s)
  expect read_results(tab).0.size == 2 and read_results(other).0.size == 2
}

// ## Closing a dialog by a double click

test "a soak goes on to its row after a double click on either dialog's Close" {
  set_time_limit(16m)
  tab = open_microscope()
  tab.resize(1536, 730)
  start_soak(tab, "Sugar", 400)
  for dialog in ["Results", "Ledger"] {
    tab.click(dialog)
    tab.double_click("Close")
    expect not tab.is_visible("Close") and soak_status(tab) == "Dripping 0.40 mol/L sugar."
  }

  finish_soak(tab)
  expect read_results(tab).0 == [first_row]
}

// Clicks or taps a pixel of the window, whatever is there.
fn Device.click_pixel(self, tab: BrowserTab, x: F64, y: F64) {
  top = if tab.is_visible("Close") { css("dialog") } else { css("main") }
  box = tab.bounding_box(top)
  if self == :finger {
    tab.finger_down(top, x - box.x, y - box.y)
  } else {
    tab.point_at(top, x - box.x, y - box.y)
    tab.pointer_down()
  }

  @lift(tab)
}

fn middle_of(tab: BrowserTab, target: Str) -> (F64, F64) {
  box = tab.bounding_box(target)
  (box.x + box.width / 2.0, box.y + box.height / 2.0)
}

test "a double tap on Close breaks no cell, and a tap a second later does" {
  set_time_limit(16m)
  tab = open_microscope()
  tab.resize(390, 664)
  for button in ["Needle", "Results"] { tab.tap(button) }
  wait(1s)
  (x, y) = middle_of(tab, "Close")
  for _ in 0..2 {
    Device.finger.click_pixel(tab, x, y)
    wait(100ms)
  }

  expect broken_count(tab) == 0 and not tab.is_visible("Close")
  wait(500ms)
  Device.finger.click_pixel(tab, x, y)
  expect broken_count(tab) == 1
}

// All that a press on the paused page could change.
fn state_of(tab: BrowserTab) -> List<Text> {
  tab.texts(css("dialog h2, [aria-pressed=true], output, .soak, .census, aside footer"))
    + ["{tab.is_disabled("Zoom out")}"]
}

// The second half comes soon or late, and a little to one side. Neither dialog covers a control in
// this window.
test "whatever is under the second half of a press that closes a dialog, nothing happens" {
  set_time_limit(16m)
  (tab, device) = (open_with("Sugar"), each(Device.mouse, Device.finger))
  tab.click("Pause")
  tab.resize(1536, 800)
  tab.set_frame_rate(2)
  (before, boxes) = (state_of(tab), tab.bounding_boxes(css("main button, input")))
  var luck = random.new(Int(device))
  for (x, y) in boxes.map(box => (box.x + box.width / 4.0, box.y + box.height / 2.0))
      + [(100.0, 400.0)] {
    tab.press_in(if luck.below(2) == 0 { "Results" } else { "Ledger" }, "enter")
    wait(600ms)
    device.click_pixel(tab, x, y)
    wait(Duration.from_ms(luck.below(450)))
    device.click_pixel(tab, x + F64(luck.below(20)), y + F64(luck.below(10)))
    expect state_of(tab) == before
  }
}

test "a press that's later, or elsewhere, or after Escape, isn't a second half" {
  set_time_limit(16m)
  (tab, device) = (open_with("Needle"), each(Device.mouse, Device.finger))
  tab.resize(1536, 730)
  wait(200ms)
  for count, way in ["later", "elsewhere", "after Escape"] {
    (x, y) = pixel_of(tab, chamber_near(vec2(18, 30.0 + 20.0 * F32(count))).center)
    tab.press_in("Results", "enter")
    match way {
      "later" => {
        device.click_pixel(tab, x, y)
        wait(550ms)
      }
      "elsewhere" => device.click_pixel(tab, x, y + 35.0)
      else => tab.press("escape")
    }

    device.click_pixel(tab, x, y)
    expect broken_count(tab) == count + 1
  }
}
