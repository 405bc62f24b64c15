// A held tool at the picture's edge, and a view that changes in mid-scratch. The picture is 640 by
// 560 pixels.
import random
import shading { Vec2, vec2 }
import test_tabs { BrowserTab, css, wait }
import ../sim/grid
import ../sim/skin
import ./helpers/devices { finger, mouse }
import ./helpers/microscope { bystander, open_with, zoom_in }
import ./helpers/panel { broken_count, drops_of_brine }

// `open_microscope` says why a test needs its own time limit.
with test_tabs

fn expect_only_broken(tab: BrowserTab, numbers: [Int]) {
  expect broken_count(tab) == numbers.size
  if tab.is_enabled("Show all") { tab.click("Show all") }
  for number in numbers {
    mouse.move(tab, :place(skin.peel(1)[number - 1].center))
    wait(200ms)
    expect tab.texts(css(".cell h2, .cell .condition")) == ["Cell {number}", "Broken"]
  }
}

// The places on the slide that a straight drag passes on the picture, whose middle is the slide's.
fn places_in_sight(from: (F64, F64), to: (F64, F64), zooms: Int) -> List<Vec2> {
  scale = F32(2.pow(zooms)) * 640.0 / 156.0
  List
    .filled_by(
      4001,
      k => vec2(F32(from.0), F32(from.1)).mix(vec2(F32(to.0), F32(to.1)), F32(k) / 4000.0),
    )
    .filter(pixel => pixel.x <= 640.0)
    .map(pixel => grid.middle + (pixel - vec2(320, 280)) / scale)
}

test "a scratch stops at the picture's edge" {
  set_time_limit(16m)
  (tab, device) = (open_with("Needle"), each(mouse, finger))
  zoom_in(tab, 2)
  device.press(tab, :pixel(620.0, 280.0))
  device.move(tab, :pixel(900.0, 280.0))
  device.lift(tab)
  expect_only_broken(tab, [34])
}

test "a scratch goes on from where the pointer comes back, and skips what's between" {
  set_time_limit(16m)
  tab = open_with("Needle")
  zoom_in(tab, 2)
  mouse.press(tab, :pixel(620.0, 100.0))
  for (x, y) in [(900.0, 100.0), (900.0, 420.0), (620.0, 420.0)] { mouse.move(tab, :pixel(x, y)) }
  mouse.lift(tab)
  expect_only_broken(tab, [28, 29, 40])
}

test "a zoom ends a scratch, until the needle is pressed again" {
  set_time_limit(16m)
  tab = open_with("Needle")
  zoom_in(tab, 3)
  mouse.press(tab, :pixel(60.0, 280.0))
  for _ in 0..10 { tab.scroll_by(css("canvas"), 0.0, 500.0) }
  mouse.move(tab, :pixel(70.0, 280.0))
  mouse.lift(tab)
  expect tab.is_disabled("Zoom out")
  expect_only_broken(tab, [33])

  mouse.click(tab, :place(bystander), held: 100ms)
  expect broken_count(tab) == 2
}

// Each scratch wanders on and off the picture. Some are cut short when the view
// changes, by the wheel or by the window's size.
test "the needle breaks just the cells in sight that it's pressed on or dragged across" {
  set_time_limit(16m)
  (tab, device) = (open_with("Needle"), each(mouse, finger))
  var luck = random.new(Int(device))
  for slide in 1..=12 {
    zooms = 1 + luck.below(3)
    zoom_in(tab, zooms)
    var at = (F64(luck.below(640)), F64(luck.below(480))), is_scratching = true
    var passed = List<Vec2>()
    device.press(tab, :pixel(at.0, at.1))
    wait(400ms)
    for move in 0..6 {
      if move > 0 and luck.below(6) == 0 {
        is_scratching = false
        if luck.below(2) == 0 {
          tab.resize(1100, 640)
        } else {
          tab.scroll_by(css("canvas"), 0.0, 100.0)
        }

        wait(200ms)
      }

      to = (F64(luck.below(960)), F64(luck.below(560)))
      device.move(tab, :pixel(to.0, to.1))
      if is_scratching { passed += places_in_sight(at, to, zooms) }
      at = to
    }

    device.lift(tab)
    expect broken_count(tab) == skin.peel(slide).count(cell => passed.any(place => cell.has(place)))
    tab.resize(960, 560)
    if tab.is_enabled("Show all") { tab.press_in("Show all", "enter") }
    tab.press_in("Fresh slide", "enter")
    wait(200ms)
  }
}

// A drop falls at once, and another for each third of a second on the picture. The first move is
// too short to count as a drag.
test "a held pipette drips only while the pointer is on the picture" {
  set_time_limit(16m)
  (tab, device) = (open_with("Brine"), each(mouse, finger))
  zoom_in(tab, 2)
  device.press(tab, :pixel(638.0, 280.0))
  wait(if device == :finger { 500ms } else { 200ms })
  for outside in [641.0, 900.0] {
    device.move(tab, :pixel(outside, 280.0))
    wait(1s)
  }

  device.move(tab, :pixel(600.0, 280.0))
  wait(300ms)
  device.lift(tab)
  expect drops_of_brine(tab) == 2
}

test "a flame that's held off the picture warms nothing, even if an arrow is pressed" {
  set_time_limit(16m)
  tab = open_with("Flame")
  zoom_in(tab, 2)
  mouse.press(tab, :pixel(620.0, 280.0))
  mouse.move(tab, :pixel(900.0, 280.0))
  wait(4s)
  tab.press("left")
  wait(4s)
  expect broken_count(tab) == 0
}
