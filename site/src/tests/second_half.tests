// The second half of a double click or tap that closes a dialog, or dismisses the warning.
import random
import shading { vec2 }
import test_tabs { BrowserTab, css, wait }
import ./helpers/devices { finger, mouse }
import ./helpers/files { file_a, file_b }
import ./helpers/microscope { chamber_near, open_microscope, open_with, pixel_of }
import ./helpers/panel { broken_count }
import ./helpers/results { choose, open_results, table_rows, warning }
import ./helpers/soaks { finish_soak, first_row, read_results, soak_status, start_soak }

// `open_microscope` says why a test needs its own time limit.
with test_tabs

fn middle_of(tab: BrowserTab, target: Str) -> (F64, F64) {
  box = tab.bounding_box(target)
  (box.x + box.width / 2.0, box.y + box.height / 2.0)
}

// All that a press on the paused page could change.
fn state_of(tab: BrowserTab) -> List<Text> {
  tab.texts(css("dialog h2, [aria-pressed=true], output, .soak, .census, aside footer"))
    + ["{tab.is_disabled("Zoom out")}"]
}

test "a soak goes on to its row after a double click on either dialog's Close" {
  set_time_limit(16m)
  tab = open_microscope()
  tab.resize(1536, 730)
  start_soak(tab, "Sugar", 400)
  for dialog in ["Results", "Ledger"] {
    tab.click(dialog)
    tab.double_click("Close")
    expect not tab.is_visible("Close") and soak_status(tab) == "Dripping 0.40 mol/L sugar."
  }

  finish_soak(tab)
  expect read_results(tab).0 == [first_row]
}

test "a double tap on Close breaks no cell, and a tap a second later does" {
  set_time_limit(16m)
  tab = open_microscope()
  tab.resize(390, 664)
  for button in ["Needle", "Results"] { tab.tap(button) }
  wait(1s)
  (x, y) = middle_of(tab, "Close")
  for _ in 0..2 {
    finger.click(tab, :pixel(x, y))
    wait(100ms)
  }

  expect broken_count(tab) == 0 and not tab.is_visible("Close")
  wait(500ms)
  finger.click(tab, :pixel(x, y))
  expect broken_count(tab) == 1
}

// The second half comes soon or late, and a little to one side. Neither dialog covers a control in
// this window.
test "whatever is under the second half of a press that closes a dialog, nothing happens" {
  set_time_limit(16m)
  (tab, device) = (open_with("Sugar"), each(mouse, finger))
  tab.click("Pause")
  tab.resize(1536, 800)
  tab.set_frame_rate(2)
  (before, boxes) = (state_of(tab), tab.bounding_boxes(css("main button, input")))
  var luck = random.new(Int(device))
  for (x, y) in boxes.map(box => (box.x + box.width / 4.0, box.y + box.height / 2.0))
      + [(100.0, 400.0)] {
    tab.press_in(if luck.below(2) == 0 { "Results" } else { "Ledger" }, "enter")
    wait(600ms)
    device.click(tab, :pixel(x, y))
    wait(Duration.from_ms(luck.below(450)))
    device.click(tab, :pixel(x + F64(luck.below(20)), y + F64(luck.below(10))))
    expect state_of(tab) == before
  }
}

test "a press that's later, or elsewhere, or after Escape, isn't a second half" {
  set_time_limit(16m)
  (tab, device) = (open_with("Needle"), each(mouse, finger))
  tab.resize(1536, 730)
  wait(200ms)
  for count, way in ["later", "elsewhere", "after Escape"] {
    (x, y) = pixel_of(tab, chamber_near(vec2(18, 30.0 + 20.0 * F32(count))).center)
    tab.press_in("Results", "enter")
    match way {
      "later" => {
        device.click(tab, :pixel(x, y))
        wait(550ms)
      }
      "elsewhere" => device.click(tab, :pixel(x, y + 35.0))
      else => tab.press("escape")
    }

    device.click(tab, :pixel(x, y))
    expect broken_count(tab) == count + 1
  }
}

test "a double click on either answer to Clear all leaves Results open" {
  tab = open_results([])
  tab.resize(960, 560)
  _ = choose(tab, "a.csv", file_a)
  for (answer, rows) in [("Cancel", 2), ("Clear", 0)] {
    tab.click("Clear all")
    tab.double_click(answer)
    expect tab.texts(css("dialog h2")) == ["How strong is the sap?"]
    expect table_rows(tab).size == rows
  }
}

// The dialog fills this window, so the next row's Delete moves to where the pointer is.
test "a double click on Delete takes one row, though that saves the rest" {
  tab = open_results([])
  tab.resize(960, 520)
  tab.set_storage_full(true)
  _ = choose(tab, "b.csv", file_b)
  tab.set_storage_full(false)
  tab.double_click("Delete row 1")
  expect table_rows(tab).size == 2 and not tab.is_visible(warning)
}

test "a double tap on Dismiss doesn't delete the row that's behind it" {
  set_time_limit(5m)
  tab = open_results([])
  tab.resize(400, 800)
  tab.set_storage_full(true)
  _ = choose(tab, "b.csv", file_b)
  tab.resize(400, tab.bounding_box("Delete row 1").y.to_int_clamped() + 60)
  expect tab.bounding_box("Dismiss").overlaps(tab.bounding_box("Delete row 1"))
  tab.tap("Dismiss")
  for (delay, rows) in [(450ms, 3), (100ms, 2)] {
    wait(delay)
    tab.tap("Delete row 1")
    expect table_rows(tab).size == rows
  }
}

// The second half lands outside the dialog, where a later click closes it.
test "a double click on Dismiss leaves the dialog that's behind it open" {
  set_time_limit(5m)
  tab = open_results([])
  tab.resize(960, 560)
  tab.set_storage_full(true)
  _ = choose(tab, "a.csv", file_a)
  for button in ["Close", each("Results", "Ledger")] { tab.press_in(button, "enter") }
  (x, y) = middle_of(tab, "Dismiss")
  tab.click("Dismiss")
  for (delay, is_open) in [(450ms, true), (600ms, false)] {
    wait(delay)
    mouse.click(tab, :pixel(x, y))
    expect tab.is_visible("Close") == is_open
  }
}
