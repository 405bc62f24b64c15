// The tools, the slider, the figures of one cell, and how the panel fits.
import test_tabs { BrowserTab, css, open_tab, wait }
import ../sim/skin
import ./helpers/devices { mouse }
import ./helpers/microscope { open_microscope, open_with }
import ./helpers/panel { expect_whole_panel_in_sight, invitation }
import ./helpers/soaks { soak_in, soak_status, start_soak }

// `open_microscope` says why a test needs its own time limit.
with test_tabs

// How much of its track each bar fills, for Sap, Bath and Wall.
fn bar_percents(tab: BrowserTab) -> List<Int> {
  [css("i.sap"), css("i.bath"), css("i.wall")].filter_map(
    bar => tab.attribute(bar, "style")?.replace("width:", "").cut('%').0.trim().to_int()
  )
}

test "the number keys choose tools, and only solutions have a strength" {
  tab = open_tab("/")
  tab.type("Strength", "250")
  expect tab.texts(css("output")) == ["0.25 mol/L"]
  tab.click("Sugar")
  tab.press("4")
  expect tab.texts(css(".tool[aria-pressed=true]")) == ["Needle"]
  expect tab.is_visible("Prick a cell, or scratch across several.")
  expect tab.is_disabled("Strength")
}

test "a number key chooses its tool before anything has the focus" {
  tab = open_tab("/")
  tab.press("3")
  expect tab.texts(css(".tool[aria-pressed=true]")) == ["Water"]
}

test "each of the slider's 96 stops reads its own strength" {
  tab = open_tab("/")
  for hundredths in 5..=100 {
    tab.type("Strength", "{hundredths * 10}")
    expect tab.texts(css("output")) == ["{hundredths / 100}.{(hundredths % 100).zero_pad(2)} mol/L"]
  }
}

test "the bars weigh the sap against the bath and the wall" {
  set_time_limit(16m)
  tab = open_with("Look")
  expect tab.texts(css(".cell h2")) == ["Cell 25"] and bar_percents(tab) == [57, 0, 57]

  soak_in(tab, "Sugar", 1000)
  expect soak_status(tab) == "Recorded a row: 100.0% plasmolyzed in 1.00 mol/L sugar."
  expect tab.texts(css(".cell h2, .chart p, .balance span"))
    == ["Cell 25", "37% full, at 20 °C", "Sap 1000 mOsm", "Bath 1000 mOsm", "Wall 0.0 bar"]
  expect bar_percents(tab) == [100, 100, 0]
}

// Cell 27 is at 8.152 bar, cells 15 and 48 are at 6.351, and cells 46 and 62 are at 6.256.
test "the wall's pressure is shown to the nearest tenth of a bar" {
  set_time_limit(16m)
  tab = open_with("Look")
  for (number, bars) in [
    (27, "8.2"), (15, "6.4"), (48, "6.4"), (46, "6.3"), (62, "6.3"), (25, "8.4"),
  ] {
    mouse.move(tab, :place(skin.peel(1)[number - 1].center))
    wait(200ms)
    expect tab.texts(css(".cell h2, span.wall")) == ["Cell {number}", "Wall {bars} bar"]
  }
}

test "at 960 by 560 the whole panel is in sight, in the lesson, during a soak and after it" {
  set_time_limit(16m)
  tab = open_microscope()
  wait(2s)
  expect tab.is_visible(invitation)
  expect_whole_panel_in_sight(tab)

  tab.click("Fresh slide")
  start_soak(tab, "Sugar", 400)
  wait(1s)
  expect tab.is_visible("Stop") and tab.count(css(".soak .muted")) == 1
  expect_whole_panel_in_sight(tab)

  tab.click("Fresh slide")
  start_soak(tab, "Water")
  wait(1s)
  expect soak_status(tab).starts_with("Recorded a row")
  expect_whole_panel_in_sight(tab)
}
