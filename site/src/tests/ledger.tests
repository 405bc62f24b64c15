// The Ledger, and the figures of a paused slide.
import shading { vec2 }
import test_tabs { css, wait }
import ./helpers/devices { mouse }
import ./helpers/microscope { chamber_near, open_microscope, open_with, pass_time }
import ./helpers/panel { figures_in, ledger_rows, supplied }

// `open_microscope` says why a test needs its own time limit.
with test_tabs

// A drop of brine pours this much salt in each of its ten steps.
const salt_per_step = 3_117_556

test "the ledger accounts for a drop that's let fall by the keyboard" {
  set_time_limit(16m)
  tab = open_microscope()
  tab.press_in(css("canvas"), "left")
  tab.press("space")
  pass_time(tab, 1s)
  tab.click("Ledger")
  expect tab.texts(css("tbody tr")) == [
    "Water 186,358,128,160 33,595,615,047 151,768,352,317 994,160,796 0",
    "Salt 31,175,560 0 31,175,560 0 0",
    "Sugar 186,409,750 186,409,750 0 0 0",
    "Pigment 10,505,920,000 10,505,920,000 0 0 0",
  ]
}

test "the ledger finds salt and a broken cell's sap in the bath and on the paper" {
  set_time_limit(16m)
  tab = open_microscope()
  tab.click("Brine")
  mouse.click(tab, :place(vec2(132, 52)), held: 100ms)
  tab.click("Needle")
  mouse.click(tab, :place(chamber_near(vec2(140, 52)).center), held: 100ms)

  // Rinsing from the left takes the paper back to the right, where both of those are.
  tab.click("Water")
  mouse.click(tab, :place(vec2(47, 52)), held: 3s)
  expect tab.is_visible("1 broken")

  tab.click("Ledger")
  expect tab.texts(css("thead th"))
    == ["Substance", "Put on the slide", "In the cells", "In the bath", "On the paper", "Missing"]
  rows = tab.texts(css("tbody tr"))
  expect rows.size == 4
  expect rows[2].starts_with("Sugar 186,409,750 ")
  expect rows[3].starts_with("Pigment 10,505,920,000 ")
  for row in rows {
    [supplied, in_cells, in_bath, on_paper, missing] =
      figures_in(row) else panic("a figure is missing")
    expect in_bath > on_paper > 0 and (in_cells == 0) == row.starts_with("Salt")
    expect supplied == in_cells + in_bath + on_paper and missing == 0
  }
}

test "the ledger of a slide that's paused in mid-drop has all that was poured" {
  set_time_limit(16m)
  tab = open_with("Brine")
  mouse.click(tab, :place(vec2(72, 52)), held: 300ms)
  tab.click("Pause")
  wait(200ms)
  expect figures_in(ledger_rows(tab)[1])[0] == 9 * salt_per_step
}

// Pointing at another cell and back has everything read afresh.
test "after a pause at any step, every figure is that step's" {
  set_time_limit(16m)
  tab = open_with("Brine")
  tab.set_frame_rate(30)
  (watched, other) = (chamber_near(vec2(72, 52)).center, chamber_near(vec2(30, 30)).center)
  mouse.click(tab, :place(watched), held: 100ms)

  var salt = List<Int>()
  for _ in 0..6 {
    tab.press_in("Pause", "enter")
    wait(100ms)
    (panel, rows) = (tab.texts(css(".cell, .census")), ledger_rows(tab))
    salt.push(figures_in(rows[1])[0])
    for place in [other, watched] {
      mouse.move(tab, :place(place))
      wait(100ms)
    }

    expect tab.texts(css(".cell, .census")) == panel and ledger_rows(tab) == rows
    tab.press_in("Resume", "enter")
    wait(34ms)
  }

  for k in 1..6 { expect 0 < salt[k] - salt[k - 1] < salt_per_step * 3 / 2 }
}
