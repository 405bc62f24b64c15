// From a soak on the page to its row in Results.
import shading { vec2 }
import test_tabs { css, wait }
import ../sim/grid
import ../sim/paper { Edge }
import ./helpers/devices { mouse }
import ./helpers/files { file_a, header }
import ./helpers/microscope { bystander, chamber_near, open_microscope, open_with, papered_edges }
import ./helpers/panel { broken_count, expect_whole_panel_in_sight, figures_in, ledger_rows }
import ./helpers/results { choose, table_rows }
import ./helpers/soaks {
  expect_no_dripping, finish_soak, first_row, read_results, soak_in, soak_status, start_soak,
}

// `open_microscope` says why a test needs its own time limit.
with test_tabs

test "soaks in sugar and in water give two rows, a rough half point and a file" {
  set_time_limit(16m)
  tab = open_microscope()
  soak_in(tab, "Sugar", 400)
  expect soak_status(tab) == "Recorded a row: 71.6% plasmolyzed in 0.40 mol/L sugar."
  expect tab.texts(css(".census li")) == ["0 turgid", "19 limp", "48 plasmolyzed", "0 broken"]
  expect_no_dripping(tab)
  expect papered_edges(tab) == [Edge.right]
  tab.set_gpu_drawing(false)
  for row in ledger_rows(tab) {
    figures = figures_in(row)
    expect figures[0] == figures[1..4].sum() and figures[4] == 0
  }

  (rows, answers) = read_results(tab)
  expect rows == [first_row]
  expect answers[0].ends_with("Try a weaker solution.") and answers[1].starts_with("To get a point")

  soak_in(tab, "Water")
  expect read_results(tab).1
    == ["0.279 mol/L, 279 mOsm, 6.8 bar", "No point reaches 50% yet. Try a stronger solution."]
  tab.click("Results")
  tab.click("Download")
  expect tab.downloads()[0].text().lines()
    == [header, "1,sugar,0.40,0,19,48,0,71.6", "1,water,0.00,67,0,0,0,0.0"]
}

test "the rows of soaks on two slides add up, and outlast a reload" {
  set_time_limit(64m)
  tab = open_microscope()
  for (tool, millimolar) in [("Sugar", 380), ("Sugar", 340), ("Brine", 170), ("Brine", 190)] {
    soak_in(tab, tool, millimolar)
  }

  (in_sugar, in_brine) = ("0.366 mol/L, 366 mOsm, 8.9 bar", "0.183 mol/L, 366 mOsm, 8.9 bar")
  expect read_results(tab).1 == [in_sugar, in_brine]

  tab.click("Fresh slide")
  soak_in(tab, "Sugar", 380)
  (rows, answers) = read_results(tab)
  expect rows.size == 5 and rows[4].starts_with("2 sugar 0.38 ")
  for k, ending in ["40 0 59.7", "22 0 32.8", "22 0 32.8", "40 0 59.7", "40 0 61.5"] {
    expect rows[k].ends_with(ending)
  }

  expect answers == ["0.365 mol/L, 365 mOsm, 8.9 bar", in_brine]

  tab.reload()
  expect read_results(tab) == (rows, answers)
  tab.click("Results")
  expect tab.count(css(".graph > svg .syrup circle")) == 2
  tab.click("Delete row 5")
  expect tab.texts(css(".answer h3 + p")) == [in_sugar, in_brine]
}

test "a soak's row counts the broken cells, and doesn't change when another breaks" {
  set_time_limit(16m)
  tab = open_with("Needle")
  for place in [grid.middle, bystander] { mouse.click(tab, :place(place), held: 100ms) }
  soak_in(tab, "Sugar", 400)
  tab.click("Needle")
  wait(200ms)
  mouse.click(tab, :place(chamber_near(vec2(100, 70)).center), held: 100ms)
  expect broken_count(tab) == 3 and read_results(tab).0 == ["1 sugar 0.40 0 18 47 2 72.3"]
}

test "a soak goes on while a file is added, and its row comes after the file's" {
  set_time_limit(16m)
  tab = open_microscope()
  start_soak(tab, "Sugar", 400)
  wait(1s)
  tab.click("Results")
  expect choose(tab, "a.csv", file_a) == "Added 2 rows from a.csv."
  tab.click("Close")
  expect soak_status(tab) == "Dripping 0.40 mol/L sugar."

  finish_soak(tab)
  expect read_results(tab).0
    == ["1 sugar 0.34 29 16 22 0 32.8", "1 sugar 0.38 10 17 40 0 59.7", first_row]
  expect tab.texts(css(".cell h2, .balance span"))
    == ["Cell 25", "Sap 400 mOsm", "Bath 400 mOsm", "Wall 0.0 bar"]
  expect_whole_panel_in_sight(tab)
}

test "a soak's row shows in Results that are open, even if the browser can't store it" {
  set_time_limit(16m)
  tab = open_microscope()
  tab.set_storage_full(true)
  for count in 1..=2 {
    start_soak(tab, "Water")
    tab.click("Results")
    wait(1s)
    expect table_rows(tab) == List.filled(count, "1 water 0.00 67 0 0 0 0.0")
    tab.click("Close")
  }
}

test "soaks in two tabs at once both keep their rows" {
  set_time_limit(16m)
  (tab, other) = (open_microscope(), open_microscope())
  for each_tab in [tab, other] { start_soak(each_tab, "Water") }
  wait(1s)
  expect read_results(tab).0.size == 2 and read_results(other).0.size == 2
}
