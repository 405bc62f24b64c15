// The second half of a double click or tap that closes a dialog, or dismisses the warning.
import test_tabs { wait }
import ./helpers/files { file_b }
import ./helpers/results { choose, open_results, table_rows, warning }

with test_tabs

// The dialog fills this window, so the next row's Delete moves to where the pointer is.
test "a double click on Delete takes one row, though that saves the rest" {
  tab = open_results([])
  tab.resize(960, 520)
  tab.set_storage_full(true)
  _ = choose(tab, "b.csv", file_b)
  tab.set_storage_full(false)
  tab.double_click("Delete row 1")
  expect table_rows(tab).size == 2 and not tab.is_visible(warning)
}

test "a double tap on Dismiss doesn't delete the row that's behind it" {
  set_time_limit(5m)
  tab = open_results([])
  tab.resize(400, 800)
  tab.set_storage_full(true)
  _ = choose(tab, "b.csv", file_b)
  tab.resize(400, tab.bounding_box("Delete row 1").y.to_int_clamped() + 60)
  expect tab.bounding_box("Dismiss").overlaps(tab.bounding_box("Delete row 1"))
  tab.tap("Dismiss")
  for (delay, rows) in [(450ms, 3), (100ms, 2)] {
    wait(delay)
    tab.tap("Delete row 1")
    expect table_rows(tab).size == rows
  }
}
