// The table in Results: what it shows, deleting and clearing, and how it fits.
import test_tabs { css, open_blank_tab, open_tab }
import ./helpers/results { open_results, reopen, saved, saved_row, table_rows, three_rows }

with test_tabs

test "with no rows, there's nothing to download or to clear" {
  tab = open_tab("/")
  tab.click("Results")
  expect tab.is_visible("There are no rows yet.")
  expect tab.is_disabled("Download") and tab.is_disabled("Clear all")
  tab.press("escape")
  expect not tab.is_visible("There are no rows yet.") and tab.is_focused("Results")
}

test "the table and the file have the rows oldest first, and a half is rounded up" {
  tab = open_results(three_rows())
  expect tab.texts(css(".report thead th")) == [
    "Slide", "Liquid", "mol/L", "Turgid", "Limp", "Plasmolyzed", "Broken", "% plasmolyzed",
    "Delete",
  ]
  expect table_rows(tab)
    == ["1 sugar 0.40 0 19 48 2 71.6", "1 water 0.00 0 67 0 2 0.0", "12 brine 0.05 0 15 1 2 6.3"]

  tab.click("Download")
  expect tab.downloads().map(file => file.name) == ["onion-skin-results.csv"]
  expect tab.downloads()[0].text() == """
    slide,liquid,mol_per_l,turgid,limp,plasmolyzed,broken,percent_plasmolyzed
    1,sugar,0.40,0,19,48,2,71.6
    1,water,0.00,0,67,0,2,0.0
    12,brine,0.05,0,15,1,2,6.3

    """
}

test "the keys delete one row, which stays deleted" {
  tab = open_results(three_rows())
  [first, _, third] = table_rows(tab) else panic("a row is missing")
  tab.press_in("Delete row 2", "enter")
  expect table_rows(tab) == [first, third] and tab.count(css(".report :focus")) == 1

  tab.reload()
  for button in ["Fresh slide", "Show me", "Results"] { tab.click(button) }
  expect table_rows(tab) == [first, third]
}

test "the rows are cleared only after a yes" {
  tab = open_results(three_rows())
  tab.click("Clear all")
  tab.click("Cancel")
  expect table_rows(tab).size == 3

  tab.click("Clear all")
  tab.click("Clear")
  expect tab.is_visible("There are no rows yet.") and tab.is_focused("Close")
  reopen(tab)
  expect tab.is_visible("There are no rows yet.")
}

test "a long table shows every row" {
  set_time_limit(5m)
  tab = open_results(
    List.filled_by(1200, k => saved_row("syrup", 50 + k % 96 * 10, k % 96 / 2, slide: k + 1))
  )
  expect tab.count(css(".report tbody tr")) == 1200 and tab.count(css(".graph > svg circle")) == 96
  tab.click("Delete row 1200")
  expect table_rows(tab).last() == "1199 sugar 0.51 0 44 23 2 34.3"
}

test "the dialog opens at its top, and fits a phone, where a finger can use it" {
  set_time_limit(5m)
  tab = open_blank_tab()
  tab.add_touch_screen()
  (width, height) = each((320, 480), (667, 375), (960, 560))
  tab.resize(width, height)
  tab.store(:local, "results", saved(three_rows() + three_rows()))
  tab.visit("/")
  tab.tap("Results")
  expect tab.bounding_box(css(".report h2")).y > 0.0
  for part in [css(".graph > svg"), "Close", "Delete row 6"] {
    box = tab.bounding_box(part)
    expect box.x >= 0.0 and box.x + box.width <= F64(width)
  }

  tab.tap("Delete row 6")
  expect table_rows(tab).size == 5
}
