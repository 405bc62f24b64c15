import json
import test_tabs { BrowserTab, css, open_blank_tab, open_tab }

with test_tabs

// A row as it's saved. The cells that aren't plasmolyzed are limp.
fn saved_row(liquid: Str, millimolar: Int, plasmolyzed: Int, of: Int = 67, slide: Int = 1) -> Text {
  json.fill(
    `{"slide":?,"liquid":?,"millimolar":?,"turgid":0,"limp":?,"plasmolyzed":?,"broken":2}`,
    slide,
    liquid,
    millimolar,
    of - plasmolyzed,
    plasmolyzed,
  )
}

fn saved(rows: [Text]) -> Text {
  entries = List.filled_by(rows.size, k => "\{\"id\":{k},\"row\":{rows[k]}}").join(",")
  "\{\"entries\":[{entries}],\"next_id\":{rows.size}}"
}

fn open_results(rows: [Text]) -> BrowserTab {
  tab = open_blank_tab()
  tab.store(:local, "results", saved(rows))
  tab.visit("/")
  tab.click("Results")
  tab
}

fn table_rows(tab: BrowserTab) -> List<Text> { tab.texts(css(".report tbody tr")) }

fn three_rows() -> List<Text> {
  [
    saved_row("syrup", 400, 48),
    saved_row("water", 0, 0),
    saved_row("brine", 50, 1, of: 16, slide: 12),
  ]
}

test "with no rows, there's nothing to download or to clear" {
  tab = open_tab("/")
  tab.click("Results")
  expect tab.is_visible("There are no rows yet.")
  expect tab.is_disabled("Download") and tab.is_disabled("Clear all")
  tab.press("escape")
  expect not tab.is_visible("There are no rows yet.") and tab.is_focused("Results")
}

test "the table and the file have the rows oldest first, and a half is rounded up" {
  tab = open_results(three_rows())
  expect tab.texts(css(".report thead th")) == [
    "Slide", "Liquid", "mol/L", "Turgid", "Limp", "Plasmolyzed", "Broken", "% plasmolyzed",
    "Delete",
  ]
  expect table_rows(tab)
    == ["1 sugar 0.40 0 19 48 2 71.6", "1 water 0.00 0 67 0 2 0.0", "12 brine 0.05 0 15 1 2 6.3"]

  tab.click("Download")
  expect tab.downloads().map(file => file.name) == ["onion-skin-results.csv"]
  expect tab.downloads()[0].text() == """
    slide,liquid,mol_per_l,turgid,limp,plasmolyzed,broken,percent_plasmolyzed
    1,sugar,0.40,0,19,48,2,71.6
    1,water,0.00,0,67,0,2,0.0
    12,brine,0.05,0,15,1,2,6.3

    """
}

test "the keys delete one row, which stays deleted" {
  tab = open_results(three_rows())
  [first, _, third] = table_rows(tab) else panic("a row is missing")
  tab.press_in("Delete row 2", "enter")
  expect table_rows(tab) == [first, third] and tab.count(css(".report :focus")) == 1

  tab.reload()
  for button in ["Fresh slide", "Show me", "Results"] { tab.click(button) }
  expect table_rows(tab) == [first, third]
}

test "the rows are cleared only after a yes" {
  tab = open_results(three_rows())
  tab.click("Clear all")
  tab.click("Cancel")
  expect table_rows(tab).size == 3

  tab.click("Clear all")
  tab.click("Clear")
  expect tab.is_visible("There are no rows yet.") and tab.is_focused("Close")
  tab.reload()
  tab.click("Results")
  expect tab.is_visible("There are no rows yet.")
}

// The first tab doesn't hear that the other has deleted the first row.
test "a row is deleted by its id, whatever another tab has done" {
  tab = open_results(three_rows())
  [_, _, third] = table_rows(tab) else panic("a row is missing")
  other = open_tab("/")
  other.click("Results")
  other.click("Delete row 1")
  without_first = tab.stored(:local, "results")
  tab.store(:local, "results", saved(three_rows()))
  tab.store(:local, "results", without_first, is_heard: false)

  expect table_rows(tab).size == 3
  tab.click("Delete row 2")
  expect table_rows(tab) == [third] and table_rows(other) == [third]
}

test "saved rows that make no sense are left out, and the page still works" {
  tab = open_results([
    each(
      saved_row("syrup", 400, 0, of: 0),
      saved_row("syrup", 400, 70),
      saved_row("water", 400, 0),
      `{`,
    ),
  ])
  expect tab.is_visible("There are no rows yet.")
}
