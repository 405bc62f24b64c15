// Opens the Results dialog, adds files to it and reads it back.
import json
import test_tabs { BrowserTab, css, open_blank_tab }

// ## Starting with some rows

// A row as it's saved. The cells that aren't plasmolyzed are limp.
pub fn saved_row(
  liquid: Str,
  millimolar: Int,
  plasmolyzed: Int,
  of: Int = 67,
  slide: Int = 1,
) -> Text {
  json.fill(
    `{"slide":?,"liquid":?,"millimolar":?,"turgid":0,"limp":?,"plasmolyzed":?,"broken":2}`,
    slide,
    liquid,
    millimolar,
    of - plasmolyzed,
    plasmolyzed,
  )
}

pub fn saved(rows: [Text]) -> Text {
  entries = List.filled_by(rows.size, k => "\{\"id\":{k},\"row\":{rows[k]}}").join(",")
  "\{\"entries\":[{entries}],\"next_id\":{rows.size}}"
}

pub fn three_rows() -> List<Text> {
  [
    saved_row("syrup", 400, 48),
    saved_row("water", 0, 0),
    saved_row("brine", 50, 1, of: 16, slide: 12),
  ]
}

pub fn open_results(rows: [Text]) -> BrowserTab {
  tab = open_blank_tab()
  tab.store(:local, "results", saved(rows))
  tab.visit("/")
  tab.click("Results")
  tab
}

// Reloads the page, and opens Results again.
pub fn reopen(tab: BrowserTab) {
  tab.reload()
  tab.click("Results")
}

// ## Using the dialog

pub const rough = "That's rough, so try a strength in between."

pub const warning = "Your changes couldn't be saved on this device."

// Chooses a file for Add file, and returns what the page says about it.
pub fn choose(tab: BrowserTab, name: Str, contents: [u8]) -> Text {
  tab.add_file(name, "text/csv", contents)
  tab.type(css("input[type=file]"), name)
  tab.texts(css(".file-news")).join("")
}

pub fn downloaded(tab: BrowserTab) -> Text {
  tab.click("Download")
  tab.downloads().last()?.text() else panic("nothing was downloaded")
}

pub fn table_rows(tab: BrowserTab) -> List<Text> {
  rows = tab.texts(css(".report tbody tr"))
  if rows == ["There are no rows yet."] { [] } else { rows }
}

// All that's said of sugar's half point, and then of brine's.
pub fn answers(tab: BrowserTab) -> List<Text> {
  [tab.texts(css(".answer.syrup p")).join(" "), tab.texts(css(".answer.brine p")).join(" ")]
}
