import json
import random
import test_tabs { BrowserTab, css, open_blank_tab, open_tab, role, wait }
import ../sim/drop { Liquid }

with test_tabs

// A row as it's saved. The cells that aren't plasmolyzed are limp.
fn saved_row(liquid: Str, millimolar: Int, plasmolyzed: Int, of: Int = 67, slide: Int = 1) -> Text {
  json.fill(
    `{"slide":?,"liquid":?,"millimolar":?,"turgid":0,"limp":?,"plasmolyzed":?,"broken":2}`,
    slide,
    liquid,
    millimolar,
    of - plasmolyzed,
    plasmolyzed,
  )
}

fn saved(rows: [Text]) -> Text {
  entries = List.filled_by(rows.size, k => "\{\"id\":{k},\"row\":{rows[k]}}").join(",")
  "\{\"entries\":[{entries}],\"next_id\":{rows.size}}"
}

fn open_results(rows: [Text]) -> BrowserTab {
  tab = open_blank_tab()
  tab.store(:local, "results", saved(rows))
  tab.visit("/")
  tab.click("Results")
  tab
}

fn table_rows(tab: BrowserTab) -> List<Text> { tab.texts(css(".report tbody tr")) }

fn three_rows() -> List<Text> {
  [
    saved_row("syrup", 400, 48),
    saved_row("water", 0, 0),
    saved_row("brine", 50, 1, of: 16, slide: 12),
  ]
}

test "with no rows, there's nothing to download or to clear" {
  tab = open_tab("/")
  tab.click("Results")
  expect tab.is_visible("There are no rows yet.")
  expect tab.is_disabled("Download") and tab.is_disabled("Clear all")
  tab.press("escape")
  expect not tab.is_visible("There are no rows yet.") and tab.is_focused("Results")
}

test "the table and the file have the rows oldest first, and a half is rounded up" {
  tab = open_results(three_rows())
  expect tab.texts(css(".report thead th")) == [
    "Slide", "Liquid", "mol/L", "Turgid", "Limp", "Plasmolyzed", "Broken", "% plasmolyzed",
    "Delete",
  ]
  expect table_rows(tab)
    == ["1 sugar 0.40 0 19 48 2 71.6", "1 water 0.00 0 67 0 2 0.0", "12 brine 0.05 0 15 1 2 6.3"]

  tab.click("Download")
  expect tab.downloads().map(file => file.name) == ["onion-skin-results.csv"]
  expect tab.downloads()[0].text() == """
    slide,liquid,mol_per_l,turgid,limp,plasmolyzed,broken,percent_plasmolyzed
    1,sugar,0.40,0,19,48,2,71.6
    1,water,0.00,0,67,0,2,0.0
    12,brine,0.05,0,15,1,2,6.3

    """
}

test "the keys delete one row, which stays deleted" {
  tab = open_results(three_rows())
  [first, _, third] = table_rows(tab) else panic("a row is missing")
  tab.press_in("Delete row 2", "enter")
  expect table_rows(tab) == [first, third] and tab.count(css(".report :focus")) == 1

  tab.reload()
  for button in ["Fresh slide", "Show me", "Results"] { tab.click(button) }
  expect table_rows(tab) == [first, third]
}

test "the rows are cleared only after a yes" {
  tab = open_results(three_rows())
  tab.click("Clear all")
  tab.click("Cancel")
  expect table_rows(tab).size == 3

  tab.click("Clear all")
  tab.click("Clear")
  expect tab.is_visible("There are no rows yet.") and tab.is_focused("Close")
  tab.reload()
  tab.click("Results")
  expect tab.is_visible("There are no rows yet.")
}

// The first tab doesn't hear that the other has deleted the first row.
test "a row is deleted by its id, whatever another tab has done" {
  tab = open_results(three_rows())
  [_, _, third] = table_rows(tab) else panic("a row is missing")
  other = open_tab("/")
  other.click("Results")
  other.click("Delete row 1")
  without_first = tab.stored(:local, "results")
  tab.store(:local, "results", saved(three_rows()))
  tab.store(:local, "results", without_first, is_heard: false)

  expect table_rows(tab).size == 3
  tab.click("Delete row 2")
  expect table_rows(tab) == [third] and table_rows(other) == [third]
}

test "saved rows that make no sense are left out, and the page still works" {
  tab = open_results([
    each(
      saved_row("syrup", 400, 0, of: 0),
      saved_row("syrup", 400, 70),
      saved_row("water", 400, 0),
      `{`,
    ),
  ])
  expect tab.is_visible("There are no rows yet.")
}

// ## The answer

const no_sugar = "To get a point, choose the sugar pipette and a strength, and press Soak."
const no_brine = "To get a point, choose the brine pipette and a strength, and press Soak."

const try_weaker =
  "Even the weakest plasmolyzed more than half of the cells. Try a weaker solution."

const try_stronger = "No point reaches 50% yet. Try a stronger solution."
const rough = "That's rough, so try a strength in between."

fn answers(tab: BrowserTab) -> List<Text> {
  [tab.texts(css(".answer.syrup p")).join(" "), tab.texts(css(".answer.brine p")).join(" ")]
}

test "the answer says what to try next, and water counts for both liquids" {
  tab = open_results([saved_row("syrup", 400, 48), saved_row("water", 0, 0)])
  expect tab.texts(css(".answer h3")) == ["Half point in sugar", "Half point in brine"]
  expect answers(tab)
    == ["0.279 mol/L, 279 mOsm, 6.8 bar It's between 0.00 and 0.40 mol/L. {rough}", try_stronger]

  tab.click("Delete row 2")
  expect answers(tab) == [try_weaker, no_brine]
  tab.click("Delete row 1")
  expect answers(tab) == [no_sugar, no_brine]
}

test "the answer adds up the rows of one strength, and brine's is half of sugar's" {
  tab = open_results([
    saved_row("syrup", 380, 40),
    saved_row("syrup", 340, 22),
    saved_row("brine", 170, 22),
    saved_row("brine", 190, 40),
    saved_row("syrup", 380, 40, of: 65, slide: 2),
  ])
  in_brine = "0.183 mol/L, 366 mOsm, 8.9 bar It's between 0.17 and 0.19 mol/L."
  expect answers(tab)
    == ["0.365 mol/L, 365 mOsm, 8.9 bar It's between 0.34 and 0.38 mol/L.", in_brine]

  tab.click("Delete row 5")
  expect answers(tab)
    == ["0.366 mol/L, 366 mOsm, 8.9 bar It's between 0.34 and 0.38 mol/L.", in_brine]
}

// Sugar's gap is 50 mOsm, and brine's is 60. Brine's half point is 187.5 mmol/L, or 9.15 bar.
test "an answer is rough beyond 50 mOsm, and each unit is rounded by itself, with halves going up" {
  tab = open_results([
    saved_row("syrup", 320, 20, of: 60),
    saved_row("syrup", 370, 60, of: 60),
    saved_row("brine", 180, 20, of: 60),
    saved_row("brine", 210, 60, of: 60),
  ])
  expect answers(tab) == [
    "0.333 mol/L, 333 mOsm, 8.1 bar It's between 0.32 and 0.37 mol/L.",
    "0.188 mol/L, 375 mOsm, 9.2 bar It's between 0.18 and 0.21 mol/L. {rough}",
  ]
}

// Brine's row is shown as 50.0%, but is just under that.
test "a point at exactly 50% is the answer, even with none before it" {
  tab = open_results([saved_row("syrup", 360, 33, of: 66), saved_row("brine", 180, 1000, of: 2001)])
  expect answers(tab) == [
    "0.360 mol/L, 360 mOsm, 8.8 bar Exactly half of the cells were plasmolyzed there.",
    try_stronger,
  ]
}

// The exact answer has the two points' counts multiplied together, and so outgrows 64 bits.
test "the answer holds for as many cells as files can pool" {
  tab = open_results(
    List.filled(100, saved_row("brine", 990, 0, of: 14_976))
      + List.filled(100, saved_row("brine", 1000, 14_976, of: 14_976))
  )
  expect answers(tab)[1] == "0.995 mol/L, 1990 mOsm, 48.6 bar It's between 0.99 and 1.00 mol/L."
}

// ## The graph

fn plotted(tab: BrowserTab, liquid: Liquid) -> Text? {
  line = if liquid == :brine {
    css(".graph > svg .brine polyline")
  } else {
    css(".graph > svg .syrup polyline")
  }

  tab.attribute(line, "points")
}

// The plot is 300 wide and 160 high. Sugar's two rows at 0.40 come to 60 of 80.
test "the graph has a line for each liquid, which both start from water" {
  tab = open_results([
    saved_row("syrup", 400, 50, of: 60),
    saved_row("brine", 150, 15, of: 60),
    saved_row("syrup", 300, 6, of: 60),
    saved_row("water", 0, 0),
    saved_row("syrup", 400, 10, of: 20),
    saved_row("brine", 1000, 67),
  ])
  expect tab.texts(css(".graph .axis")) == ["Strength (mol/L)", "Cells plasmolyzed"]
  expect tab.texts(css(".graph .percent")) == ["0%", "25%", "50%", "75%", "100%"]
  expect tab.attribute(css(".graph line.half"), "y1") == "80"
  expect tab.texts(css(".graph .molar")) == ["0.00", "0.20", "0.40", "0.60", "0.80", "1.00"]
  expect plotted(tab, :syrup) == "0,160 90,144 120,40"
  expect plotted(tab, :brine) == "0,160 45,120 300,0"
  expect tab.count(css(".graph > svg .syrup circle")) == 3
  expect tab.count(css(".graph > svg .brine rect")) == 3

  tab.click("Delete row 6")
  expect tab.texts(css(".graph .molar")) == ["0.00", "0.10", "0.20", "0.30", "0.40", "0.50"]
  expect plotted(tab, :syrup) == "0,160 180,144 240,40"
}

// ## Fitting it in

test "a long table shows every row" {
  set_time_limit(5m)
  tab = open_results(
    List.filled_by(1200, k => saved_row("syrup", 50 + k % 96 * 10, k % 96 / 2, slide: k + 1))
  )
  expect tab.count(css(".report tbody tr")) == 1200 and tab.count(css(".graph > svg circle")) == 96
  tab.click("Delete row 1200")
  expect table_rows(tab).last() == "1199 sugar 0.51 0 44 23 2 34.3"
}

test "the dialog opens at its top, and fits a phone, where a finger can use it" {
  set_time_limit(5m)
  tab = open_blank_tab()
  tab.add_touch_screen()
  (width, height) = each((320, 480), (667, 375), (960, 560))
  tab.resize(width, height)
  tab.store(:local, "results", saved(three_rows() + three_rows()))
  tab.visit("/")
  tab.tap("Results")
  expect tab.bounding_box(css(".report h2")).y > 0.0
  for part in [css(".graph > svg"), "Close", "Delete row 6"] {
    box = tab.bounding_box(part)
    expect box.x >= 0.0 and box.x + box.width <= F64(width)
  }

  tab.tap("Delete row 6")
  expect table_rows(tab).size == 5
}

// ## Adding a file

const header = "slide,liquid,mol_per_l,turgid,limp,plasmolyzed,broken,percent_plasmolyzed"
const file_a = "{header}\n1,sugar,0.34,29,16,22,0,32.8\n1,sugar,0.38,10,17,40,0,59.7\n"

const rows_of_b =
  "2,sugar,0.38,6,19,40,0,61.5\n3,brine,0.17,33,17,18,0,26.5\n3,brine,0.19,9,21,38,0,55.9\n"

const file_b = "{header}\n{rows_of_b}"

// Returns what the page says about it.
fn choose(tab: BrowserTab, name: Str, contents: [u8]) -> Text {
  tab.add_file(name, "text/csv", contents)
  tab.type(css("input[type=file]"), name)
  tab.texts(css(".file-news")).join("")
}

fn downloaded(tab: BrowserTab) -> Text {
  tab.click("Download")
  tab.downloads().last()?.text() else panic("nothing was downloaded")
}

fn half_points(tab: BrowserTab) -> List<Text> { tab.texts(css(".answer strong")) }

test "files add their rows in order, repeats too, and those are like any others" {
  tab = open_results([])
  expect choose(tab, "a.csv", file_a) == "Added 2 rows from a.csv."
  expect half_points(tab) == ["0.366 mol/L, 366 mOsm, 8.9 bar"] and downloaded(tab) == file_a

  expect choose(tab, "b.csv", file_b) == "Added 3 rows from b.csv."
  in_brine = "0.186 mol/L, 372 mOsm, 9.1 bar"
  expect half_points(tab) == ["0.365 mol/L, 365 mOsm, 8.9 bar", in_brine]
  expect table_rows(tab).size == 5 and downloaded(tab) == file_a + rows_of_b
  expect tab.count(css(".graph > svg circle")) == 2 and tab.count(css(".graph > svg rect")) == 2

  expect choose(tab, "b.csv", file_b) == "Added 3 rows from b.csv."
  expect half_points(tab) == ["0.364 mol/L, 364 mOsm, 8.9 bar", in_brine]

  tab.reload()
  tab.click("Results")
  expect table_rows(tab).size == 8 and downloaded(tab) == file_a + rows_of_b + rows_of_b
  for _ in 0..3 { tab.click("Delete row 3") }
  expect downloaded(tab) == file_a + rows_of_b
}

test "a file may have been through a spreadsheet" {
  tab = open_results([])
  lines: List<Text> = [header, `1,"sugar",0.4,0,18,47,2,72`, "1,water,0,67,0,0,0,", "", "", ""]
  expect choose(tab, "c.csv", "\u{feff}" + lines.join("\r\n")) == "Added 2 rows from c.csv."
  expect downloaded(tab) == "{header}\n1,sugar,0.40,0,18,47,2,72.3\n1,water,0.00,67,0,0,0,0.0\n"
  expect answers(tab)[0]
    == "0.277 mol/L, 277 mOsm, 6.7 bar It's between 0.00 and 0.40 mol/L. {rough}"

  // Windows writes a no-break space as this byte, which isn't UTF-8.
  expect choose(tab, "d.csv", concat(["{header}\n1,water,0,67,0,0,0,0", [0xa0], "%"]))
    == "Added 1 row from d.csv."
}

test "a file that's at fault adds nothing, and the page says where and why" {
  tab = open_results([])
  _ = choose(tab, "a.csv", file_a)
  before = tab.stored(:local, "results")
  cases: List<(Text, Text)> = [
    (
      file_b.replace("brine,0.17", "vinegar,0.17"),
      "Line 3 has an unknown liquid. It should be sugar, brine or water.",
    ),
    (file_b.replace("6,19,", "6,,"), "Line 2 has no limp count."),
    (rows_of_b, "Line 1 isn't the header, which should be {header}."),
    ("{header}\n", "It has no rows."),
    ("", "It has no rows."),
    (file_b + "Total", "Line 5 has 1 field, and should have 8."),
    (file_b + `"`, "Line 5 can't be read as CSV: a quote isn't closed."),
    (
      file_b.replace(",38,", ",3.8,"),
      "Line 4 has a plasmolyzed count that isn't a whole number, 0 or more.",
    ),
    (
      file_b.replace(",33,", ",33333,"),
      "Line 3 has a turgid count that's more than a slide could hold.",
    ),
    (
      file_b.replace("0.17", "17"),
      "Line 3 has a strength that isn't from 0.05 to 1.00 mol/L, in steps of 0.01.",
    ),
    (file_b.replace("sugar", "water"), "Line 2 has water with a strength that isn't 0."),
    (
      file_b.replace("6,19,40,0", "0,0,0,65"),
      "Line 2 has no unbroken cells, so it has no percentage.",
    ),
  ]
  for (contents, reason) in cases {
    expect choose(tab, "b.csv", contents) == "Nothing was added from b.csv. {reason}"
    expect table_rows(tab) == ["1 sugar 0.34 29 16 22 0 32.8", "1 sugar 0.38 10 17 40 0 59.7"]
    expect tab.stored(:local, "results") == before
  }
}

test "a row that its slide couldn't give is refused, and the answer stays" {
  tab = open_results([])
  _ = choose(tab, "a.csv", file_a)
  settled = "once it has settled in that solution"
  no_such_slide = "a slide number that isn't a whole number from 1 to 1,000,000"
  cases: List<(Text, Text)> = [
    ("1,sugar,0.38,10,17,400,0,59.7", "427 cells, but slide 1 has 67"),
    ("1,sugar,0.38,10,17,41,0,60.3", "68 cells, but slide 1 has 67"),
    ("1,sugar,0.38,10,17,39,0,59.1", "66 cells, but slide 1 has 67"),
    ("2,water,0,67,0,0,0,", "67 cells, but slide 2 has 65"),
    ("1,water,0.00,0,0,67,0,100.0", "67 plasmolyzed, but slide 1 has none {settled}"),
    ("3,sugar,0.19,9,21,38,0,55.9", "21 limp, but slide 3 has none {settled}"),
    ("1,sugar,0.40,0,59,8,0,11.9", "59 limp, but slide 1 has at most 19 {settled}"),
    ("1,sugar,0.38,11,16,40,0,59.7", "11 turgid, but slide 1 has at most 10 {settled}"),
    ("1,sugar,0.40,0,16,49,2,75.4", "49 plasmolyzed, but slide 1 has at most 48 {settled}"),
    ("0,water,0,67,0,0,0,", no_such_slide),
    ("1000001,water,0,67,0,0,0,", no_such_slide),
    ("9223372036854775807,water,0,67,0,0,0,", no_such_slide),
  ]
  for (line, reason) in cases {
    expect choose(tab, "c.csv", "{header}\n{line}\n")
      == "Nothing was added from c.csv. Line 2 has {reason}."
    expect half_points(tab) == ["0.366 mol/L, 366 mOsm, 8.9 bar"]
  }

  expect choose(tab, "b.csv", file_b.replace("brine,0.19", "sugar,0.19"))
    .starts_with("Nothing was added from b.csv. Line 4 has 21 limp,")
  expect downloaded(tab) == file_a
}

test "a row is taken with any of its cells broken, and the rest either side of their balance" {
  tab = open_results([])
  file = """
    {header}
    1,sugar,0.34,28,17,22,0,32.8
    1,sugar,0.38,6,21,40,0,59.7
    1,sugar,0.40,0,18,47,2,72.3
    1,sugar,0.31,0,0,1,66,100.0

    """
  expect choose(tab, "c.csv", file) == "Added 4 rows from c.csv." and downloaded(tab) == file
}

test "a saved row stays, though no slide could give it" {
  tab = open_results([saved_row("syrup", 380, 400, of: 427, slide: 0)])
  _ = choose(tab, "a.csv", file_a)
  tab.reload()
  tab.click("Results")
  expect table_rows(tab).size == 3 and table_rows(tab)[0] == "0 sugar 0.38 0 27 400 2 93.7"
}

test "a file may have 500 rows, however many there are already, but not 501" {
  set_time_limit(5m)
  tab = open_results([])
  line = "1,sugar,0.34,29,16,22,0,32.8\n"
  expect choose(tab, "501.csv", "{header}\n{line.repeat(501)}")
    == "Nothing was added from 501.csv. It has more than 500 rows."
  expect tab.is_visible("There are no rows yet.")
  for total in [500, 1000] {
    expect choose(tab, "500.csv", "{header}\n{line.repeat(500)}") == "Added 500 rows from 500.csv."
    expect downloaded(tab) == "{header}\n{line.repeat(total)}"
  }
}

test "the keys and a finger reach Add file, and until a file is chosen nothing happens" {
  set_time_limit(5m)
  tab = open_blank_tab()
  tab.add_touch_screen()
  tab.resize(320, 480)
  tab.visit("/")
  tab.tap("Results")
  if each("keys", "finger") == "keys" {
    tab.press("shift+tab")
    tab.press("enter")
  } else {
    tab.tap("Add file")
  }

  expect tab.is_focused("Add file") and tab.is_visible("There are no rows yet.")
  expect tab.texts(css(".file-news")).join("") == ""

  // The longest message fits a phone.
  expect choose(tab, "b.csv", rows_of_b).ends_with("{header}.")
  box = tab.bounding_box(css(".file-news"))
  expect box.y + box.height <= 480.0 and not tab.overflows_horizontally(css(".report"))
  expect choose(tab, "a.csv", file_a) == "Added 2 rows from a.csv." and tab.is_focused("Add file")
}

test "what's said of a file goes when the rows are cleared or the dialog is closed" {
  tab = open_results([])
  _ = choose(tab, "a.csv", file_a)
  expect tab.is_visible("Added 2 rows from a.csv.")
  for button in each(["Clear all", "Clear"], ["Close", "Results"]) { tab.click(button) }
  expect not tab.is_visible("Added 2 rows from a.csv.")
}

test "a file's rows follow those that another tab has added unheard" {
  (tab, other) = (open_results([]), open_results([]))
  _ = choose(other, "a.csv", file_a)
  with_a = tab.stored(:local, "results")
  tab.store(:local, "results", saved([]))
  tab.store(:local, "results", with_a, is_heard: false)

  _ = choose(tab, "b.csv", file_b)
  expect downloaded(tab) == file_a + rows_of_b and downloaded(other) == file_a + rows_of_b
}

test "if the browser is full, a file's rows all show, and none of them is saved" {
  tab = open_results([])
  _ = choose(tab, "a.csv", file_a)
  tab.set_storage_full(true)
  _ = choose(tab, "b.csv", file_b)
  expect downloaded(tab) == file_a + rows_of_b
  tab.reload()
  tab.click("Results")
  expect downloaded(tab) == file_a
}

// ## Failing to save

const warning = "Your changes couldn't be saved on this device."

test "once there's room, a tab saves the rows that it couldn't, and keeps the other tab's" {
  (tab, other) = (open_results([]), open_results([]))
  _ = choose(tab, "a.csv", file_a)
  tab.set_storage_full(true)
  _ = choose(tab, "b.csv", file_b)
  expect tab.texts(role(:alert)).any(text => text.starts_with(warning))
  tab.click("Dismiss")
  tab.set_storage_full(false)

  (second, third) = ("2,water,0.00,65,0,0,0,0.0\n", "3,water,0.00,68,0,0,0,0.0\n")
  _ = choose(other, "c.csv", "{header}\n{second}")
  _ = choose(tab, "d.csv", "{header}\n{third}")
  for each_tab in [tab, other] {
    expect downloaded(each_tab) == file_a + second + rows_of_b + third
    expect not each_tab.has_text(css("body"), warning)
    each_tab.reload()
    each_tab.click("Results")
    expect downloaded(each_tab) == file_a + second + rows_of_b + third
  }
}

test "each change that isn't saved is warned of, though the last warning was dismissed" {
  tab = open_results(three_rows())
  tab.set_storage_full(true)
  for _ in 0..2 {
    _ = choose(tab, "a.csv", file_a)
    expect tab.has_text(css("body"), warning)
    tab.click("Dismiss")
    expect not tab.has_text(css("body"), warning)
  }
}

test "the warning fits the window, and Dismiss can be reached with or without a dialog" {
  set_time_limit(5m)
  tab = open_results([])
  (width, height) = each((320, 480), (960, 560))
  tab.resize(width, height)
  tab.set_storage_full(true)
  for is_open in [true, false] {
    _ = choose(tab, "a.csv", file_a)
    if not is_open { tab.click("Close") }
    box = tab.bounding_box(css(".save-warning"))
    expect box.x >= 0.0 and box.x + box.width <= F64(width) and box.y + box.height <= F64(height)
    tab.click("Dismiss")
    expect not tab.is_visible(warning) and tab.is_visible("Close") == is_open
  }
}

// The dialog fills this window, so the next row's Delete moves to where the pointer is.
test "a double click on Delete takes one row, though that saves the rest" {
  tab = open_results([])
  tab.resize(960, 520)
  tab.set_storage_full(true)
  _ = choose(tab, "b.csv", file_b)
  tab.set_storage_full(false)
  tab.double_click("Delete row 1")
  expect table_rows(tab).size == 2 and not tab.is_visible(warning)
}

test "a double tap on Dismiss doesn't delete the row that's behind it" {
  set_time_limit(5m)
  tab = open_results([])
  tab.resize(400, 800)
  tab.set_storage_full(true)
  _ = choose(tab, "b.csv", file_b)
  tab.resize(400, tab.bounding_box("Delete row 1").y.to_int_clamped() + 60)
  expect tab.bounding_box("Dismiss").overlaps(tab.bounding_box("Delete row 1"))
  tab.tap("Dismiss")
  for (delay, rows) in [(450ms, 3), (100ms, 2)] {
    wait(delay)
    tab.tap("Delete row 1")
    expect table_rows(tab).size == rows
  }
}

type Step = add | delete | clear | reload | fill | free

// Some steps are likelier than others, so that unsaved changes pile up.
const steps: List<Step> = [
  :add, :add, :add, :add, :delete, :delete, :delete, :clear, :reload, :fill, :fill, :free, :free,
]

// What a tab has done since it last saved.
data Owed { added: List<Text> = [], deleted: List<Text> = [] }

fn Owed.applied_to(self, rows: [Text]) -> List<Text> {
  (rows + @added).filter(row => not @deleted.has(row))
}

test "whatever two tabs do, each change is saved or warned of, and no other row is lost" {
  set_time_limit(5m)
  tabs = [open_results([]), open_results([])]
  var kept = List<Text>(), owed = [Owed {}, Owed {}], is_full = false
  var luck = random.new(each(1..=10))
  for count in 0..60 {
    (k, step) = (luck.below(2), steps[luck.below(steps.size)])
    (tab, shown) = (tabs[k], owed[k].applied_to(kept))
    match step {
      :add => {
        // No two rows are alike.
        _ = choose(tab, "a.csv", "{header}\n1,water,0,{67 - count},0,0,{count},")
        owed[k].added.push("1 water 0.00 {67 - count} 0 0 {count} 0.0")
      }
      :delete | :clear if shown.is_empty() => continue
      :delete => {
        at = luck.below(shown.size)
        tab.click("Delete row {at + 1}")
        owed[k].deleted.push(shown[at])
      }
      :clear => {
        for button in ["Clear all", "Clear"] { tab.click(button) }
        owed[k].deleted += shown
      }
      :reload => {
        tab.reload()
        tab.click("Results")
        owed[k] = Owed {}
      }
      :fill | :free => {
        is_full = step == :fill
        for each_tab in tabs { each_tab.set_storage_full(is_full) }
      }
    }

    if step is :add | :delete | :clear {
      if tab.has_text(css("body"), warning) {
        expect is_full
        tab.click("Dismiss")
      } else {
        kept = replace(edit owed[k], Owed {}).applied_to(kept)
      }
    }

    for j, each_tab in tabs {
      expect each_tab.texts(css(".report tbody tr:has(button)")) == owed[j].applied_to(kept)
    }
  }
}
