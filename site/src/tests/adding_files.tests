// Add file, and what the page says of a file. row_file.tests has the many ways to write a row.
import test_tabs { BrowserTab, css, open_blank_tab }
import ./helpers/files { file_a, file_b, header, rows_of_b }
import ./helpers/results { answers, choose, downloaded, open_results, reopen, rough, table_rows }

with test_tabs

fn half_points(tab: BrowserTab) -> List<Text> { tab.texts(css(".answer strong")) }

test "files add their rows in order, repeats too, and those are like any others" {
  tab = open_results([])
  expect choose(tab, "a.csv", file_a) == "Added 2 rows from a.csv."
  expect half_points(tab) == ["0.366 mol/L, 366 mOsm, 8.9 bar"] and downloaded(tab) == file_a

  expect choose(tab, "b.csv", file_b) == "Added 3 rows from b.csv."
  in_brine = "0.186 mol/L, 372 mOsm, 9.1 bar"
  expect half_points(tab) == ["0.365 mol/L, 365 mOsm, 8.9 bar", in_brine]
  expect table_rows(tab).size == 5 and downloaded(tab) == file_a + rows_of_b
  expect tab.count(css(".graph > svg circle")) == 2 and tab.count(css(".graph > svg rect")) == 2

  expect choose(tab, "b.csv", file_b) == "Added 3 rows from b.csv."
  expect half_points(tab) == ["0.364 mol/L, 364 mOsm, 8.9 bar", in_brine]

  reopen(tab)
  expect table_rows(tab).size == 8 and downloaded(tab) == file_a + rows_of_b + rows_of_b
  for _ in 0..3 { tab.click("Delete row 3") }
  expect downloaded(tab) == file_a + rows_of_b
}

test "a file may have been through a spreadsheet" {
  tab = open_results([])
  lines: List<Text> = [header, `1,"sugar",0.4,0,18,47,2,72`, "1,water,0,67,0,0,0,", "", "", ""]
  expect choose(tab, "c.csv", "\u{feff}" + lines.join("\r\n")) == "Added 2 rows from c.csv."
  expect downloaded(tab) == "{header}\n1,sugar,0.40,0,18,47,2,72.3\n1,water,0.00,67,0,0,0,0.0\n"
  expect answers(tab)[0]
    == "0.277 mol/L, 277 mOsm, 6.7 bar It's between 0.00 and 0.40 mol/L. {rough}"

  // Windows writes a no-break space as this byte, which isn't UTF-8.
  expect choose(tab, "d.csv", concat(["{header}\n1,water,0,67,0,0,0,0", [0xa0], "%"]))
    == "Added 1 row from d.csv."
}

test "a file that's at fault adds nothing, and the page says where and why" {
  tab = open_results([])
  _ = choose(tab, "a.csv", file_a)
  before = tab.stored(:local, "results")
  cases: List<(Text, Text)> = [
    (
      file_b.replace("brine,0.17", "vinegar,0.17"),
      "Line 3 has an unknown liquid. It should be sugar, brine or water.",
    ),
    (file_b.replace("6,19,", "6,,"), "Line 2 has no limp count."),
    (rows_of_b, "Line 1 isn't the header, which should be {header}."),
    ("{header}\n", "It has no rows."),
    ("", "It has no rows."),
    (file_b + "Total", "Line 5 has 1 field, and should have 8."),
    (file_b + `"`, "Line 5 can't be read as CSV: a quote isn't closed."),
    (
      file_b.replace(",38,", ",3.8,"),
      "Line 4 has a plasmolyzed count that isn't a whole number, 0 or more.",
    ),
    (
      file_b.replace(",33,", ",33333,"),
      "Line 3 has a turgid count that's more than a slide could hold.",
    ),
    (
      file_b.replace("0.17", "17"),
      "Line 3 has a strength that isn't from 0.05 to 1.00 mol/L, in steps of 0.01.",
    ),
    (file_b.replace("sugar", "water"), "Line 2 has water with a strength that isn't 0."),
    (
      file_b.replace("6,19,40,0", "0,0,0,65"),
      "Line 2 has no unbroken cells, so it has no percentage.",
    ),
  ]
  for (contents, reason) in cases {
    expect choose(tab, "b.csv", contents) == "Nothing was added from b.csv. {reason}"
    expect table_rows(tab) == ["1 sugar 0.34 29 16 22 0 32.8", "1 sugar 0.38 10 17 40 0 59.7"]
    expect tab.stored(:local, "results") == before
  }
}

test "a row that its slide couldn't give is refused, and the answer stays" {
  tab = open_results([])
  _ = choose(tab, "a.csv", file_a)
  settled = "once it has settled in that solution"
  no_such_slide = "a slide number that isn't a whole number from 1 to 1,000,000"
  cases: List<(Text, Text)> = [
    ("1,sugar,0.38,10,17,400,0,59.7", "427 cells, but slide 1 has 67"),
    ("1,sugar,0.38,10,17,41,0,60.3", "68 cells, but slide 1 has 67"),
    ("1,sugar,0.38,10,17,39,0,59.1", "66 cells, but slide 1 has 67"),
    ("2,water,0,67,0,0,0,", "67 cells, but slide 2 has 65"),
    ("1,water,0.00,0,0,67,0,100.0", "67 plasmolyzed, but slide 1 has none {settled}"),
    ("3,sugar,0.19,9,21,38,0,55.9", "21 limp, but slide 3 has none {settled}"),
    ("1,sugar,0.40,0,59,8,0,11.9", "59 limp, but slide 1 has at most 19 {settled}"),
    ("1,sugar,0.38,11,16,40,0,59.7", "11 turgid, but slide 1 has at most 10 {settled}"),
    ("1,sugar,0.40,0,16,49,2,75.4", "49 plasmolyzed, but slide 1 has at most 48 {settled}"),
    ("0,water,0,67,0,0,0,", no_such_slide),
    ("1000001,water,0,67,0,0,0,", no_such_slide),
    ("9223372036854775807,water,0,67,0,0,0,", no_such_slide),
  ]
  for (line, reason) in cases {
    expect choose(tab, "c.csv", "{header}\n{line}\n")
      == "Nothing was added from c.csv. Line 2 has {reason}."
    expect half_points(tab) == ["0.366 mol/L, 366 mOsm, 8.9 bar"]
  }

  expect choose(tab, "b.csv", file_b.replace("brine,0.19", "sugar,0.19"))
    .starts_with("Nothing was added from b.csv. Line 4 has 21 limp,")
  expect downloaded(tab) == file_a
}

test "a row is taken with any of its cells broken, and the rest either side of their balance" {
  tab = open_results([])
  file = """
    {header}
    1,sugar,0.34,28,17,22,0,32.8
    1,sugar,0.38,6,21,40,0,59.7
    1,sugar,0.40,0,18,47,2,72.3
    1,sugar,0.31,0,0,1,66,100.0

    """
  expect choose(tab, "c.csv", file) == "Added 4 rows from c.csv." and downloaded(tab) == file
}

test "a file may have 500 rows, however many there are already, but not 501" {
  set_time_limit(5m)
  tab = open_results([])
  line = "1,sugar,0.34,29,16,22,0,32.8\n"
  expect choose(tab, "501.csv", "{header}\n{line.repeat(501)}")
    == "Nothing was added from 501.csv. It has more than 500 rows."
  expect tab.is_visible("There are no rows yet.")
  for total in [500, 1000] {
    expect choose(tab, "500.csv", "{header}\n{line.repeat(500)}") == "Added 500 rows from 500.csv."
    expect downloaded(tab) == "{header}\n{line.repeat(total)}"
  }
}

test "the keys and a finger reach Add file, and until a file is chosen nothing happens" {
  set_time_limit(5m)
  tab = open_blank_tab()
  tab.add_touch_screen()
  tab.resize(320, 480)
  tab.visit("/")
  tab.tap("Results")
  if each("keys", "finger") == "keys" {
    tab.press("shift+tab")
    tab.press("enter")
  } else {
    tab.tap("Add file")
  }

  expect tab.is_focused("Add file") and tab.is_visible("There are no rows yet.")
  expect tab.texts(css(".file-news")).join("") == ""

  // The longest message fits a phone.
  expect choose(tab, "b.csv", rows_of_b).ends_with("{header}.")
  box = tab.bounding_box(css(".file-news"))
  expect box.y + box.height <= 480.0 and not tab.overflows_horizontally(css(".report"))
  expect choose(tab, "a.csv", file_a) == "Added 2 rows from a.csv." and tab.is_focused("Add file")
}

test "what's said of a file goes when the rows are cleared or the dialog is closed" {
  tab = open_results([])
  _ = choose(tab, "a.csv", file_a)
  expect tab.is_visible("Added 2 rows from a.csv.")
  for button in each(["Clear all", "Clear"], ["Close", "Results"]) { tab.click(button) }
  expect not tab.is_visible("Added 2 rows from a.csv.")
}
