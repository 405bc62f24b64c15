// The half points that Results gives, and its graph.
import test_tabs { BrowserTab, css }
import ../sim/drop { Liquid }
import ./helpers/results { answers, open_results, rough, saved_row }

with test_tabs

const no_sugar = "To get a point, choose the sugar pipette and a strength, and press Soak."
const no_brine = "To get a point, choose the brine pipette and a strength, and press Soak."

const try_weaker =
  "Even the weakest plasmolyzed more than half of the cells. Try a weaker solution."

const try_stronger = "No point reaches 50% yet. Try a stronger solution."

fn plotted(tab: BrowserTab, liquid: Liquid) -> Text? {
  line = if liquid == :brine {
    css(".graph > svg .brine polyline")
  } else {
    css(".graph > svg .syrup polyline")
  }

  tab.attribute(line, "points")
}

test "the answer says what to try next, and water counts for both liquids" {
  tab = open_results([saved_row("syrup", 400, 48), saved_row("water", 0, 0)])
  expect tab.texts(css(".answer h3")) == ["Half point in sugar", "Half point in brine"]
  expect answers(tab)
    == ["0.279 mol/L, 279 mOsm, 6.8 bar It's between 0.00 and 0.40 mol/L. {rough}", try_stronger]

  tab.click("Delete row 2")
  expect answers(tab) == [try_weaker, no_brine]
  tab.click("Delete row 1")
  expect answers(tab) == [no_sugar, no_brine]
}

test "the answer adds up the rows of one strength, and brine's is half of sugar's" {
  tab = open_results([
    saved_row("syrup", 380, 40),
    saved_row("syrup", 340, 22),
    saved_row("brine", 170, 22),
    saved_row("brine", 190, 40),
    saved_row("syrup", 380, 40, of: 65, slide: 2),
  ])
  in_brine = "0.183 mol/L, 366 mOsm, 8.9 bar It's between 0.17 and 0.19 mol/L."
  expect answers(tab)
    == ["0.365 mol/L, 365 mOsm, 8.9 bar It's between 0.34 and 0.38 mol/L.", in_brine]

  tab.click("Delete row 5")
  expect answers(tab)
    == ["0.366 mol/L, 366 mOsm, 8.9 bar It's between 0.34 and 0.38 mol/L.", in_brine]
}

// Sugar's gap is 50 mOsm, and brine's is 60. Brine's half point is 187.5 mmol/L, or 9.15 bar.
test "an answer is rough beyond 50 mOsm, and each unit is rounded by itself, with halves going up" {
  tab = open_results([
    saved_row("syrup", 320, 20, of: 60),
    saved_row("syrup", 370, 60, of: 60),
    saved_row("brine", 180, 20, of: 60),
    saved_row("brine", 210, 60, of: 60),
  ])
  expect answers(tab) == [
    "0.333 mol/L, 333 mOsm, 8.1 bar It's between 0.32 and 0.37 mol/L.",
    "0.188 mol/L, 375 mOsm, 9.2 bar It's between 0.18 and 0.21 mol/L. {rough}",
  ]
}

// Brine's row is shown as 50.0%, but is just under that.
test "a point at exactly 50% is the answer, even with none before it" {
  tab = open_results([saved_row("syrup", 360, 33, of: 66), saved_row("brine", 180, 1000, of: 2001)])
  expect answers(tab) == [
    "0.360 mol/L, 360 mOsm, 8.8 bar Exactly half of the cells were plasmolyzed there.",
    try_stronger,
  ]
}

// The exact answer has the two points' counts multiplied together, and so outgrows 64 bits. No
// file can give such rows now, but saved ones aren't checked, and may have a cell for every square.
test "the answer holds for saved rows with the largest counts that a row can have" {
  tab = open_results(
    List.filled(100, saved_row("brine", 990, 0, of: 14_976))
      + List.filled(100, saved_row("brine", 1000, 14_976, of: 14_976))
  )
  expect answers(tab)[1] == "0.995 mol/L, 1990 mOsm, 48.6 bar It's between 0.99 and 1.00 mol/L."
}

// The plot is 300 wide and 160 high. Sugar's two rows at 0.40 come to 60 of 80.
test "the graph has a line for each liquid, which both start from water" {
  tab = open_results([
    saved_row("syrup", 400, 50, of: 60),
    saved_row("brine", 150, 15, of: 60),
    saved_row("syrup", 300, 6, of: 60),
    saved_row("water", 0, 0),
    saved_row("syrup", 400, 10, of: 20),
    saved_row("brine", 1000, 67),
  ])
  expect tab.texts(css(".graph .axis")) == ["Strength (mol/L)", "Cells plasmolyzed"]
  expect tab.texts(css(".graph .percent")) == ["0%", "25%", "50%", "75%", "100%"]
  expect tab.attribute(css(".graph line.half"), "y1") == "80"
  expect tab.texts(css(".graph .molar")) == ["0.00", "0.20", "0.40", "0.60", "0.80", "1.00"]
  expect plotted(tab, :syrup) == "0,160 90,144 120,40"
  expect plotted(tab, :brine) == "0,160 45,120 300,0"
  expect tab.count(css(".graph > svg .syrup circle")) == 3
  expect tab.count(css(".graph > svg .brine rect")) == 3

  tab.click("Delete row 6")
  expect tab.texts(css(".graph .molar")) == ["0.00", "0.10", "0.20", "0.30", "0.40", "0.50"]
  expect plotted(tab, :syrup) == "0,160 180,144 240,40"
}
