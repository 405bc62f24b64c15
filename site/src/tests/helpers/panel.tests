// Reads the panel and the Ledger.
import shading { Vec2, vec2 }
import test_tabs { BrowserTab, css, wait }
import ../../sim/skin
import ./devices { mouse }
import ./microscope { chamber_near }

// This shows for as long as the lesson plays.
pub const invitation = "Touch the slide to take over."

// The figures in a row of the ledger.
pub fn figures_in(row: Str) -> List<Int> {
  row.replace(",", "").split(' ').list().filter_map(word => word.to_int())
}

pub fn ledger_rows(tab: BrowserTab) -> List<Text> {
  tab.click("Ledger")
  rows = tab.texts(css("tbody tr"))
  tab.click("Close")
  rows
}

// How much water, salt and sugar have been put on the slide.
pub fn supplied(tab: BrowserTab) -> List<Int> {
  ledger_rows(tab)[..3].map(row => figures_in(row)[0])
}

// Each has a little over 31 million units of salt.
pub fn drops_of_brine(tab: BrowserTab) -> Int {
  wait(700ms)
  figures_in(ledger_rows(tab)[1])[0].ceil_div(32_000_000)
}

pub fn broken_count(tab: BrowserTab) -> Int {
  wait(400ms)
  figures_in(tab.texts(css(".census li.broken"))[0])[0]
}

// Points at three cells where they should now be drawn, and reads their numbers off the panel.
pub fn expect_view(tab: BrowserTab, drawn_at: fn(Vec2) -> Vec2) {
  for place in [vec2(52, 40), vec2(72, 52), vec2(80, 64)] {
    cell = chamber_near(place)
    id = skin.peel(1).find(cell) else panic("it's not in the skin")
    mouse.move(tab, :place(drawn_at(cell.center)))
    wait(200ms)
    expect tab.texts(css(".cell h2")) == ["Cell {id + 1}"]
  }
}

// The parts are in order from the top, so none covers another. The verdict ends the cell's reading.
pub fn expect_whole_panel_in_sight(tab: BrowserTab) {
  var bottom = 0.0
  for part in [
    css("aside h1"), css(".soak"), css(".verdict"), css(".census"), css("aside footer"),
  ] {
    box = tab.bounding_box(part)
    expect box.y >= bottom
    bottom = box.y + box.height
  }

  counts = [css("li.turgid"), css("li.limp"), css("li.plasmolyzed"), css("li.broken")]
  for part in counts[..] + ["Pause", "Fresh slide", "Ledger", "Show me"] {
    box = tab.bounding_box(part)
    expect box.y >= 0.0 and box.y + box.height <= 560.0
    expect box.x >= 640.0 and box.x + box.width <= 960.0
  }
}
