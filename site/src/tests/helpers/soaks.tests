// Runs a soak on the page, and reads what it found.
import test_tabs { BrowserTab, css, wait }
import ./panel { supplied }
import ./results { table_rows }

// What 0.40 mol/L sugar gives on the first slide.
pub const first_row = "1 sugar 0.40 0 19 48 0 71.6"

pub fn start_soak(tab: BrowserTab, tool: Str, millimolar: Int? = none) {
  tab.click(tool)
  if millimolar is some(strength) { tab.type("Strength", "{strength}") }
  tab.click("Soak")
}

pub fn soak_status(tab: BrowserTab) -> Text { tab.texts(css(".soak [role=status]")).join("") }

// Waits in a tiny window, which is much quicker.
pub fn finish_soak(tab: BrowserTab) {
  tab.resize(100, 120)
  for _ in 0..75 {
    if not soak_status(tab).starts_with("Dripping") { break }
    wait(1s)
  }

  tab.resize(960, 560)
  expect soak_status(tab).starts_with("Recorded a row")
}

pub fn soak_in(tab: BrowserTab, tool: Str, millimolar: Int? = none) {
  start_soak(tab, tool, millimolar)
  finish_soak(tab)
}

pub fn expect_no_dripping(tab: BrowserTab) {
  wait(700ms)
  before = supplied(tab)
  wait(1s)
  expect supplied(tab) == before
}

// Opens Results, and reads the rows and then the first line of each liquid's answer.
pub fn read_results(tab: BrowserTab) -> (List<Text>, List<Text>) {
  tab.click("Results")
  found = (table_rows(tab), tab.texts(css(".answer h3 + p")))
  tab.click("Close")
  found
}
