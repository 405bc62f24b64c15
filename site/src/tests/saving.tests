// Rows that the browser has saved, tabs that share them, and saves that fail.
import random
import test_tabs { css, open_blank_tab, open_tab, role }
import ./helpers/files { file_a, file_b, file_of, header, rows_of_b }
import ./helpers/results {
  choose, downloaded, open_results, reopen, saved, saved_row, table_rows, three_rows, warning,
}

with test_tabs

type Step = add | delete | clear | reload | fill | free

// Some steps are likelier than others, so that unsaved changes pile up.
const steps: List<Step> = [
  :add, :add, :add, :add, :delete, :delete, :delete, :clear, :reload, :fill, :fill, :free, :free,
]

// What a tab has done since it last saved.
data Owed { added: List<Text> = [], deleted: List<Text> = [] }

fn Owed.applied_to(self, rows: [Text]) -> List<Text> {
  (rows + @added).filter(row => not @deleted.has(row))
}

test "saved rows that make no sense are left out, and the page still works" {
  tab = open_results([
    each(
      saved_row("syrup", 400, 0, of: 0),
      saved_row("syrup", 400, 70),
      saved_row("water", 400, 0),
      `{`,
    ),
  ])
  expect tab.is_visible("There are no rows yet.")
}

test "a saved row stays, though no slide could give it" {
  tab = open_results([saved_row("syrup", 380, 400, of: 427, slide: 0)])
  _ = choose(tab, "a.csv", file_a)
  reopen(tab)
  expect table_rows(tab).size == 3 and table_rows(tab)[0] == "0 sugar 0.38 0 27 400 2 93.7"
}

test "rows that an earlier version saved still open, and new ones go after them" {
  tab = open_blank_tab()
  row = `{"slide":0,"liquid":"syrup","millimolar":380,"turgid":0,"limp":27,"plasmolyzed":400,"broken":2}`
  tab.store(:local, "results", `{"entries":[{"id":4,"row":` + row + `}],"next_id":9}`)
  tab.visit("/")
  tab.click("Results")
  _ = choose(tab, "c.csv", file_of(["1000000,water,0,65,0,0,0,"]))
  expect table_rows(tab) == ["0 sugar 0.38 0 27 400 2 93.7", "1000000 water 0.00 65 0 0 0 0.0"]
}

// The first tab doesn't hear that the other has deleted the first row.
test "a row is deleted by its id, whatever another tab has done" {
  tab = open_results(three_rows())
  [_, _, third] = table_rows(tab) else panic("a row is missing")
  other = open_tab("/")
  other.click("Results")
  other.click("Delete row 1")
  without_first = tab.stored(:local, "results")
  tab.store(:local, "results", saved(three_rows()))
  tab.store(:local, "results", without_first, is_heard: false)

  expect table_rows(tab).size == 3
  tab.click("Delete row 2")
  expect table_rows(tab) == [third] and table_rows(other) == [third]
}

test "a file's rows follow those that another tab has added unheard" {
  (tab, other) = (open_results([]), open_results([]))
  _ = choose(other, "a.csv", file_a)
  with_a = tab.stored(:local, "results")
  tab.store(:local, "results", saved([]))
  tab.store(:local, "results", with_a, is_heard: false)

  _ = choose(tab, "b.csv", file_b)
  expect downloaded(tab) == file_a + rows_of_b and downloaded(other) == file_a + rows_of_b
}

test "if the browser is full, a file's rows all show, and none of them is saved" {
  tab = open_results([])
  _ = choose(tab, "a.csv", file_a)
  tab.set_storage_full(true)
  _ = choose(tab, "b.csv", file_b)
  expect downloaded(tab) == file_a + rows_of_b
  reopen(tab)
  expect downloaded(tab) == file_a
}

test "once there's room, a tab saves the rows that it couldn't, and keeps the other tab's" {
  (tab, other) = (open_results([]), open_results([]))
  _ = choose(tab, "a.csv", file_a)
  tab.set_storage_full(true)
  _ = choose(tab, "b.csv", file_b)
  expect tab.texts(role(:alert)).any(text => text.starts_with(warning))
  tab.click("Dismiss")
  tab.set_storage_full(false)

  (second, third) = ("2,water,0.00,65,0,0,0,0.0\n", "3,water,0.00,68,0,0,0,0.0\n")
  _ = choose(other, "c.csv", "{header}\n{second}")
  _ = choose(tab, "d.csv", "{header}\n{third}")
  for each_tab in [tab, other] {
    expect downloaded(each_tab) == file_a + second + rows_of_b + third
    expect not each_tab.has_text(css("body"), warning)
    reopen(each_tab)
    expect downloaded(each_tab) == file_a + second + rows_of_b + third
  }
}

test "a delete that isn't saved is undone by a reload, or else saved with the next change" {
  tab = open_results([])
  _ = choose(tab, "a.csv", file_a)
  [first, second] = table_rows(tab) else panic("a row is missing")
  tab.set_storage_full(true)
  tab.click("Delete row 1")
  expect table_rows(tab) == [second] and tab.is_visible(warning)
  reopen(tab)
  expect table_rows(tab) == [first, second]

  tab.click("Delete row 1")
  expect tab.is_visible(warning)
  tab.set_storage_full(false)
  _ = choose(tab, "c.csv", file_of(["1,water,0,67,0,0,0,"]))
  expect not tab.is_visible(warning)
  reopen(tab)
  expect table_rows(tab) == ["1 sugar 0.38 10 17 40 0 59.7", "1 water 0.00 67 0 0 0 0.0"]
}

test "each change that isn't saved is warned of, though the last warning was dismissed" {
  tab = open_results(three_rows())
  tab.set_storage_full(true)
  for _ in 0..2 {
    _ = choose(tab, "a.csv", file_a)
    expect tab.has_text(css("body"), warning)
    tab.click("Dismiss")
    expect not tab.has_text(css("body"), warning)
  }
}

test "the warning fits the window, and Dismiss can be reached with or without a dialog" {
  set_time_limit(5m)
  tab = open_results([])
  (width, height) = each((320, 480), (960, 560))
  tab.resize(width, height)
  tab.set_storage_full(true)
  for is_open in [true, false] {
    _ = choose(tab, "a.csv", file_a)
    if not is_open { tab.click("Close") }
    box = tab.bounding_box(css(".save-warning"))
    expect box.x >= 0.0 and box.x + box.width <= F64(width) and box.y + box.height <= F64(height)
    tab.click("Dismiss")
    expect not tab.is_visible(warning) and tab.is_visible("Close") == is_open
  }
}

test "whatever two tabs do, each change is saved or warned of, and no other row is lost" {
  set_time_limit(5m)
  tabs = [open_results([]), open_results([])]
  var kept = List<Text>(), owed = [Owed {}, Owed {}], is_full = false
  var luck = random.new(each(1..=10))
  for count in 0..60 {
    (k, step) = (luck.below(2), steps[luck.below(steps.size)])
    (tab, shown) = (tabs[k], owed[k].applied_to(kept))
    match step {
      :add => {
        // No two rows are alike.
        _ = choose(tab, "a.csv", "{header}\n1,water,0,{67 - count},0,0,{count},")
        owed[k].added.push("1 water 0.00 {67 - count} 0 0 {count} 0.0")
      }
      :delete | :clear if shown.is_empty() => continue
      :delete => {
        at = luck.below(shown.size)
        tab.click("Delete row {at + 1}")
        owed[k].deleted.push(shown[at])
      }
      :clear => {
        for button in ["Clear all", "Clear"] { tab.click(button) }
        owed[k].deleted += shown
      }
      :reload => {
        reopen(tab)
        owed[k] = Owed {}
      }
      :fill | :free => {
        is_full = step == :fill
        for each_tab in tabs { each_tab.set_storage_full(is_full) }
      }
    }

    if step is :add | :delete | :clear {
      if tab.has_text(css("body"), warning) {
        expect is_full
        tab.click("Dismiss")
      } else {
        kept = replace(edit owed[k], Owed {}).applied_to(kept)
      }
    }

    for j, each_tab in tabs { expect table_rows(each_tab) == owed[j].applied_to(kept) }
  }
}
