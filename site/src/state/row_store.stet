// Keeps the rows in the browser, where it allows that, and otherwise until the page is left. Each
// change joins `unsaved`, and stays there until a save works.
import storage
import ../results/row { Row }
import ../results/row_list { Changes, RowList }

const key = "results"

// A slot whose save has failed stops hearing other tabs, so the one that's read never saves.
live reader = storage.slot(key, RowList())
live writer = storage.slot(key, RowList(), shows_notice: false)
var unsaved = Changes()

// The saved rows, with this tab's unsaved changes.
pub live shown: RowList = with_changes(@reader.value, @unsaved)

// Whether the latest change wasn't saved, and the student has yet to dismiss that.
pub var has_warning = false

// A file's rows have an entrance of their own, so that app.stet can claim that they're all of one
// file's, and have been checked.
pub fn add_from_file(rows: [Row]) { add(rows) }

pub fn add_from_soak(row: Row) { add([row]) }

fn add(rows: [Row]) {
  @unsaved.add(rows)
  save()
}

pub fn delete(id: Int) {
  @unsaved.delete(@reader.value, id)
  save()
}

pub fn clear() {
  @reader.read_again()
  @unsaved.clear(@reader.value)
  save()
}

pub fn dismiss_warning() { @has_warning = false }

// It's one write, so the browser saves all of the changes or none.
fn save() {
  changes = @unsaved
  if @writer.has_failed {
    // The writer's own value is out of date, and has the changes already.
    @reader.read_again()
    @writer.set(@shown)
  } else {
    @writer.change(it => it.apply(changes))
  }

  @has_warning = @writer.has_failed
  if not @writer.has_failed { @unsaved = Changes() }
  @reader.read_again()
}

fn with_changes(take results: RowList, changes: Changes) -> RowList {
  results.apply(changes)
  results
}
