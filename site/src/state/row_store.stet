// Keeps the results in the browser, where it allows that, and otherwise until the page is left.
import storage
import ../results/row { Row }
import ../results/row_list { Changes, RowList }

const key = "results"

// A slot whose save has failed stops hearing other tabs, so the one that's read never saves.
live reader = storage.slot(key, RowList())
live writer = storage.slot(key, RowList(), shows_notice: false)
var unsaved = Changes()

pub live kept: RowList = with_changes(@reader.value, @unsaved)

// Whether the latest change wasn't saved, and the student has yet to dismiss that.
pub var has_warning = false

pub fn record(row: Row) {
  @unsaved.add_all([row])
  save()
}

pub fn add_all(rows: [Row]) {
  @unsaved.add_all(rows)
  save()
}

pub fn delete(id: Int) {
  @unsaved.delete(@reader.value, id)
  save()
}

pub fn clear() {
  @reader.read_again()
  @unsaved.clear(@reader.value)
  save()
}

pub fn dismiss_warning() { @has_warning = false }

// It's one write, so the browser saves all of the changes or none.
fn save() {
  changes = @unsaved
  if @writer.has_failed {
    // The writer's own value is out of date, and has the changes already.
    @reader.read_again()
    @writer.set(@kept)
  } else {
    @writer.change(it => it.apply(changes))
  }

  @has_warning = @writer.has_failed
  if not @writer.has_failed { @unsaved = Changes() }
  @reader.read_again()
}

fn with_changes(take results: RowList, changes: Changes) -> RowList {
  results.apply(changes)
  results
}
