// Keeps the results in the browser, where it allows that, and otherwise until the page is left.
import storage
import ./results { Results }
import ./row { Row }

live saved = storage.slot("results", Results())
pub live kept: Results = @saved.value

pub fn record(row: Row) { @saved.change(it => it.add(row)) }

// It's one change, so the browser saves all of the rows or none.
pub fn add_all(rows: [Row]) { @saved.change(it => it.add_all(rows)) }

pub fn delete(id: Int) { @saved.change(it => it.delete(id)) }

pub fn clear() { @saved.change(it => it.clear()) }
