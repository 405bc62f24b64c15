// The rows that have been recorded, oldest first.
import json { Json }
import ./row { Row }

// An id is never used again, so that deleting a row can't take another that has moved into its
// place.
pub data Entry { key id: Size, row: Row }

pub type RowList { pub readonly entries: List<Entry> = [], next_id: Size = 0 }
  claim every entry in @entries { entry.id < @next_id }

pub RowList is Json

pub fn RowList.new() -> RowList { RowList {} }

pub fn RowList.rows(self) -> List<Row> { @entries.map(entry => entry.row) }

pub fn RowList.add(edit self, row: Row) {
  claim @entries == old @entries + [Entry { id: old @next_id, row }]

  @entries.push(Entry { id: @next_id, row })
  @next_id += 1
}

pub fn RowList.add_all(edit self, rows: [Row]) {
  spec kept = old @entries
  claim @entries.size == kept.size + rows.size
  claim every k in 0..kept.size { @entries[k] == kept[k] }

  // Each gets an id of its own, so one of two equal rows can be deleted.
  claim every k in 0..rows.size {
    @entries[kept.size + k] == Entry { id: old @next_id + k, row: rows[k] }
  }

  for row in rows { @add(row) }
}

pub fn RowList.delete(edit self, id: Int) {
  claim @entries == (old @entries).filter(entry => entry.id != id)

  @entries.retain(entry => entry.id != id)
}

pub fn RowList.clear(edit self) {
  claim @entries.is_empty()

  @entries.clear()
}

// ## Changes that have yet to be saved

// What one tab has done to the results. It can be done to them afresh, whatever other tabs have
// saved meanwhile. `added` has ids of its own, which go on from the results' last.
pub type Changes { added: RowList = RowList(), deleted: Set<Entry> = Set() }

pub fn Changes.new() -> Changes { Changes {} }

pub fn RowList.apply(edit self, changes: Changes) {
  claim @entries.map(entry => (Int(entry.id), entry.row)) == changed(old self, changes)

  @entries.retain(entry => not changes.deleted.has(entry))
  first_id = @next_id
  @entries += changes.added.entries.map(entry => Entry { id: first_id + entry.id, row: entry.row })
  @next_id += changes.added.next_id
}

// The saved rows that weren't deleted, and then those that were added, each with its id.
spec fn changed(saved: RowList, changes: Changes) -> [(Int, Row)] {
  saved.entries
      .filter(entry => not changes.deleted.has(entry))
      .map(entry => (Int(entry.id), entry.row))
    + changes.added.entries.map(entry => (Int(saved.next_id) + entry.id, entry.row))
}

pub fn Changes.add_all(edit self, rows: [Row]) {
  claim @added.rows() == old @added.rows() + rows and @deleted == old @deleted

  @added.add_all(rows)
}

// `id` is the one that the row has once the changes are applied to `saved`.
pub fn Changes.delete(edit self, saved: RowList, id: Int) {
  claim @added.entries == (old @added.entries).filter(entry => saved.next_id + entry.id != id)
  claim every entry: Entry {
    @deleted.has(entry)
      == ((old @deleted).has(entry) or (entry.id == id and saved.entries.has(entry)))
  }

  @added.delete(id - saved.next_id)
  for entry in saved.entries {
    if entry.id == id { @deleted.add(entry) }
  }
}

// Rows that another tab saves later aren't cleared.
pub fn Changes.clear(edit self, saved: RowList) {
  claim changed(saved, self).is_empty()
  claim every entry: Entry { @deleted.has(entry) == saved.entries.has(entry) }

  @added.clear()
  @deleted = Set.of(saved.entries)
}
