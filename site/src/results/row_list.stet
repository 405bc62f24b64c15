// The rows that have been recorded, and the changes to them that a tab has yet to save.
import json { Json }
import ./row { Row }

// An id is never used again, so that deleting a row can't take another that has moved into its
// place.
pub data Entry { key id: Size, row: Row }

// This is what the browser saves. Its rows are oldest first, and only `apply` changes them.
pub type RowList { pub readonly entries: List<Entry> = [], next_id: Size = 0 }
  claim every entry in @entries { entry.id < @next_id }

pub RowList is Json

pub fn RowList.new() -> RowList { RowList {} }

pub fn RowList.rows(self) -> List<Row> { @entries.map(entry => entry.row) }

pub fn RowList.apply(edit self, changes: Changes) {
  claim @entries.map(entry => (Int(entry.id), entry.row)) == changed(old self, changes)

  @entries.retain(entry => not changes.deleted.has(entry))
  first_id = @next_id
  @entries += changes.added.map(new => Entry { id: first_id + new.offset, row: new.row })
  @next_id += changes.next_offset
}

// The saved rows that weren't deleted, and then those that were added, each with its id.
spec fn changed(saved: RowList, changes: Changes) -> [(Int, Row)] {
  saved.entries
      .filter(entry => not changes.deleted.has(entry))
      .map(entry => (Int(entry.id), entry.row))
    + changes.added.map(new => (Int(saved.next_id) + new.offset, new.row))
}

// ## Changes that have yet to be saved

// A row that has no id yet, since another tab may take the next ones first. Its id will be `offset`
// more than the `next_id` of the list that it joins.
data NewRow { offset: Size, row: Row }

// What one tab has done since it last saved. It can be applied to whatever has been saved since.
pub type Changes { added: List<NewRow> = [], next_offset: Size = 0, deleted: Set<Entry> = Set() }
  claim every new in @added { new.offset < @next_offset }

pub fn Changes.new() -> Changes { Changes {} }

pub fn Changes.add(edit self, rows: [Row]) {
  spec kept = old @added
  claim @added.size == kept.size + rows.size and @deleted == old @deleted
  claim every k in 0..kept.size { @added[k] == kept[k] }

  // Each gets an id of its own, so one of two equal rows can be deleted.
  claim every k in 0..rows.size {
    @added[kept.size + k] == NewRow { offset: old @next_offset + k, row: rows[k] }
  }

  for row in rows {
    @added.push(NewRow { offset: @next_offset, row })
    @next_offset += 1
  }
}

// `id` is the one that the row has once the changes are applied to `saved`.
pub fn Changes.delete(edit self, saved: RowList, id: Int) {
  claim @added == (old @added).filter(new => saved.next_id + new.offset != id)
  claim every entry: Entry {
    @deleted.has(entry)
      == ((old @deleted).has(entry) or (entry.id == id and saved.entries.has(entry)))
  }

  @added.retain(new => saved.next_id + new.offset != id)
  for entry in saved.entries {
    if entry.id == id { @deleted.add(entry) }
  }
}

// Rows that another tab saves later aren't cleared.
pub fn Changes.clear(edit self, saved: RowList) {
  claim changed(saved, self).is_empty()
  claim every entry: Entry { @deleted.has(entry) == saved.entries.has(entry) }

  @added.clear()
  @deleted = Set.of(saved.entries)
}
