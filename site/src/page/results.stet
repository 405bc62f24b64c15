// The rows that have been recorded, oldest first.
import json { Json }
import ./row { Row }

// An id is never used again, so that deleting a row can't take another that has moved into its
// place.
pub data Entry { key id: Size, row: Row }

pub type Results { pub readonly entries: List<Entry> = [], next_id: Size = 0 }
  claim every entry in @entries { entry.id < @next_id }

pub Results is Json

pub fn Results.new() -> Results { Results {} }

pub fn Results.rows(self) -> List<Row> { @entries.map(entry => entry.row) }

pub fn Results.add(edit self, row: Row) {
  claim @entries == old @entries + [Entry { id: old @next_id, row }]

  @entries.push(Entry { id: @next_id, row })
  @next_id += 1
}

pub fn Results.add_all(edit self, rows: [Row]) {
  spec kept = old @entries
  claim @entries.size == kept.size + rows.size
  claim every k in 0..kept.size { @entries[k] == kept[k] }

  // Each gets an id of its own, so one of two equal rows can be deleted.
  claim every k in 0..rows.size {
    @entries[kept.size + k] == Entry { id: old @next_id + k, row: rows[k] }
  }

  for row in rows { @add(row) }
}

pub fn Results.delete(edit self, id: Int) {
  claim @entries == (old @entries).filter(entry => entry.id != id)

  @entries.retain(entry => entry.id != id)
}

pub fn Results.clear(edit self) {
  claim @entries.is_empty()

  @entries.clear()
}
