// The rows as they're written out, for the table in Results and for Download's file.
import csv
import fields
import ../figures/fraction { molar }
import ../results/row_list { Entry }

// `number` counts the rows from 1. The other fields are named as the file's columns are.
pub data Line {
  id: Int = 0,
  number: Int = 0,
  slide: Int,
  liquid: Text,
  mol_per_l: Text,
  turgid: Int,
  limp: Int,
  plasmolyzed: Int,
  broken: Int,
  percent_plasmolyzed: Text,
}

pub Line is fields.Fields

Line is csv.Csv {
  skip id
  skip number
}

pub const header = csv.column_names<Line>()

pub fn lines_of(entries: [Entry]) -> List<Line> {
  List.filled_by(entries.size, k => {
    Entry { id, row } = entries[k]
    Line {
      id,
      number: k + 1,
      slide: row.slide,
      liquid: row.liquid.label,
      mol_per_l: molar(row.millimolar),
      turgid: row.turgid,
      limp: row.limp,
      plasmolyzed: row.plasmolyzed,
      broken: row.broken,
      percent_plasmolyzed: row.percent(),
    }
  })
}

// A row keeps no text, even from a file, so no cell has to be guarded against running as a formula.
pub fn to_csv(entries: [Entry]) -> Text {
  var out = csv.Writer.for_programs(',', line_ending: :lf)
  out.write_header<Line>()
  for line in lines_of(entries) { out.write_record(line) }
  out.take_text()
}
