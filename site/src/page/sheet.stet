// The table of rows, and the same as a file for a spreadsheet.
import csv
import fields
import icons { Icon }
import extra/data_table { column }
import ./fraction { molar }
import ./results { Entry }

// `number` counts the rows from 1. The other fields are named as the file's columns are.
data Line {
  id: Int = 0,
  number: Int = 0,
  slide: Int,
  liquid: Text,
  mol_per_l: Text,
  turgid: Int,
  limp: Int,
  plasmolyzed: Int,
  broken: Int,
  percent_plasmolyzed: Text,
}

Line is fields.Fields

Line is csv.Csv {
  skip id
  skip number
}

pub const header = csv.column_names<Line>()

fn lines_of(entries: [Entry]) -> List<Line> {
  List.filled_by(entries.size, k => {
    Entry { id, row } = entries[k]
    Line {
      id,
      number: k + 1,
      slide: row.slide,
      liquid: row.liquid.label,
      mol_per_l: molar(row.millimolar),
      turgid: row.turgid,
      limp: row.limp,
      plasmolyzed: row.plasmolyzed,
      broken: row.broken,
      percent_plasmolyzed: row.percent(),
    }
  })
}

// A row keeps no text, even from a file, so no cell has to be guarded against running as a formula.
pub fn to_csv(entries: [Entry]) -> Text {
  var out = csv.Writer.for_programs(',', line_ending: :lf)
  out.write_header<Line>()
  for line in lines_of(entries) { out.write_record(line) }
  out.take_text()
}

pub view Sheet(entries: List<Entry>, on.delete: Int) {
  live columns = [
    figures("slide", "Slide"),
    column("liquid", "Liquid", sortable: false),
    figures("mol_per_l", "mol/L"),
    figures("turgid", "Turgid"),
    figures("limp", "Limp"),
    figures("plasmolyzed", "Plasmolyzed"),
    figures("broken", "Broken"),
    figures("percent_plasmolyzed", "% plasmolyzed"),
    data_table.actions_column("Delete"),
  ]
  live one_page = data_table.Query { page_size: max(entries.size, 1) }
  live table = data_table.table(lines_of(entries), line => "{line.id}", @columns, @one_page)

  <data_table.Table table={@table} label="One row for each soak" empty="There are no rows yet.">
    view cell(line, field) {
      if field == "actions" {
        <button
          class="icon ghost small"
          aria-label="Delete row {line.number}"
          on.click={on.delete(line.id)}
        >
          <Icon name={icons.trash_2}/>
        </button>
      } else if field == "slide" {
        // On a phone this heads a card, and has no column's label.
        <span class="narrow-only">"Slide "</span>
        "{line.slide}"
      } else {
        {@table.cell_text(line, field)}
      }
    }
  </data_table.Table>
}

fn figures(field: Str, label: Str) -> data_table.Column {
  column(field, label, sortable: false, numeric: true)
}
