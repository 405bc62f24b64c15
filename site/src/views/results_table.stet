// The table of rows in Results.
import icons { Icon }
import extra/data_table
import ../results/row_lines { lines_of }
import ../results/row_list { Entry }
import ./columns { figures, words }

pub view ResultsTable(entries: List<Entry>, on.delete: Int) {
  live columns = [
    figures("slide", "Slide"),
    words("liquid", "Liquid"),
    figures("mol_per_l", "mol/L"),
    figures("turgid", "Turgid"),
    figures("limp", "Limp"),
    figures("plasmolyzed", "Plasmolyzed"),
    figures("broken", "Broken"),
    figures("percent_plasmolyzed", "% plasmolyzed"),
    data_table.actions_column("Delete"),
  ]
  live one_page = data_table.Query { page_size: max(entries.size, 1) }
  live table = data_table.table(lines_of(entries), line => "{line.id}", @columns, @one_page)

  <data_table.Table table={@table} label="One row for each soak" empty="There are no rows yet.">
    view cell(line, field) {
      if field == "actions" {
        <button
          class="icon ghost small"
          aria-label="Delete row {line.number}"
          on.click={on.delete(line.id)}
        >
          <Icon name={icons.trash_2}/>
        </button>
      } else if field == "slide" {
        // On a phone this heads a card, and has no column's label.
        <span class="narrow-only">"Slide "</span>
        "{line.slide}"
      } else {
        {@table.cell_text(line, field)}
      }
    }
  </data_table.Table>
}
