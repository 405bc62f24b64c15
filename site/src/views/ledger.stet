// The dialog that shows where every unit is.
import extra/data_table
import ../figures/accounts { Account }
import ./columns { figures, words }
import ./second_half { GuardedDialog }

pub view Ledger(rows: List<Account>, on.close) {
  live columns = [
    words("substance", "Substance"),
    figures("supplied", "Put on the slide"),
    figures("in_cells", "In the cells"),
    figures("in_bath", "In the bath"),
    figures("on_paper", "On the paper"),
    figures("missing", "Missing"),
  ]
  live table = data_table.table(rows, row => row.substance, @columns)

  <GuardedDialog class="ledger" aria-label="Ledger" on.close={on.close()}>
    <h2>"Where every unit is"</h2>
    <p class="muted">
      "Nothing is made or lost. It only moves between the cells, the bath and the paper."
    </p>
    <data_table.Table table={@table} label="Units of each substance"/>
    <footer><button on.click={on.close()}>"Close"</button></footer>
  </GuardedDialog>
}
