// A dialog that accounts for every unit on the slide. Each place is counted afresh.
import fields
import extra/data_table { column }
import widgets/dialog
import ../rules/mix { Mix }
import ../rules/slide { Slide }

pub data Account {
  substance: Text,
  supplied: Text,
  in_cells: Text,
  in_bath: Text,
  on_paper: Text,
  missing: Text,
}

pub Account is fields.Fields

data Totals { supplied: Mix, in_cells: Mix, in_bath: Mix, on_paper: Mix }

pub fn accounts(slide: Slide) -> List<Account> {
  claim result.map(row => row.substance) == ["Water", "Salt", "Sugar", "Pigment"]
  claim is_true_account(result[0], slide, mix => mix.water)
  claim is_true_account(result[1], slide, mix => mix.salt)
  claim is_true_account(result[2], slide, mix => mix.sugar)
  claim is_true_account(result[3], slide, mix => mix.pigment)

  totals = Totals {
    supplied: slide.supplied,
    in_cells: slide.in_cells(),
    in_bath: slide.in_bath(),
    on_paper: slide.blotted,
  }

  [
    totals.account("Water", mix => mix.water),
    totals.account("Salt", mix => mix.salt),
    totals.account("Sugar", mix => mix.sugar),
    totals.account("Pigment", mix => mix.pigment),
  ]
}

// Whether each of a row's figures is what that place holds, and nothing is missing.
spec fn is_true_account(row: Account, slide: Slide, amount: fn(Mix) -> Int) -> Bool {
  shows(row.supplied, amount(slide.supplied))
    and shows(row.in_cells, slide.cells.sum(cell => amount(cell.sap)))
    and shows(row.in_bath, slide.squares.sum(square => amount(square)))
    and shows(row.on_paper, amount(slide.blotted))
    and shows(row.missing, 0)
}

spec fn shows(figure: Str, units: Int) -> Bool {
  Size.of(units) is some(count) and figure == count.with_commas()
}

fn Totals.account(self, substance: Str, amount: fn(Mix) -> Int) -> Account {
  (in_cells, in_bath, on_paper) = (amount(@in_cells), amount(@in_bath), amount(@on_paper))
  supplied = amount(@supplied)
  Account {
    substance,
    supplied: supplied.with_commas(),
    in_cells: in_cells.with_commas(),
    in_bath: in_bath.with_commas(),
    on_paper: on_paper.with_commas(),
    missing: (supplied - in_cells - in_bath - on_paper).with_commas(),
  }
}

pub view Ledger(rows: List<Account>, on.close) {
  live columns = [
    column("substance", "Substance", sortable: false),
    figures("supplied", "Put on the slide"),
    figures("in_cells", "In the cells"),
    figures("in_bath", "In the bath"),
    figures("on_paper", "On the paper"),
    figures("missing", "Missing"),
  ]
  live table = data_table.table(rows, row => row.substance, @columns)

  <dialog.Dialog class="ledger" aria-label="Ledger" on.close={on.close()}>
    <h2>"Where every unit is"</h2>
    <p class="muted">
      "Nothing is made or lost. It only moves between the cells, the bath and the paper."
    </p>
    <data_table.Table table={@table} label="Units of each substance"/>
    <footer><button on.click={on.close()}>"Close"</button></footer>
  </dialog.Dialog>
}

fn figures(field: Str, label: Str) -> data_table.Column {
  column(field, label, sortable: false, numeric: true)
}
