// The Ledger's rows, which account for every unit on the slide. Each place is counted afresh.
import fields
import ../rules/mix { Mix }
import ../rules/slide { Slide }

pub data Account {
  substance: Text,
  supplied: Text,
  in_cells: Text,
  in_bath: Text,
  on_paper: Text,
  missing: Text,
}

pub Account is fields.Fields

data Totals { supplied: Mix, in_cells: Mix, in_bath: Mix, on_paper: Mix }

pub fn accounts_of(slide: Slide) -> List<Account> {
  claim result.map(row => row.substance) == ["Water", "Salt", "Sugar", "Pigment"]
  claim is_true_account(result[0], slide, mix => mix.water)
  claim is_true_account(result[1], slide, mix => mix.salt)
  claim is_true_account(result[2], slide, mix => mix.sugar)
  claim is_true_account(result[3], slide, mix => mix.pigment)

  totals = Totals {
    supplied: slide.supplied,
    in_cells: slide.in_cells(),
    in_bath: slide.in_bath(),
    on_paper: slide.blotted,
  }

  [
    totals.account("Water", mix => mix.water),
    totals.account("Salt", mix => mix.salt),
    totals.account("Sugar", mix => mix.sugar),
    totals.account("Pigment", mix => mix.pigment),
  ]
}

// Whether each of a row's figures is what that place holds, and nothing is missing.
spec fn is_true_account(row: Account, slide: Slide, amount: fn(Mix) -> Int) -> Bool {
  shows(row.supplied, amount(slide.supplied))
    and shows(row.in_cells, slide.cells.sum(cell => amount(cell.sap)))
    and shows(row.in_bath, slide.squares.sum(square => amount(square)))
    and shows(row.on_paper, amount(slide.blotted))
    and shows(row.missing, 0)
}

spec fn shows(figure: Str, units: Int) -> Bool {
  Size.of(units) is some(count) and figure == count.with_commas()
}

fn Totals.account(self, substance: Str, amount: fn(Mix) -> Int) -> Account {
  (in_cells, in_bath, on_paper) = (amount(@in_cells), amount(@in_bath), amount(@on_paper))
  supplied = amount(@supplied)
  Account {
    substance,
    supplied: supplied.with_commas(),
    in_cells: in_cells.with_commas(),
    in_bath: in_bath.with_commas(),
    on_paper: on_paper.with_commas(),
    missing: (supplied - in_cells - in_bath - on_paper).with_commas(),
  }
}
