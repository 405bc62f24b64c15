// A dialog with what the soaks have found.
import browser
import widgets/dialog
import ../results/curve
import ../results/row_lines
import ../state/row_store
import ./add_file { AddFile, FileNews }
import ./answer { Answer }
import ./graph { Graph }
import ./results_table { ResultsTable }
import ./second_half { GuardedDialog }

pub view ResultsDialog(on.close) {
  live entries = row_store.shown.entries
  live sugar = curve.points(row_store.shown.rows(), :syrup)
  live brine = curve.points(row_store.shown.rows(), :brine)

  fn close() {
    add_file.forget_outcome()
    on.close()
  }

  <GuardedDialog class="report" aria-label="Results" on.close={close()}>
    // The buttons come first, since the table may be long.
    <header class="row">
      <h2>"How strong is the sap?"</h2>
      <button disabled={@entries.is_empty()} on.click={download()}>"Download"</button>
      <AddFile/>
      <button disabled={@entries.is_empty()} on.click={ask_to_clear()}>"Clear all"</button>
      <button id="close-report" autofocus on.click={close()}>"Close"</button>
    </header>
    <FileNews/>
    <div class="findings">
      <Graph sugar={@sugar} brine={@brine}/>
      <div class="stack">
        <Answer liquid={:syrup} line={@sugar}/>
        <Answer liquid={:brine} line={@brine}/>
      </div>
    </div>
    <ResultsTable entries={@entries} on.delete={row_store.delete(value)}/>
  </GuardedDialog>
}

action ask_to_clear() {
  skip if running

  if await dialog.confirm(
    "Clear all the rows?",
    "This can't be undone.",
    accept: "Clear",
    is_destructive: true,
  ) {
    row_store.clear()
    add_file.forget_outcome()
    Window.focus("close-report")
  }
}

fn download() {
  Files.download(
    File([row_lines.to_csv(row_store.shown.entries)], "onion-skin-results.csv", type: "text/csv")
  )
}
