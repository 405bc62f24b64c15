// A dialog with what the soaks have found.
import browser
import widgets/dialog
import ../results/curve
import ../results/row_lines
import ../state/row_store
import ../state/second_half
import ./add_file { AddFile, FileNews }
import ./answer { Answer }
import ./graph { Graph }
import ./results_table { ResultsTable }

pub view ResultsDialog(on.close) {
  live entries = row_store.shown.entries
  live sugar = curve.points(row_store.shown.rows(), :syrup)
  live brine = curve.points(row_store.shown.rows(), :brine)

  fn close() {
    add_file.forget_outcome()
    on.close()
  }

  <dialog.Dialog
    class="report"
    aria-label="Results"
    on.close={close()}
    on.pointerdown={second_half.note_press(event)}
  >
    // The buttons come first, since the table may be long.
    <header class="row">
      <h2>"How strong is the sap?"</h2>
      <button disabled={@entries.is_empty()} on.click={download()}>"Download"</button>
      <AddFile/>
      <button disabled={@entries.is_empty()} on.click={ask_to_clear()}>"Clear all"</button>
      <button id="close-report" autofocus on.click={close()}>"Close"</button>
    </header>
    <FileNews/>
    <div class="findings">
      <Graph sugar={@sugar} brine={@brine}/>
      <div class="stack">
        <Answer liquid={:syrup} line={@sugar}/>
        <Answer liquid={:brine} line={@brine}/>
      </div>
    </div>
    <ResultsTable entries={@entries} on.delete={row_store.delete(value)}/>
  </dialog.Dialog>
}

action ask_to_clear() {
  skip if running

  if await dialog.confirm(
    "Clear all the rows?",
    "This can't be undone.",
    accept: "Clear",
    is_destructive: true,
  ) {
    row_store.clear()
    add_file.forget_outcome()
    Window.focus("close-report")
  }
}

fn download() {
  Files.download(
    File([row_lines.to_csv(row_store.shown.entries)], "onion-skin-results.csv", type: "text/csv")
  )
}
