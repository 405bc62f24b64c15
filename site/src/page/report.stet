// A dialog with what the soaks have found.
import browser
import widgets/dialog
import ./add_file { AddFile, FileNews }
import ./answer { Answer }
import ./curve
import ./graph { Graph }
import ./logbook
import ./second_half
import ./results_table { ResultsTable }
import ./row_lines

pub view Report(on.close) {
  live entries = logbook.kept.entries
  live sugar = curve.points(logbook.kept.rows(), :syrup)
  live brine = curve.points(logbook.kept.rows(), :brine)

  fn close() {
    add_file.forget_outcome()
    on.close()
  }

  <dialog.Dialog
    class="report"
    aria-label="Results"
    on.close={close()}
    on.pointerdown={second_half.note_press(event)}
  >
    // The buttons come first, since the table may be long.
    <header class="row">
      <h2>"How strong is the sap?"</h2>
      <button disabled={@entries.is_empty()} on.click={download()}>"Download"</button>
      <AddFile/>
      <button disabled={@entries.is_empty()} on.click={ask_to_clear()}>"Clear all"</button>
      <button id="close-report" autofocus on.click={close()}>"Close"</button>
    </header>
    <FileNews/>
    <div class="findings">
      <Graph sugar={@sugar} brine={@brine}/>
      <div class="stack">
        <Answer liquid={:syrup} line={@sugar}/>
        <Answer liquid={:brine} line={@brine}/>
      </div>
    </div>
    <ResultsTable entries={@entries} on.delete={logbook.delete(value)}/>
  </dialog.Dialog>
}

action ask_to_clear() {
  skip if running

  if await dialog.confirm(
    "Clear all the rows?",
    "This can't be undone.",
    accept: "Clear",
    is_destructive: true,
  ) {
    logbook.clear()
    add_file.forget_outcome()
    Window.focus("close-report")
  }
}

fn download() {
  Files.download(
    File([row_lines.to_csv(logbook.kept.entries)], "onion-skin-results.csv", type: "text/csv")
  )
}
