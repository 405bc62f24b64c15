// The page: the microscope's stage, and a panel beside it.
import widgets/dialog
import widgets/shortcuts
import widgets/tooltips
import ./results/row { Row }
import ./results/row_file
import ./results/row_list { Changes }
import ./results/soak { Soak }
import ./rules/slide { Slide }
import ./sim/hand { Hand }
import ./sim/paper { Paper }
import ./sim/tissue { Site }
import ./sim/warmth { Warmth }
import ./sim/world { World }
import ./state/bench
import ./state/panel
import ./state/row_store
import ./views/gauges { CellGauge, Census }
import ./views/ledger { Ledger }
import ./views/results_dialog { ResultsDialog }
import ./views/save_warning { SaveWarning }
import ./views/second_half { GuardedMain }
import ./views/soak_bar { SoakBar }
import ./views/stage { Stage }
import ./views/tray { Tray }

// The page can't go around the steps whose claims say what's added, what breaks, where a cell
// soaks and where the paper blots.
claim never uses World.drip except [Hand.step]
claim never uses Warmth.hold_flame except [Hand.step]
claim never uses Slide.prick except [Hand.step]
claim never uses Slide.heat_to except [World.step]
claim never uses Slide.drip except [World.new, World.step]
claim never uses Slide.mount except [World.new]
claim never uses Slide.soak except [Site.step]
claim never uses Slide.blot except [Paper.step]

// Only a soak or a file makes a row. A file's rows are added only once all of it has been taken.
claim never uses Row.new except [Soak.step]
claim never uses Row.from_file except [row_file.rows_in]
claim before row_store.add_from_file(rows) { row_file.rows_in returned rows }

// The rows are cleared only after a yes.
claim before row_store.clear() { dialog.confirm returned true }
claim never uses Changes.clear except [row_store.clear]

view Page() {
  var listener = shortcuts.Listener()
  var shows_ledger = false
  var shows_results = false

  <GuardedMain
    class="dark"
    on.keydown={if @listener.press(event, tray.commands()) is some(tool) { bench.pick_up(tool) }}
  >
    <Stage/>
    <aside>
      <h1>"Onion Skin and Salt"</h1>
      <Tray/>
      <SoakBar on.results={@shows_results = true}/>
      if panel.reading is some(reading) { <CellGauge reading={reading} history={panel.history}/> }
      <Census tallies={panel.census}/>
      <footer>
        <button class="small" on.click={bench.toggle_pause()}>
          if bench.is_paused { "Resume" } else { "Pause" }
        </button>
        <button class="small" on.click={bench.mount_fresh_slide()}>"Fresh slide"</button>
        <button class="small" on.click={@shows_ledger = true}>"Ledger"</button>
        <button class="small" on.click={bench.start_lesson()}>"Show me"</button>
      </footer>
    </aside>
    if @shows_ledger {
      <Ledger rows={panel.accounts} on.close={@shows_ledger = false}/>
    }
    if @shows_results { <ResultsDialog on.close={@shows_results = false}/> }
    <dialog.ConfirmDialog/>
    <SaveWarning/>
    <tooltips.Tooltips/>
  </GuardedMain>
}
