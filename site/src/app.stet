// The page: the microscope's stage, and a panel beside it.
import widgets/shortcuts
import widgets/tooltips
import ./page/bench
import ./page/gauges { CellGauge, Census }
import ./page/ledger { Ledger }
import ./page/stage { Stage }
import ./page/tray { Tray }
import ./sim/hand { Hand }
import ./sim/world { World }

// The page changes its world only by a step of a hand or of the world, so their claims cover all
// that happens to it.
claim never uses World.drip except [Hand.step]
claim never uses World.prick except [Hand.step]
claim never uses World.warm except [Hand.step]

view Page() {
  var listener = shortcuts.Listener()
  var shows_ledger = false

  <main
    class="dark"
    on.keydown={if @listener.press(event, tray.commands()) is some(tool) { bench.pick_up(tool) }}
  >
    <Stage/>
    <aside>
      <h1>"Onion Skin and Salt"</h1>
      <Tray/>
      if bench.reading is some(reading) { <CellGauge reading={reading} history={bench.history}/> }
      <Census tallies={bench.census}/>
      <footer>
        <button class="small" on.click={bench.toggle_pause()}>
          if bench.is_paused { "Resume" } else { "Pause" }
        </button>
        <button class="small" on.click={bench.mount_fresh_slide()}>"Fresh slide"</button>
        <button class="small" on.click={@shows_ledger = true}>"Ledger"</button>
        <button class="small" on.click={bench.start_lesson()}>"Show me"</button>
      </footer>
    </aside>
    if @shows_ledger {
      <Ledger rows={bench.accounts} on.close={@shows_ledger = false}/>
    }
    <tooltips.Tooltips/>
  </main>
}
