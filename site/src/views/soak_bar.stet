// The button that starts and stops a soak, and what the soak has to say.
import ../figures/fraction { molar }
import ../results/soak { Ending }
import ../sim/drop { Liquid }
import ../state/bench

pub view SoakBar(on.results) {
  live is_running = bench.soaking is not none

  <section
    class="soak"
    class.has-news={@is_running or bench.ending is not none}
    aria-label="Soaking"
  >
    <div class="row">
      <button
        disabled={not @is_running and not bench.can_soak}
        on.click={if @is_running { bench.stop_soak() } else { bench.start_soak() }}
      >
        if @is_running { "Stop" } else { "Soak" }
      </button>
      <button on.click={on.results()}>"Results"</button>
    </div>
    <p role="status">
      if bench.soaking is some(running) {
        "Dripping {name_of(running.solution.liquid, running.solution.millimolar)}."
      } else if bench.ending is some(ending) {
        {report(ending)}
      }
    </p>

    // This changes too often to be read out.
    if @is_running and bench.progress is some(progress) {
      <p class="muted">"{progress.settled} of {progress.unbroken} cells have settled."</p>
    }
  </section>
}

fn name_of(liquid: Liquid, millimolar: Size) -> Text {
  if liquid == :water { "water" } else { "{molar(millimolar)} mol/L {liquid.label}" }
}

fn report(ending: Ending) -> Text {
  match ending {
    :settled(row) =>
      "Recorded a row: {row.percent()}% plasmolyzed in {name_of(row.liquid, row.millimolar)}."
    :all_broken => "Every cell is broken, so no row was recorded."
    :out_of_time => "The slide didn't settle in five minutes, so no row was recorded."
  }
}
