// The button that starts and stops a soak, and what the soak has to say.
import ../figures/fraction { molar }
import ../results/soak { Ending }
import ../sim/drop { Liquid }
import ../state/bench
import ../state/soaking

pub view SoakBar(on.results) {
  <section class="soak" class.has-news={soaking.phase is not :idle} aria-label="Soaking">
    <div class="row">
      <button
        disabled={not soaking.is_running and not bench.can_soak}
        on.click={if soaking.is_running { soaking.stop() } else { bench.start_soak() }}
      >
        if soaking.is_running { "Stop" } else { "Soak" }
      </button>
      <button on.click={on.results()}>"Results"</button>
    </div>
    <p role="status">
      if soaking.phase is :running(soak, _) {
        "Dripping {name_of(soak.solution.liquid, soak.solution.millimolar)}."
      } else if soaking.phase is :ended(ending) {
        {in_words(ending)}
      }
    </p>

    // This changes too often to be read out.
    if soaking.phase is :running(_, some(progress)) {
      <p class="muted">"{progress.settled} of {progress.unbroken} cells have settled."</p>
    }
  </section>
}

fn name_of(liquid: Liquid, millimolar: Size) -> Text {
  if liquid == :water { "water" } else { "{molar(millimolar)} mol/L {liquid.label}" }
}

fn in_words(ending: Ending) -> Text {
  match ending {
    :settled(row) =>
      "Recorded a row: {row.percent()}% plasmolyzed in {name_of(row.liquid, row.millimolar)}."
    :all_broken => "Every cell is broken, so no row was recorded."
    :out_of_time => "The slide didn't settle in five minutes, so no row was recorded."
  }
}
