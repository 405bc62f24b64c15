// The panel's figures: one cell's reading, and a count of them all.
import ../figures/cell_watch { history_size }
import ../figures/readings { Reading, Tally }

pub view CellGauge(reading: Reading, history: [Int]) {
  <section class="cell" aria-label="The outlined cell">
    <header>
      <h2>"Cell {reading.number}"</h2>
      <span class="condition {reading.condition.name}">{reading.condition.label}</span>
    </header>
    <div class="chart">
      <Chart history={history}/>
      <p>"{reading.percent_full}% full, at {reading.celsius} °C"</p>
    </div>
    if reading.condition != :broken { <Balance reading={reading}/> }
    <p class="verdict">{reading.verdict}</p>
  </section>
}

// The dashed line is where the sap just fills the wall.
view Chart(history: [Int]) {
  start = history_size - history.size
  line = List.filled_by(history.size, k => "{start + k + 1},{120 - history[k]}").join(" ")

  <svg
    viewBox="0 0 {history_size} 120"
    preserveAspectRatio="none"
    role="img"
    aria-label="How full it has been"
  >
    <polygon points="{start + 1},120 {line} {history_size},120"/>
    <line x1="0" y1="20" x2={history_size} y2="20"/>
    <polyline points={line}/>
  </svg>
}

// Water stops moving when the two bars are the same length.
view Balance(reading: Reading) {
  (bars, decibars) = (reading.bars, reading.wall_decibars)

  <div class="balance">
    <p>
      <span class="sap">"Sap {reading.sap_milliosmoles} mOsm"</span>
      <small>"draws water in"</small>
    </p>
    <div class="bar"><i class="sap" style.width="{bars.sap}%"></i></div>
    <div class="bar">
      <i class="bath" style.width="{bars.bath}%"></i>
      <i class="wall" style.width="{bars.wall}%"></i>
    </div>
    <p>
      <span class="bath">"Bath {reading.bath_milliosmoles} mOsm"</span>
      <span class="wall">"Wall {decibars / 10}.{decibars % 10} bar"</span>
      <small>"drive it out"</small>
    </p>
  </div>
}

pub view Census(tallies: [Tally]) {
  <section class="census" aria-label="All the cells">
    <div class="bar">
      for tally in tallies {
        <i class={tally.condition.name} style.flex-grow={tally.count}></i>
      }
    </div>
    <ul>
      for tally in tallies {
        <li class="condition {tally.condition.name}">"{tally.count} {tally.condition.name}"</li>
      }
    </ul>
  </section>
}
