// The percentage of plasmolyzed cells against strength, with a line for each liquid.
import ../figures/fraction { molar }
import ../results/curve { Point }
import ../sim/drop { Liquid }

// The plot is this large, with its top left corner at (0, 0). The labels are round it.
const width = 300.0
const height = 160.0

// The axis of strengths ends at a multiple of this many millimoles a liter.
const span = 500

pub view Graph(sugar: [Point], brine: [Point]) {
  strongest = max(sugar.last()?.millimolar else 0, brine.last()?.millimolar else 0)
  end = max(strongest.ceil_div(span), 1) * span

  <figure class="graph">
    <svg
      viewBox="-52 -12 372 216"
      role="img"
      aria-label="Percentage of cells plasmolyzed, against strength"
    >
      for percent in 0..=100 by 25 {
        y = y_of(percent, 100)
        <line class="rule" class.half={percent == 50} x1="0" y1={y} x2={width} y2={y}/>
        <text class="percent" class.half={percent == 50} x="-8" y={y + 4.0}>"{percent}%"</text>
      }
      for millimolar in 0..=end by end / 5 {
        x = x_of(millimolar, end)
        <line class="rule" x1={x} y1="0" x2={x} y2={height}/>
        <text class="molar" x={x} y={height + 18.0}>{molar(millimolar)}</text>
      }
      <text class="axis" x={width / 2.0} y={height + 38.0}>"Strength (mol/L)"</text>
      <text class="axis" transform="rotate(-90)" x={-height / 2.0} y="-42">
        "Cells plasmolyzed"
      </text>
      <Line liquid={:brine} places={places(brine, end)}/>
      <Line liquid={:syrup} places={places(sugar, end)}/>
    </svg>
    <figcaption>
      <Key liquid={:syrup}/>
      <Key liquid={:brine}/>
    </figcaption>
  </figure>
}

fn x_of(millimolar: Int, end: Int) -> F64 { width * F64(millimolar) / F64(end) }

fn y_of(part: Int, whole: Int) -> F64 { height * F64(whole - part) / F64(whole) }

fn places(line: [Point], end: Int) -> List<(F64, F64)> {
  line.map(point => (x_of(point.millimolar, end), y_of(point.plasmolyzed, point.unbroken)))
}

// Brine's line is dashed, and its squares are open, so that sugar's dot shows at a shared point.
view Line(liquid: Liquid, places: [(F64, F64)]) {
  <g class="series {liquid.name}">
    <polyline points={places.map(((x, y)) => "{x},{y}").join(" ")}/>
    for k, (x, y) in places key k {
      if liquid == :brine {
        <rect x={x - 4.5} y={y - 4.5} width="9" height="9"/>
      } else {
        <circle cx={x} cy={y} r="3"/>
      }
    }
  </g>
}

view Key(liquid: Liquid) {
  <span>
    <svg viewBox="-6 -6 48 12" aria-hidden="true">
      <Line liquid={liquid} places={[(0.0, 0.0), (36.0, 0.0)]}/>
    </svg>
    {liquid.label}
  </span>
}
