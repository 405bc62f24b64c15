// Each liquid's half point, in words.
import ../figures/fraction { Fraction, molar }
import ../figures/readings { decibars_per_osmole }
import ../results/curve { Point }
import ../sim/drop { Liquid }

pub view Answer(liquid: Liquid, line: [Point]) {
  <section class="answer {liquid.name}">
    <h3>"Half point in {liquid.label}"</h3>
    match curve.half_point(line) {
      :no_points => <p>
        "To get a point, choose the {liquid.label} pipette and a strength, and press Soak."
      </p>
      :try_weaker => <p>
        "Even the weakest plasmolyzed more than half of the cells. Try a weaker solution."
      </p>
      :try_stronger => <p>"No point reaches 50% yet. Try a stronger solution."</p>
      :exactly(millimolar) => {
        <p><strong>{in_each_unit(liquid, Fraction { above: millimolar, below: 1 })}</strong></p>
        <p>"Exactly half of the cells were plasmolyzed there."</p>
      }
      :between(weaker, stronger, half) => {
        <p><strong>{in_each_unit(liquid, half)}</strong></p>
        <p>
          "It's between {molar(weaker)} and {molar(stronger)} mol/L."
          if curve.is_rough(liquid, weaker, stronger) {
            " That's rough, so try a strength in between."
          }
        </p>
      }
    }
  </section>
}

fn in_each_unit(liquid: Liquid, millimolar: Fraction) -> Text {
  milliosmoles = millimolar.times(liquid.particles)
  bars = milliosmoles.times(decibars_per_osmole, 10_000)
  "{millimolar.times(1, 1000).to_fixed(3)} mol/L, {milliosmoles.rounded()} mOsm, {bars.to_fixed(1)} bar"
}
