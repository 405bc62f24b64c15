import json

// Few strengths and small counts make ties likely.
data Trial { liquid: Liquid, strength: u8, plasmolyzed: u8, others: u8 }

fn Trial.row(self) -> Row {
  millimolar = if @liquid == :water { 0 } else { 50 + Int(@strength % 5) * 30 }
  json.decode<Row>(
    json.fill(
      `{"slide":1,"liquid":?,"millimolar":?,"turgid":1,"limp":?,"plasmolyzed":?,"broken":3}`,
      @liquid.name,
      millimolar,
      @others % 4,
      @plasmolyzed % 6,
    )
  )
}

// Tries every strength in turn, and works in floats.
fn plain_line(rows: [Row], liquid: Liquid) -> List<(Int, F64)> {
  var line = List<(Int, F64)>()
  for strength in 0..=1000 {
    wanted = if strength == 0 { Liquid.water } else { liquid }
    alike = rows.filter(row => row.liquid == wanted and row.millimolar == strength)
    if alike.is_empty() { continue }
    cells = alike.sum(row => row.turgid + row.limp + row.plasmolyzed)
    line.push((strength, F64(alike.sum(row => row.plasmolyzed)) / F64(cells)))
  }

  line
}

test "the points and the half point match a plain model" (trials: List<Trial>) {
  (rows, liquid) = (trials.map(trial => trial.row()), each(Liquid.syrup, Liquid.brine))
  (line, plain) = (points(rows, liquid), plain_line(rows, liquid))
  expect line.map(point => (Int(point.millimolar), F64(point.plasmolyzed) / F64(point.unbroken)))
    == plain

  found = half_point(line)
  k = plain.find_where(point => point.1 >= 0.5) else {
    expect found == if plain.is_empty() { HalfPoint.no_points } else { :try_stronger }
    return
  }

  (strong, high) = plain[k]
  if high == 0.5 {
    expect found == :exactly(strong)
  } else if k == 0 {
    expect found == :try_weaker
  } else {
    (weak, low) = plain[k - 1]
    :between(weaker, stronger, half) = found else panic("it should lie between two points")
    expected = F64(weak) + F64(strong - weak) * (0.5 - low) / (high - low)
    expect weaker == weak and stronger == strong
    expect (F64(half.above) / F64(half.below) - expected).abs() < 1e-9
  }
}

test "a line that dips back under 50% is read where it first gets there" {
  line = [(300, 1), (320, 3), (340, 0), (360, 4)].map(((millimolar, plasmolyzed)) => Point {
    millimolar,
    plasmolyzed,
    unbroken: 4,
  })

  expect half_point(line) is :between(300, 320, half) and half.rounded() == 310
}
