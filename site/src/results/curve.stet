// How many cells one liquid plasmolyzes at each strength, and where that comes to half of them.
import ../figures/fraction { Fraction }
import ../sim/drop { Liquid }
import ./row { Row }

// An answer is rough if the points on either side of it are more than this many mOsm apart.
const widest_fine_gap = 50

// The rows of one strength, added together.
pub data Point { millimolar: Size, plasmolyzed: Size, unbroken: Size } where unbroken > 0

// Water's rows are the point at 0 on every line.
fn is_on_line(row: Row, liquid: Liquid) -> Bool { row.liquid == liquid or row.liquid == :water }

// A liquid's points, weakest first.
pub fn points(rows: [Row], liquid: Liquid) -> List<Point> {
  claim every k in 1..result.size { result[k - 1].millimolar < result[k].millimolar }
  claim adds_up(result, rows, liquid)

  var line = List<Point>()
  for done, row in rows {
    invariant adds_up(line, rows[..done], liquid)

    if not is_on_line(row, liquid) { continue }
    at = line.find_where(point => point.millimolar >= row.millimolar) else line.size
    if at < line.size and line[at].millimolar == row.millimolar {
      line[at].plasmolyzed += row.plasmolyzed
      line[at].unbroken += row.unbroken()
    } else {
      line.insert(at, Point {
        millimolar: row.millimolar,
        plasmolyzed: row.plasmolyzed,
        unbroken: row.unbroken(),
      })
    }
  }

  line
}

// Whether the line has, at each strength, just the cells of the rows that count there.
spec fn adds_up(line: [Point], rows: [Row], liquid: Liquid) -> Bool {
  every strength: Int {
    line.sum(point => if point.millimolar == strength { point.plasmolyzed } else { 0 })
        == rows.sum(row => if counts_at(row, liquid, strength) { row.plasmolyzed } else { 0 })
      and line.sum(point => if point.millimolar == strength { point.unbroken } else { 0 })
        == rows.sum(row => if counts_at(row, liquid, strength) {
          row.turgid + row.limp + row.plasmolyzed
        } else {
          0
        })
  }
}

spec fn counts_at(row: Row, liquid: Liquid, strength: Int) -> Bool {
  if row.liquid == :water {
    strength == 0
  } else {
    row.liquid == liquid and row.millimolar == strength
  }
}

// Every strength is in millimoles a liter.
pub type HalfPoint =
  | no_points
  | try_weaker
  | try_stronger
  | exactly(Size)
  | between(weaker: Size, stronger: Size, half: Fraction)

pub fn half_point(line: [Point]) -> HalfPoint {
  claim (result == :no_points) == line.is_empty()
  claim (result == :try_stronger)
    == (line.size > 0 and every point in line { is_under_half(point) })

  // Otherwise it goes by the first point that's at 50% or more.
  claim every k in 0..line.size {
    if not is_under_half(line[k]) and (every earlier in 0..k { is_under_half(line[earlier]) }) {
      if 2 * line[k].plasmolyzed == line[k].unbroken {
        result == :exactly(line[k].millimolar)
      } else if k == 0 {
        result == :try_weaker
      } else {
        result is :between(weaker, stronger, half)
          and (weaker, stronger) == (line[k - 1].millimolar, line[k].millimolar)
          and is_half_at(line[k - 1], line[k], half)
      }
    }
  }

  // No answer lies outside the two strengths that it names.
  claim if result is :between(weaker, stronger, half) and weaker < stronger {
    weaker * half.below < half.above < stronger * half.below
  }

  if line.is_empty() { return :no_points }
  k = line.find_where(point => 2 * point.plasmolyzed >= point.unbroken) else return :try_stronger
  if 2 * line[k].plasmolyzed == line[k].unbroken { return :exactly(line[k].millimolar) }
  if k == 0 { return :try_weaker }
  :between(line[k - 1].millimolar, line[k].millimolar, crossing(line[k - 1], line[k]))
}

spec fn is_under_half(point: Point) -> Bool { 100 * point.plasmolyzed < 50 * point.unbroken }

// Whether the straight line through two points is at 50% at a strength. Each point's share of
// plasmolyzed cells is weighed by how far that strength is from the other point.
spec fn is_half_at(a: Point, b: Point, strength: Fraction) -> Bool {
  past_a = strength.above - a.millimolar * strength.below
  short_of_b = b.millimolar * strength.below - strength.above
  2 * (a.plasmolyzed * b.unbroken * short_of_b + b.plasmolyzed * a.unbroken * past_a)
    == a.unbroken * b.unbroken * (past_a + short_of_b)
}

// `shortfall` and `excess` are how far the two points are from a half, over one denominator.
fn crossing(under: Point, over: Point) -> Fraction {
  shortfall = i128(under.unbroken - 2 * under.plasmolyzed) * over.unbroken
  excess = i128(2 * over.plasmolyzed - over.unbroken) * under.unbroken
  Fraction {
    above: under.millimolar * excess + over.millimolar * shortfall,
    below: shortfall + excess,
  }
}

pub fn is_rough(liquid: Liquid, weaker: Size, stronger: Size) -> Bool {
  (stronger - weaker) * liquid.particles > widest_fine_gap
}
