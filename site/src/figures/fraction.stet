// A number that's kept exactly, and rounded only to be shown.

// A half point multiplies one count of cells by another, which for a class's rows can pass 64 bits.
pub data Fraction { above: i128, below: i128 } where above >= 0 and below > 0

pub fn Fraction.times(self, above: Size, below: Size = 1) -> Fraction {
  require below > 0

  Fraction { above: @above * above, below: @below * below }
}

// The nearest whole number, with a half going up.
pub fn Fraction.rounded(self) -> Int {
  claim 2 * result * @below - @below <= 2 * @above < 2 * result * @below + @below

  Int((2 * @above + @below) / (2 * @below))
}

pub fn Fraction.rounded_down(self) -> Int { Int(@above / @below) }

pub fn Fraction.to_fixed(self, places: Size) -> Text {
  require places > 0

  unit = 10.pow(places)
  units = @times(unit).rounded()
  "{units / unit}.{(units % unit).zero_pad(places)}"
}

// In mol/L, as the slider shows it.
pub fn molar(millimolar: Size) -> Text { Fraction { above: millimolar, below: 1000 }.to_fixed(2) }

expect Fraction { above: 25, below: 4 }.to_fixed(1) == "6.3"
expect Fraction { above: 1005, below: 1000 }.to_fixed(2) == "1.01"
expect Fraction { above: 1999, below: 2000 }.to_fixed(3) == "1.000"
expect Fraction { above: 1, below: 30 }.to_fixed(1) == "0.0"
expect molar(50) == "0.05"
