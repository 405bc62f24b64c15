// The strengths that a solution can be given, in millimoles a liter.

pub const weakest = 50
pub const strongest = 1000
pub const step = 10

pub fn has(millimolar: Int) -> Bool {
  weakest <= millimolar <= strongest and millimolar % step == 0
}
