// A body of liquid, counted in whole units.

pub const million = 1_000_000

// A liter of water is 55.5 moles, and a unit of water, salt or sugar is the same part of a mole.
pub const water_millimolar = 55_500

// A part of something, in millionths.
pub type Share = Int where 0 <= it <= million

pub data Mix { water: Size = 0, salt: Size = 0, sugar: Size = 0, pigment: Size = 0 }

// Salt dissolves into two ions, so it counts twice. Pigment is only a trace, and doesn't count.
pub fn Mix.particles(self) -> Int { 2 * @salt + @sugar }

// How many dissolved particles there are for each million units of water.
pub fn Mix.strength(self) -> Int { strength_of(@particles(), @water) }

pub fn strength_of(particles: Int, water: Int) -> Int { particles * million / max(water, 1) }

pub fn Mix.add(edit self, other: Mix) {
  @water += other.water
  @salt += other.salt
  @sugar += other.sugar
  @pigment += other.pigment
}

// Each of two liquids gives the other a share of all that's in it.
pub fn Mix.trade(edit self, edit other: Mix, given: Share, taken: Share) {
  claim are_conserved(old self, old other, self, other)

  water = (@water * given - other.water * taken) / million
  salt = (@salt * given - other.salt * taken) / million
  sugar = (@sugar * given - other.sugar * taken) / million
  pigment = (@pigment * given - other.pigment * taken) / million
  (@water, other.water) = (@water - water, other.water + water)
  (@salt, other.salt) = (@salt - salt, other.salt + salt)
  (@sugar, other.sugar) = (@sugar - sugar, other.sugar + sugar)
  (@pigment, other.pigment) = (@pigment - pigment, other.pigment + pigment)
}

pub fn Mix.pour(edit self, edit into: Mix, share: Share) {
  claim has_poured(old self, self, share) and are_conserved(old self, old into, self, into)

  @trade(edit into, share, 0)
}

// Whether a liquid has lost this share of each substance, rounded down.
pub spec fn has_poured(before: Mix, after: Mix, share: Share) -> Bool {
  before.water - after.water == before.water * share / 1_000_000
    and before.salt - after.salt == before.salt * share / 1_000_000
    and before.sugar - after.sugar == before.sugar * share / 1_000_000
    and before.pigment - after.pigment == before.pigment * share / 1_000_000
}

// Whether two liquids hold as much of each substance between them as they did before.
pub spec fn are_conserved(a_before: Mix, b_before: Mix, a: Mix, b: Mix) -> Bool {
  a.water + b.water == a_before.water + b_before.water
    and a.salt + b.salt == a_before.salt + b_before.salt
    and a.sugar + b.sugar == a_before.sugar + b_before.sugar
    and a.pigment + b.pigment == a_before.pigment + b_before.pigment
}
