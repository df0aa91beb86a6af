// Tells whether a sum of fractions is negative, exactly. Their common denominator could have a
// thousand bits, which a meter has no room for, so this does a long division of them all at once.

import ./tariff { max_periods }

// That's enough to compare two shapes in every period.
pub const max_terms = 2 * max_periods

// The long division works out this many bits at a time.
const digit_bits = 24

pub type Numerator = i128 where -(1 << 110) <= it <= 1 << 110
pub type Denominator = Int where 1 <= it < 1 << 33

type Fraction { numerator: Int, denominator: Denominator } where 0 <= numerator < denominator

// A whole number, plus `count` fractions that are each less than 1.
pub type FractionSum {
  whole: i128 = 0,
  fractions: [Fraction; max_terms] = [Fraction { numerator: 0, denominator: 1 }; max_terms],
  pub readonly count: Size = 0,
} where count <= max_terms
  claim -@count * (1 << 110) <= @whole <= @count * (1 << 110)

pub fn FractionSum.zero() -> FractionSum { FractionSum {} }

pub fn FractionSum.add(edit self, numerator: Numerator, denominator: Denominator) {
  require @count < max_terms
  claim never panics
  claim @count == old @count + 1

  @whole += numerator.floor_div(denominator)
  @fractions[@count] = Fraction { numerator: Int(numerator.floor_mod(denominator)), denominator }
  @count += 1
}

pub fn FractionSum.is_negative(self) -> Bool {
  claim never panics

  // A sum that isn't 0 is at least 1 over the product of the denominators. So once it's been moved
  // up by this many bits, it's too large for the fractions that are left to change its sign.
  var bits = @count.bit_width()
  for fraction in @fractions[..@count] { bits += fraction.denominator.bit_width() }

  var whole = @whole, fractions = @fractions
  for _ in 0..bits.ceil_div(digit_bits) {
    if not (-@count < whole < 0) { break }
    whole *= 1 << digit_bits
    for done, edit fraction in fractions[..@count] {
      invariant whole <= done << digit_bits

      moved = fraction.numerator << digit_bits
      whole += moved / fraction.denominator
      fraction.numerator = moved % fraction.denominator
    }
  }

  whole < 0 and whole <= -@count
}
