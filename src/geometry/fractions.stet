// Exact fractions of any size. They aren't reduced, since few are ever added up.
import big { Integer }

// The denominator is above zero.
pub type Fraction { numerator: Integer, denominator: Integer }

pub fn Fraction.new(numerator: i128, denominator: i128 = 1) -> Fraction {
  require denominator != 0

  Fraction {
    numerator: Integer.from_i128(if denominator < 0 { -numerator } else { numerator }),
    denominator: Integer.from_i128(denominator.abs()),
  }
}

pub fn Fraction.plus(self, other: Fraction) -> Fraction {
  if other.numerator.is_zero() { return self }
  Fraction {
    numerator: @numerator.mul(other.denominator).add(other.numerator.mul(@denominator)),
    denominator: @denominator.mul(other.denominator),
  }
}

pub fn Fraction.times(self, other: Fraction) -> Fraction {
  Fraction {
    numerator: @numerator.mul(other.numerator),
    denominator: @denominator.mul(other.denominator),
  }
}

pub fn Fraction.is_below(self, other: Fraction) -> Bool {
  @numerator.mul(other.denominator).compare(other.numerator.mul(@denominator)) < 0
}

test "a third and a sixth make a half, whichever part has the sign" {
  sum = Fraction(-1, 3).plus(Fraction(1, 2).times(Fraction(1, -3)))
  expect not sum.is_below(Fraction(-1, 2)) and not Fraction(-1, 2).is_below(sum)
  expect sum.is_below(Fraction(0)) and Fraction(1, -1).is_below(sum)
}
