// Exact fractions, which are rounded only when that's asked for.
import big { Integer }

pub data Fraction { numerator: Integer, denominator: Integer } where denominator.sign() > 0

pub fn Fraction.whole(numerator: Integer) -> Fraction {
  Fraction { numerator, denominator: Integer.from_int(1) }
}

pub fn Fraction.scaled(self, times: i128, over: i128) -> Fraction {
  require over > 0
  claim result.numerator.value() == @numerator.value() * times
  claim result.denominator.value() == @denominator.value() * over

  Fraction {
    numerator: @numerator.mul(Integer.from_i128(times)),
    denominator: @denominator.mul(Integer.from_i128(over)),
  }
}

pub fn Fraction.thousandths(self, rounding: Round) -> Integer { @scaled(1000, 1).rounded(rounding) }

pub fn Fraction.rounded(self, rounding: Round) -> Integer {
  claim big.is_rounded_quotient(result.value(), @numerator.value(), @denominator.value(), rounding)

  @numerator.div_rounded(@denominator, rounding) else panic("a denominator is above 0")
}
