test parse {
  "12", :half_even               => 12_000_000_000
  "-.5", :half_even              => -500_000_000
  "+3.", :half_even              => 3_000_000_000
  "1.250000E+002", :half_even    => 125_000_000_000
  "-0.0", :half_even             => 0
  "6.123234e-17", :half_even     => 0
  "0.99999999999999", :half_even => 1_000_000_000
  "0.0000000025", :half_even     => 2
  "0.00000000250001", :half_even => 3
  "1e-2000000000", :ceiling      => 1
  "1e-2000000000", :floor        => 0
  "0e2000000000", :ceiling       => 0
  "1e27", :floor                 => largest
}

test "what isn't a number, or is too large, is refused" {
  word = each("", "-", ".", "e5", "1e", "1e+", "--1", "1.2.3", "1,5", " 1", "nan", "inf", "0x10")
  expect parse(word, :half_even) is none
  expect parse(each("1.1e27", "1e2000000000", "1e99999999999999999999"), :floor) is none
}

type Exponent = Int where -30 <= it <= 8

test "reading agrees with a division of big integers" (
  digits: Int,
  exponent: Exponent,
  rounding: Round,
) {
  ten = big.Integer.from_int(10)
  exact = big.Integer.from_int(digits).mul(ten.pow(exponent + 39))
  expect parse("{digits}e{exponent}", rounding)
    == exact.div_rounded(ten.pow(30), rounding)?.to_i128()
}

test "what's written reads back the same" (count: Int) {
  expect parse(text(count), each(Round.floor, :ceiling)) == i128(count)
}

test text {
  0               => "0"
  -1              => "-0.000000001"
  100_500_000_000 => "100.5"
}
