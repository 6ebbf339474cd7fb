// Decimal numbers, held as a whole count of billionths so that no float ever rounds a result.
import big

pub const places = 9
pub const one = 1_000_000_000

// This leaves room in an i128 for one more digit.
const largest: i128 = i128(one * one) * (one * one)

// Reads a number such as 12, -.5 or 1.25e+02, and rounds it to billionths. Returns none if it isn't
// a number, or is beyond 10^27.
pub fn parse(text: [u8], rounding: Round) -> i128? {
  is_negative = text.starts_with("-")
  unsigned = if is_negative or text.starts_with("+") { text[1..] } else { text }
  (mantissa, exponent) = try split_exponent(unsigned)
  (whole, after_point) = mantissa.cut('.')
  fraction = after_point else "".bytes
  if whole.is_empty() and fraction.is_empty() { return none }

  var digits = Digits { wanted: whole.size + exponent + places }
  for byte in whole { digits.push(try byte.to_digit(10)) }
  for byte in fraction { digits.push(try byte.to_digit(10)) }
  while digits.wanted > 0 and 0 < digits.kept <= largest { digits.push(0) }

  magnitude = digits.rounded(rounding, is_negative)
  if magnitude > largest { return none }
  if is_negative { -magnitude } else { magnitude }
}

fn split_exponent(text: [u8]) -> ([u8], i32)? {
  at = text.find_where(byte => byte is 'e' | 'E') else return (text, 0)
  (text[..at], try i32.of(try text[at + 1..].to_int()))
}

// A number that's being read from the left. `wanted` counts down the digits that remain before the
// end of the billionths' place, and `kept` stops growing once it's too large.
type Digits { wanted: Int, kept: i128 = 0, first_dropped: Int = 0, has_more_dropped: Bool = false }

fn Digits.push(edit self, digit: Int) {
  if @wanted > 0 {
    if @kept <= largest { @kept = @kept * 10 + digit }
  } else if @wanted == 0 {
    @first_dropped = digit
  } else if digit != 0 {
    @has_more_dropped = true
  }

  @wanted -= 1
}

fn Digits.rounded(self, rounding: Round, is_negative: Bool) -> i128 {
  if @first_dropped == 0 and not @has_more_dropped { return @kept }
  versus_half = if @first_dropped == 5 and @has_more_dropped {
    1
  } else {
    (@first_dropped - 5).sign()
  }

  is_odd = @kept % 2 == 1
  if big.rounds_away(rounding, is_negative, is_odd, versus_half) { @kept + 1 } else { @kept }
}

// Writes a count of billionths as a decimal, with no more digits than it needs.
pub fn text(count: i128) -> Text {
  sign = if count < 0 { "-" } else { "" }
  magnitude = if count < 0 { -count } else { count }
  var fraction = Int(magnitude % one).zero_pad(places)
  while fraction.ends_with("0") { _ = fraction.pop() }
  point = if fraction.is_empty() { "" } else { "." }
  "{sign}{magnitude / one}{point}{fraction}"
}
