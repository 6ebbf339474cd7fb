// The units and amounts that a user supplies. Each amount is a count of billionths, and any
// further digits are rounded the way that asks for more metal, or that leaves less room for it.
// Only a scale's step is a count of thousandths, and is never rounded.
import ./billionths

pub table LengthUnit | symbol: Str | micrometres: Int {
  millimetre         | "mm"        | 1_000
  centimetre         | "cm"        | 10_000
  metre              | "m"         | 1_000_000
  inch               | "in"        | 25_400
}

pub table WeightUnit | micrograms: Int {
  g                  | 1_000_000
  kg                 | 1_000_000_000
  lb                 | 453_592_370
}

// The charge's claims take the units' sizes from those tables, so these hold them to their
// definitions. A yard is 0.9144 m, and a pound is 7,000 grains of 64.79891 mg.
pub proof fn units_are_as_defined() {
  spec metre = LengthUnit.metre.micrometres
  claim metre == 1000 * LengthUnit.millimetre.micrometres
  claim metre == 100 * LengthUnit.centimetre.micrometres
  claim 9144 * metre == 10_000 * 36 * LengthUnit.inch.micrometres

  spec gram = WeightUnit.g.micrograms
  claim WeightUnit.kg.micrograms == 1000 * gram
  claim 100_000_000 * WeightUnit.lb.micrograms == 7000 * 6_479_891 * gram
}

pub const hundred_percent = 100 * billionths.one

pub type Positive = i128 where it > 0
pub type Count = Int where 1 <= it <= 1000
pub data Allowance { percent: Int } where 0 <= percent < hundred_percent

pub data Density { amount: Positive, weight: WeightUnit, per_cubic: LengthUnit }
  where could_be_an_alloy(amount, weight, per_cubic)

pub data CoreVolume { cubic_units: Positive }
pub data Copies { count: Count }
pub data Capacity { amount: Positive, unit: WeightUnit }
pub data ScaleStep { thousandths: Positive }

// A cut-off cone, with its diameters in the order given. It's a cylinder if they're equal.
pub data Cone { length: Positive, first_diameter: Positive, second_diameter: Positive }

// One or more channels of the same size.
pub data Channel { count: Count, cone: Cone }

// A density that no alloy has was most likely given in the wrong unit.
fn could_be_an_alloy(amount: Positive, weight: WeightUnit, per_cubic: LengthUnit) -> Bool {
  // A cubic centimetre weighs from 1 to 25 grams. Each weight is multiplied by the other's
  // divisors.
  spec cm = LengthUnit.centimetre.micrometres
  spec unit = per_cubic.micrometres
  spec weighs = Int(amount) * weight.micrograms * cm * cm * cm
  spec gram = 1_000_000_000 * WeightUnit.g.micrograms * unit * unit * unit
  claim result == (gram <= weighs <= 25 * gram)

  // Water, at 1 g/cm3, has a thousand billionths of a microgram in each cubic micrometre.
  side = i128(per_cubic.micrometres)
  water = 1000 * side * side * side
  amount <= 25 * water / weight.micrograms and amount * weight.micrograms >= water
}

fn read_positive(text: Str, rounding: Round) -> Positive? {
  Positive.of(try billionths.parse(text, rounding))
}

fn read_weight(text: Str, rounding: Round) -> (Positive, WeightUnit)? {
  for unit in WeightUnit.all {
    number = text.strip_suffix(unit.name) else continue
    amount = read_positive(number.trim_end(), rounding) else continue
    return (amount, unit)
  }

  none
}

fn read_count(text: Str) -> Count? { Count.of(try text.parse_digits(10)) }

pub LengthUnit is Shown, FromText {
  misfit = "has to be mm, cm, m or in"

  fn text(self) -> Text { @symbol }
  fn read(text: Str) -> LengthUnit? { LengthUnit.all.first_where(unit => unit.symbol == text) }
}

// The % is required, since 0.05 that was meant as 5% would pour short.
pub Allowance is Shown, FromText {
  misfit = "has to be a percentage with its sign, such as 5%, from 0% to under 100%"

  fn text(self) -> Text { "{billionths.text(@percent)}%" }

  fn read(text: Str) -> Allowance? {
    percent = try billionths.parse(try text.strip_suffix("%"), :ceiling)
    if 0 <= percent < hundred_percent { Allowance { percent: Int(percent) } } else { none }
  }
}

pub Density is Shown, FromText {
  misfit =
    "has to be from 1 g/cm3 to 25 g/cm3 and have its unit, as in 8.8g/cm3, 8800kg/m3 or 0.318lb/in3"

  fn text(self) -> Text {
    "{billionths.text(@amount)} {@weight.name}/{@per_cubic.symbol}3"
  }

  fn read(text: Str) -> Density? {
    (above, some(below)) = text.cut('/') else return none
    per_cubic = try LengthUnit.read(try below.strip_suffix("3"))
    (amount, weight) = try read_weight(above, :ceiling)
    if not could_be_an_alloy(amount, weight, per_cubic) { return none }
    Density { amount, weight, per_cubic }
  }
}

pub Cone is Shown, FromText {
  misfit = "has to be LENGTHxDIAMETER[toDIAMETER], with sizes above 0 and no count, as in 80x90to30"

  fn text(self) -> Text { "{billionths.text(@length)}x{@diameters_text("to")}" }

  fn read(text: Str) -> Cone? {
    (length, some(diameters)) = text.cut('x') else return none
    (first, second) = diameters.cut_text("to")
    Cone {
      length: try read_positive(length, :ceiling),
      first_diameter: try read_positive(first, :ceiling),
      second_diameter: try read_positive(second else first, :ceiling),
    }
  }
}

// Equal diameters are written as one.
pub fn Cone.diameters_text(self, separator: Str) -> Text {
  first = billionths.text(@first_diameter)
  if @first_diameter == @second_diameter { return first }
  "{first}{separator}{billionths.text(@second_diameter)}"
}

pub Channel is Shown, FromText {
  misfit = "has to be [COUNT@]LENGTHxDIAMETER[toDIAMETER], with sizes above 0 and a count from 1 to 1000, as in 120x10, 120x14to10 or 4@80x6"

  fn text(self) -> Text {
    if @count == 1 { "{@cone}" } else { "{@count}@{@cone}" }
  }

  fn read(text: Str) -> Channel? {
    (count, some(cone)) = text.cut('@') else return Channel { count: 1, cone: try Cone.read(text) }
    Channel { count: try read_count(count), cone: try Cone.read(cone) }
  }
}

pub Copies is Shown, FromText {
  misfit = "has to be a whole number in digits, from 1 to 1000"

  fn text(self) -> Text { "{@count}" }
  fn read(text: Str) -> Copies? { Copies { count: try read_count(text) } }
}

pub Capacity is Shown, FromText {
  misfit = "has to be above 0 and have its unit, as in 30kg, 500g or 60lb"

  fn text(self) -> Text { "{billionths.text(@amount)} {@unit.name}" }
  fn read(text: Str) -> Capacity? {
    (amount, unit) = try read_weight(text, :floor)
    Capacity { amount, unit }
  }
}

const billionths_per_thousandth = 1_000_000

pub ScaleStep is Shown, FromText {
  misfit = "has to be a number above 0 in whole thousandths, with no unit, as in 0.05 or 20"

  fn text(self) -> Text { billionths.text(@thousandths * billionths_per_thousandth) }

  fn read(text: Str) -> ScaleStep? {
    amount = try read_positive(text, :floor)
    is_exact = read_positive(text, :ceiling) == amount
    if not is_exact or amount % billionths_per_thousandth != 0 { return none }
    ScaleStep { thousandths: amount / billionths_per_thousandth }
  }
}

pub CoreVolume is Shown, FromText {
  misfit = "has to be a number of cubic units, at least 0.000000001"

  fn text(self) -> Text { billionths.text(@cubic_units) }
  fn read(text: Str) -> CoreVolume? { CoreVolume { cubic_units: try read_positive(text, :floor) } }
}
