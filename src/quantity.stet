// An amount of fuel or a percentage as a camp's file holds it. A third of a log is written as 1/3,
// so that saving a camp rounds nothing.
import ./rates { Grains, Millionths, grains_per_unit }
import ./ticks { Ratio }

// The limit keeps a quantity's grains inside an i128, at any ratio.
pub const max_units = 1_000_000_000

pub type Units = Millionths where 0 <= it <= 1_000_000_000

pub data Fraction { numerator: i128, denominator: i128 } where is_in_range(numerator, denominator)

// A quantity keeps the form in which it's written, so its text reads back as the same value.
pub type Quantity = decimal(Units) | fraction(Fraction)

fn is_in_range(numerator: i128, denominator: i128) -> Bool {
  numerator >= 0 and denominator > 0 and (numerator - 1) / denominator < max_units
}

fn gcd(a: i128, b: i128) -> i128 {
  require a >= 0, b > 0
  decreases b

  claim result > 0 and a % result == 0 and b % result == 0

  if a % b == 0 { b } else { gcd(b, a % b) }
}

// Counts the fraction in parts of a unit, or returns none if it isn't a whole number of them.
fn Fraction.in_parts(self, parts_per_unit: i128) -> i128? {
  require parts_per_unit > 0

  claim if result is some(parts) { parts * @denominator == @numerator * parts_per_unit }
  claim if result is some(parts) { parts <= max_units * parts_per_unit }
  claim every parts: i128 {
    if parts * @denominator == @numerator * parts_per_unit { result == parts }
  }

  (units, rest) = (@numerator / @denominator, @numerator % @denominator)
  parts = parts_per_unit.mul_div(rest, @denominator, :floor) else never
  if parts_per_unit.mul_div(rest, @denominator, :ceiling) != parts { return none }
  units * parts_per_unit + parts
}

pub spec fn Quantity.is_exactly(self, grains: Int, ratio: Ratio) -> Bool {
  opaque
  match self {
    :decimal(number) => grains * 1_000_000 == number.units * grains_per_unit(ratio)
    :fraction(parts) => grains * parts.denominator == parts.numerator * grains_per_unit(ratio)
  }
}

pub fn Quantity.of_grains(grains: Grains, ratio: Ratio) -> Quantity {
  require grains <= max_units * grains_per_unit(ratio)

  claim result.is_exactly(grains, ratio)

  common = gcd(grains, grains_per_unit(ratio))
  fraction = Fraction { numerator: grains / common, denominator: grains_per_unit(ratio) / common }
  millionths = fraction.in_parts(1_000_000) else return :fraction(fraction)
  :decimal(Millionths.units(Int(millionths)))
}

// Returns none for a fraction that falls between two grains.
pub fn Quantity.grains(self, ratio: Ratio) -> Grains? {
  claim if result is some(grains) {
    @is_exactly(grains, ratio) and grains <= max_units * grains_per_unit(ratio)
  }

  claim every grains: Grains {
    if @is_exactly(grains, ratio) { result == grains }
  }

  fraction = match self {
    :decimal(number) => Fraction { numerator: number.units, denominator: 1_000_000 }
    :fraction(given) => given
  }

  Grains.of(try fraction.in_parts(grains_per_unit(ratio)))
}

// std claims nothing about dropping zeros, so the short text is used only if it reads back.
fn decimal_text(number: Units) -> Text {
  claim not result.has('/') and Millionths.read(result) == number

  short = number.text().without_trailing_zeros()
  if not short.has('/') and Millionths.read(short) == number { short } else { number.text() }
}

pub Quantity is Shown, FromText {
  is_number = true
  misfit = "must be from 0 to a billion, with at most 6 decimals or as a fraction such as 10/3"

  fn text(self) -> Text {
    match self {
      :decimal(number) => decimal_text(number)
      :fraction(parts) => "{parts.numerator}/{parts.denominator}"
    }
  }

  fn read(text: Str) -> Quantity? {
    (above, some(below)) =
      text.cut('/') else return :decimal(try Units.of(try Millionths.read(text)))

    (numerator, denominator) = (i128.parse(above), i128.parse(below)) catch _ { return none }
    if is_in_range(numerator, denominator) {
      :fraction(Fraction { numerator, denominator })
    } else {
      none
    }
  }
}

pub proof fn text_reads_back(quantity: Quantity) {
  claim Quantity.read(quantity.text()) == quantity
}

pub proof fn grains_read_back(grains: Grains, ratio: Ratio) {
  require grains <= max_units * grains_per_unit(ratio)

  spec quantity = Quantity.of_grains(grains, ratio)
  claim Quantity.read(quantity.text())?.grains(ratio) == grains

  text_reads_back(quantity)
}
