// Fuel, a percentage or game minutes as a camp's file holds them. A third of a log is written as
// 1/3, so that saving a camp rounds nothing.
import ./rates { Grains, Millionths, grains_per_unit }
import ./ticks { Ratio }

part proofs/quantity

// The limit keeps a quantity's grains inside an i128, at any ratio.
pub const max_units = 1_000_000_000

pub type Units = Millionths where 0 <= it <= 1_000_000_000

pub data Fraction { numerator: i128, denominator: i128 } where is_in_range(numerator, denominator)

// A quantity keeps the form in which it's written, so its text reads back as the same value.
pub type Quantity = decimal(Units) | fraction(Fraction)

pub type Rounding = up | down

fn is_in_range(numerator: i128, denominator: i128) -> Bool {
  numerator >= 0 and denominator > 0 and (numerator - 1) / denominator < max_units
}

fn gcd(a: i128, b: i128) -> i128 {
  require a >= 0, b > 0
  decreases b

  claim result > 0 and a % result == 0 and b % result == 0

  if a % b == 0 { b } else { gcd(b, a % b) }
}

// Counts the fraction in whole parts of a unit.
fn Fraction.in_parts(self, parts_per_unit: i128, rounding: Rounding) -> i128 {
  require parts_per_unit > 0

  claim is_rounded(result, @numerator * parts_per_unit, @denominator, rounding)
  claim 0 <= result <= max_units * parts_per_unit

  (units, rest) = (@numerator / @denominator, @numerator % @denominator)
  parts = match rounding {
    :up => parts_per_unit.mul_div(rest, @denominator, :ceiling) else never
    :down => parts_per_unit.mul_div(rest, @denominator, :floor) else never
  }

  units * parts_per_unit + parts
}

// `whole` is `above / below`, or else the next whole number on that side of it.
pub spec fn is_rounded(whole: Int, above: Int, below: Int, rounding: Rounding) -> Bool {
  match rounding {
    :up => (whole - 1) * below < above <= whole * below
    :down => whole * below <= above < (whole + 1) * below
  }
}

pub spec fn Quantity.numerator(self) -> Int {
  match self {
    :decimal(number) => number.units
    :fraction(parts) => parts.numerator
  }
}

pub spec fn Quantity.denominator(self) -> Int {
  if self is :fraction(parts) { parts.denominator } else { 1_000_000 }
}

pub spec fn Quantity.is_zero(self) -> Bool { @numerator() == 0 }

pub spec fn Quantity.is_at_most(self, units: Int) -> Bool { @numerator() <= units * @denominator() }

pub spec fn Quantity.is_below(self, units: Int) -> Bool { @numerator() < units * @denominator() }

// A camp counts fuel and percentages in grains, and game minutes in ticks. Both are parts of a
// unit.
pub spec fn Quantity.is_exactly(self, parts: Int, parts_per_unit: Int) -> Bool {
  opaque
  parts * @denominator() == @numerator() * parts_per_unit
}

pub spec fn Quantity.rounds_to(self, parts: Int, parts_per_unit: Int, rounding: Rounding) -> Bool {
  opaque
  is_rounded(parts, @numerator() * parts_per_unit, @denominator(), rounding)
}

pub fn Quantity.of_grains(grains: Grains, ratio: Ratio) -> Quantity {
  require grains <= max_units * grains_per_unit(ratio)

  spec unit = grains_per_unit(ratio)
  claim result.is_exactly(grains, unit)
  claim result.rounds_to(grains, unit, :up) and result.rounds_to(grains, unit, :down)

  Quantity.of_parts(grains, grains_per_unit(ratio))
}

pub fn Quantity.of_parts(parts: i128, parts_per_unit: i128) -> Quantity {
  require parts_per_unit > 0, 0 <= parts <= max_units * parts_per_unit

  claim result.is_exactly(parts, parts_per_unit)

  common = gcd(parts, parts_per_unit)
  fraction = Fraction { numerator: parts / common, denominator: parts_per_unit / common }
  millionths = fraction.in_parts(1_000_000, :down)
  if fraction.in_parts(1_000_000, :up) != millionths { return :fraction(fraction) }
  prove millionths * fraction.denominator == fraction.numerator * 1_000_000
  :decimal(Millionths.units(Int(millionths)))
}

// Only a fraction that falls between two grains is rounded.
pub fn Quantity.grains(self, ratio: Ratio, rounding: Rounding) -> Grains {
  spec unit = grains_per_unit(ratio)
  claim @rounds_to(result, unit, rounding) and result <= max_units * unit
  claim if rounding == :up { (result == 0) == @is_zero() }
  claim if rounding == :down { (result < 100 * unit) == @is_below(100) }
  claim every grains: Grains {
    if @is_exactly(grains, unit) { result == grains }
  }

  @in_parts(grains_per_unit(ratio), rounding)
}

pub fn Quantity.in_parts(self, parts_per_unit: i128, rounding: Rounding) -> i128 {
  require parts_per_unit > 0

  claim @rounds_to(result, parts_per_unit, rounding)
  claim 0 <= result <= max_units * parts_per_unit

  fraction = match self {
    :decimal(number) => Fraction { numerator: number.units, denominator: 1_000_000 }
    :fraction(given) => given
  }

  fraction.in_parts(parts_per_unit, rounding)
}

// std claims nothing about dropping zeros, so the short text is used only if it reads back.
fn decimal_text(number: Units) -> Text {
  claim not result.has('/') and Millionths.read(result) == number

  short = number.text().without_trailing_zeros()
  if not short.has('/') and Millionths.read(short) == number { short } else { number.text() }
}

const forms = "with at most 6 decimals or as a fraction such as 10/3"

pub Quantity is Shown, FromText {
  is_number = true
  misfit = "must be from 0 to a billion, {forms}"

  fn text(self) -> Text {
    match self {
      :decimal(number) => decimal_text(number)
      :fraction(parts) => "{parts.numerator}/{parts.denominator}"
    }
  }

  fn read(text: Str) -> Quantity? {
    (above, some(below)) =
      text.cut('/') else return :decimal(try Units.of(try Millionths.read(text)))

    (numerator, denominator) = (i128.parse(above), i128.parse(below)) catch _ { return none }
    if is_in_range(numerator, denominator) {
      :fraction(Fraction { numerator, denominator })
    } else {
      none
    }
  }
}

// How a message words a field's range, such as "from 0 to 10,000".
pub trait Wording { const range: Str }

// Any quantity at all, which hasn't been held to its field's range yet. `W` only chooses the
// message for text that isn't a quantity.
pub type Unchecked<W: Wording> = distinct Quantity

pub Unchecked<W> is Shown, FromText {
  is_number = true
  misfit = "must be {W.range}, {forms}"

  fn text(self) -> Text { @value.text() }

  fn read(text: Str) -> Unchecked<W>? { Unchecked(try Quantity.read(text)) }
}
