// An amount of fuel or a percentage as a camp's file holds it. A third of a log is written as 1/3,
// so that saving a camp rounds nothing.
import ./rates { Grains, Millionths, grains_per_unit }
import ./ticks { Ratio }

// The limit keeps a quantity's grains inside an i128, at any ratio.
const max_units = 1_000_000_000

pub data Quantity { numerator: i128 = 0, denominator: i128 = 1 }
  where numerator >= 0 and denominator > 0

fn gcd(take a: i128, take b: i128) -> i128 {
  while b != 0 {
    rest = a % b
    a = b
    b = rest
  }

  a
}

pub fn Quantity.of_grains(grains: Grains, ratio: Ratio) -> Quantity {
  common = gcd(grains, grains_per_unit(ratio))
  Quantity { numerator: grains / common, denominator: grains_per_unit(ratio) / common }
}

// Counts the quantity in parts of a unit, or returns none if it isn't a whole number of them.
fn Quantity.in_parts(self, parts_per_unit: i128) -> i128? {
  parts = try @numerator.mul_div(parts_per_unit, @denominator, :floor)
  if @numerator.mul_div(parts_per_unit, @denominator, :ceiling) == parts { parts } else { none }
}

// Returns none for a fraction that falls between two grains.
pub fn Quantity.grains(self, ratio: Ratio) -> Grains? {
  Grains.of(try @in_parts(grains_per_unit(ratio)))
}

fn parse_number_or_fraction(text: Str) -> Quantity? {
  (above, some(below)) = text.cut('/') else {
    number = try Millionths.read(text)
    if number < 0 { return none }
    return Quantity { numerator: number.units, denominator: 1_000_000 }
  }

  (numerator, denominator) = (i128.parse(above), i128.parse(below)) catch _ { return none }
  if numerator < 0 or denominator <= 0 { return none }
  Quantity { numerator, denominator }
}

pub Quantity is Shown, FromText {
  is_number = true
  misfit = "must be from 0 to a billion, with at most 6 decimals or as a fraction such as 10/3"

  fn text(self) -> Text {
    millionths = @in_parts(1_000_000) else return "{@numerator}/{@denominator}"
    Millionths.units(Int(millionths)).text().without_trailing_zeros()
  }

  fn read(text: Str) -> Quantity? {
    quantity = try parse_number_or_fraction(text)
    units = try quantity.numerator.div_round(quantity.denominator, :ceiling)
    if units <= max_units { quantity } else { none }
  }
}
