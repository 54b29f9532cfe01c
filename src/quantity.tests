const one_to_twelve = Ratio { real: 1, game: 12 }

test "a quantity is written as a decimal where that's exact, and else in lowest terms" {
  (given, written) = each(
    ("0", "0"),
    ("100", "100"),
    ("2.50", "2.5"),
    ("1/8", "0.125"),
    ("20/6", "10/3"),
    ("1000000000", "1000000000"),
    ("3000000000/3", "1000000000"),
    ("0/7", "0"),
    ("1.5e3", "1500"),
    ("0.000001", "0.000001"),
    ("{i128.max_value()}/{i128.max_value()}", "1"),
  )
  grains =
    Quantity.read(given)?.grains(one_to_twelve, each(Rounding.all)) else panic("that's a quantity")
  expect "{Quantity.of_grains(grains, one_to_twelve)}" == written
}

test "any number of grains reads back" (
  whole: u32,
  part: Grains,
  ratio: Ratio,
  rounding: Rounding,
) {
  unit = grains_per_unit(ratio)
  grains = unit * (whole % max_units) + part % unit
  expect Quantity.read("{Quantity.of_grains(grains, ratio)}")?.grains(ratio, rounding) == grains
}

test "what's negative, too large or has too many decimals is refused, and not rounded" {
  expect Quantity.read(each("-1", "-1/2", "1/-2", "1/0", "1/", "0.0000001", "1000000000.5", ""))
    is none
  expect Quantity.read("3000000001/3") is none
}

test "a denominator may be 38 nines, but not 39" {
  nines = "9".repeat(38)
  expect Quantity.read("1/{nines}") is not none and Quantity.read("1/{nines}9") is none
}

test "a fraction that falls between two grains is rounded to one of them" {
  most = i128.max_value()
  (given, below): (Text, i128) = each(
    ("1/7", 6_171_428_571_428),
    ("1/{most}", 0),
    ("{most - 1}/{most}", 43_199_999_999_999),
    ("6999999999/7", 43_199_999_993_828_571_428_571),
  )
  quantity = Quantity.read(given) else panic("that's a quantity")
  expect quantity.grains(one_to_twelve, :down) == below
  expect quantity.grains(one_to_twelve, :up) == below + 1
}
