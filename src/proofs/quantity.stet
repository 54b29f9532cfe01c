// Why a quantity keeps its value and its limits from one ratio to another.
part of quantity

pub proof fn text_reads_back(quantity: Quantity) {
  claim Quantity.read(quantity.text()) == quantity
}

// What's within a limit in one ratio's parts is within it as it's written, and so at any ratio.
pub proof fn keeps_its_limits(quantity: Quantity, parts: Int, parts_per_unit: Int, limit: Int) {
  require parts_per_unit > 0, quantity.is_exactly(parts, parts_per_unit)

  claim quantity.is_zero() == (parts == 0)
  claim quantity.is_below(limit) == (parts < limit * parts_per_unit)
  claim quantity.is_at_most(limit) == (parts <= limit * parts_per_unit)
}

// What was saved from one number of parts per unit is only rounded as it's read into another.
pub proof fn changes_parts(
  quantity: Quantity,
  saved: Int,
  from: Int,
  opened: Int,
  to: Int,
  rounding: Rounding,
) {
  require from > 0, quantity.is_exactly(saved, from), quantity.rounds_to(opened, to, rounding)

  claim is_rounded(opened, saved * to, from, rounding)
}
