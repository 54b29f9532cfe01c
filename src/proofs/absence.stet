// Why each part of an absence that's accepted is accepted too.
part of absence

spec fn is_later_by(later: Save, first: Save, micros: Int, ratio: Ratio) -> Bool {
  ms = later.real_time.ms - first.real_time.ms
  ms >= 0
    and ms * 1000 == micros
    and later.real_time.offset == first.real_time.offset
    and later.camp.now == first.camp.now + ms * ratio.game
}

// A part of an absence that the clocks can count can be counted too, and keeps them in step.
proof fn next_absence(
  left: Save,
  first: Save,
  ratio: Ratio,
  gone: Int,
  length: Duration,
  total: Duration,
) {
  require is_later_by(left, first, gone, ratio), clocks_of(first, ratio).can_count(total)
  require is_whole_ms(length), gone + length.micros() <= total.micros()

  spec ms = length.micros() / 1000
  spec back = left.camp.now + ms * ratio.game
  claim clocks_of(left, ratio).can_count(length)
  claim left.camp.now <= back <= first.camp.now + total.micros() / 1000 * ratio.game
  claim every real_ms: Int {
    if clocks_of(left, ratio).is_during(back, real_ms) { real_ms == left.real_time.ms + ms }
  }
}

// A part of an absence has no more freezes than the whole.
proof fn fewer_freezes(camp: Camp, sky: Sky, from: Ticks, to: Ticks, until: Ticks) {
  require camp.fits(sky), camp.now <= from <= to <= until

  spec later = left_running(camp, sky, from)
  claim later.fits(sky)
  claim freezes_in(running_diary(later, sky, to)) <= freezes_in(running_diary(camp, sky, until))

  still_fits(camp, sky, from)
  running_in_two_parts(camp, sky, from, to)
  running_in_two_parts(camp, sky, to, until)
}
