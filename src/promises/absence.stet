// The promise about splitting an absence as a user does, through the camp's file. The others about
// an absence are claims of the code. `play` says which are accepted, `Clocks.return_after` and
// `Ratio.reduced` that no time is rounded, and `Stamp.new` that a diary's two dates agree.
part of absence

// If a long absence is accepted, so are any short ones that add up to it, each of which starts from
// the bytes that the last one saved. They give the same diary, and end in the same bytes.
pub fn saving_changes_nothing(
  source: [u8],
  world: World,
  earlier: [Duration],
  last: Duration,
  total: Duration,
) -> Bool {
  proved require every length in earlier { is_whole_ms(length) }
  proved require is_whole_ms(last) and total.micros() == micros_in(earlier) + last.micros()

  claim succeeds and result

  sky = world.sky
  first = Save.parse(source, world) catch _ { return true }
  whole = play(first, world.ratio, sky, total) catch _ { return true }

  var left = copy first, diary = List<Entry>()
  for index, length in earlier {
    // Both clocks have moved on by just the absences so far.
    invariant is_later_by(left, first, micros_in(earlier[..index]), world.ratio)
    invariant left.camp == left_running(first.camp, sky, left.camp.now)
    invariant diary == running_diary(first.camp, sky, left.camp.now)

    proof next_absence(left, first, world.ratio, micros_in(earlier[..index]), length, total)
    proof fewer_freezes(
      first.camp,
      sky,
      left.camp.now,
      left.camp.now + length.micros() / 1000 * world.ratio.game,
      whole.camp.now,
    )
    short = play(left, world.ratio, sky, length)
    proof running_in_two_parts(first.camp, sky, short.clocks.left_game, short.camp.now)
    proof can_still_be_saved(first.camp, world, sky, short.camp.now)
    left = Save.parse(saved_after(short, world), world)
    diary.extend(short.diary)
  }

  proof next_absence(left, first, world.ratio, micros_in(earlier), last, total)
  proof fewer_freezes(first.camp, sky, left.camp.now, whole.camp.now, whole.camp.now)
  final = play(left, world.ratio, sky, last)
  proof running_in_two_parts(first.camp, sky, final.clocks.left_game, final.camp.now)
  prove final.camp.now == whole.camp.now
  diary + final.diary == whole.diary
    and final.camp == whole.camp
    and saved_after(final, world) == saved_after(whole, world)
}

pub spec fn is_whole_ms(length: Duration) -> Bool {
  length.micros() >= 0 and length.micros() % 1000 == 0
}

pub spec fn micros_in(lengths: [Duration]) -> Int { lengths.sum(length => length.micros()) }
