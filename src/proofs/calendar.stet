// The proofs that dates and days are those of the designer's seasons.
part of calendar

pub proof fn date_reads_back(calendar: Calendar, at: Ticks, ratio: Ratio) {
  claim calendar.moment_of(calendar.date_at(at, ratio), ratio) == at
}
