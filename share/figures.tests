import ./samples { delays, march, period, sample }

test "figures that were saved with delays load as rules that share" {
  old_delays =
    prayers.for_each(prayer => Delay { shortest: Int(prayer), longest: 30 + Int(prayer) })
  var saved = List<u8>()
  bytes.write_row(
    FiguresV1 { month: march, days: sample().days, delays: old_delays, notice: "Eid" },
    edit saved,
  )
  rules = prayers.for_each(prayer => delays(Int(prayer), 30 + Int(prayer)))
  expect bytes.read_row<Figures>(saved) == Figures { ..sample(), rules, notice: "Eid" }
}

type NearMarch = Int where -1 <= it <= 33
type Length = Int where 0 <= it <= 9

test "a period is refused just when it leaves the month or takes a day that's taken" (
  wanted: List<(NearMarch, Length)>,
) {
  var typed = sample().with_period(:isha, period(1, 31, :follows(5))), is_taken = [false; 32]
  for (first, length) in wanted {
    added = period(first, first + length, :follows(length))
    is_free =
      1 <= first and first + length <= 31 and not is_taken[first..first + length + 1].has(true)
    expect (typed.refusal_of(:fajr, added) is none) == is_free
    if not is_free { continue }

    expect typed.with_period(:fajr, added).without_period(:fajr, added) == typed
    typed = typed.with_period(:fajr, added)
    for date in first..=first + length { is_taken[date] = true }
    for day in 0..31 {
      expect (typed.period_on(:fajr, day) is not none) == is_taken[day + 1]
    }
  }
}
