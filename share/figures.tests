import ./samples { delays, march, sample }

test "figures that were saved with delays load as rules that share" {
  old_delays =
    prayers.for_each(prayer => Delay { shortest: Int(prayer), longest: 30 + Int(prayer) })
  var saved = List<u8>()
  bytes.write_row(
    FiguresV1 { month: march, days: sample().days, delays: old_delays, notice: "Eid" },
    edit saved,
  )
  rules = prayers.for_each(prayer => delays(Int(prayer), 30 + Int(prayer)))
  expect bytes.read_row<Figures>(saved) == Figures { ..sample(), rules, notice: "Eid" }
}
