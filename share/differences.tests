import ./samples { at, no_precedents, sample, sharing }

test "each figure that differs gets a line" {
  var changed = sample().with_delay(:asr, Delay { shortest: 15, longest: 55 })
  changed.notice = "Eid prayer is at 08:00"
  changed.days[8].fajr = at(4, 43)
  changed.days[30].sunrise = none
  expect in_figures(sample(), sample()).is_empty()
  expect in_figures(sample(), changed) == [
    "Asr's delay: 15–50 → 15–55 minutes",
    "Notice: “Eid prayer is at 08:00”",
    "Fajr on 9 March: 04:44 → 04:43",
    "Sunrise on 31 March: 05:45 → blank",
  ]
  expect in_figures(changed, sample())[1] == "The notice is removed"
}

test "gatherings that move are grouped by their dates" {
  was = timetable.plan(sample(), no_precedents) else panic("the sample is complete")
  var now = copy was
  now.gatherings.fajr[15] = :shared(at(4, 45))
  now.gatherings.asr = sharing(31, at(16, 15))
  expect in_gatherings(was, now) == [
    "Fajr, 16 March: 05:15 → 04:45",
    "Asr, 1–26 March: 16:00 → 16:15",
    "Asr, 27–31 March: 16:30 → 16:15",
  ]
}
