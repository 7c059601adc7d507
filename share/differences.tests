import ./samples { at, delays, period, planned, sample, sharing, with_jumuah }

test "each figure that differs gets a line" {
  var changed = sample().with_rule(:asr, delays(15, 55))
  changed.notice = "Eid prayer is at 08:00"
  changed.days[8].fajr = at(4, 43)
  changed.days[30].sunrise = none
  expect in_figures(sample(), sample()).is_empty()
  expect in_figures(sample(), changed) == [
    "Asr's delay: 15–50 → 15–55 minutes",
    "Notice: “Eid prayer is at 08:00”",
    "Fajr on 9 March: 04:44 → 04:43",
    "Sunrise on 31 March: 05:45 → blank",
  ]
  expect in_figures(changed, sample())[1] == "The notice is removed"
}

test "a rule that follows, or used to, is put in words" {
  following = sample().with_rule(:maghrib, :follows(5))
  expect in_figures(sample(), following) == [
    "Maghrib's rule: shares quarter hours, 3 to 20 minutes after it begins → follows its start by 5 minutes",
  ]
  expect in_figures(following, sample().with_rule(:maghrib, :follows(1)))
    == ["Maghrib's rule: follows its start by 5 minutes → follows its start by 1 minute"]
}

test "periods that are added, altered and removed are listed" {
  was = sample()
    .with_period(:fajr, period(1, 9, :follows(10)))
    .with_period(:fajr, period(12, 12, :follows(5)))
    .with_period(:isha, period(1, 9, :follows(5)))
  now = sample()
    .with_period(:fajr, period(1, 9, delays(10, 30)))
    .with_period(:fajr, period(12, 13, :follows(5)))
    .with_period(:isha, period(1, 9, :follows(5)))
  expect in_figures(was, now) == [
    "Fajr's period on 1–9 March: follows its start by 10 minutes → shares quarter hours, 10 to 30 minutes after it begins",
    "Fajr's period on 12 March is removed",
    "Fajr's period on 12–13 March is added: follows its start by 5 minutes",
  ]
}

test "Jumu'ah times that are added, moved and cleared are listed" {
  expect in_figures(with_jumuah([12, 19], at(13, 20)), with_jumuah([5, 12], at(13, 30))) == [
    "Jumu'ah on 5 March: blank → 13:30",
    "Jumu'ah on 12 March: 13:20 → 13:30",
    "Jumu'ah on 19 March: 13:20 → blank",
  ]
}

test "a gathering that begins to follow is listed, even at the same clock time" {
  expect in_gatherings(planned(sample()), planned(sample().with_rule(:dhuhr, :follows(20))))
    == ["Dhuhr, 1–31 March: 12:30 → 20 minutes after it begins"]
}

test "a following gathering moves with a corrected earliest time" {
  was = sample().with_rule(:maghrib, :follows(5))
  var now = copy was
  now.days[8].maghrib = at(17, 55)
  expect in_gatherings(planned(was), planned(now)) == ["Maghrib, 9 March: 17:58 → 18:00"]
}

test "gatherings that move are grouped by their dates" {
  was = planned(sample())
  var now = copy was
  now.gatherings.fajr[15] = :shared(at(4, 45))
  now.gatherings.asr = sharing(31, at(16, 15))
  expect in_gatherings(was, now) == [
    "Fajr, 16 March: 05:15 → 04:45",
    "Asr, 1–26 March: 16:00 → 16:15",
    "Asr, 27–31 March: 16:30 → 16:15",
  ]
}

test "a Jumu'ah that's added, moved or cleared moves that Friday's gathering" {
  (was, now) = (with_jumuah([12, 19], at(13, 20)), with_jumuah([5, 12], at(12, 30)))
  expect in_gatherings(planned(was), planned(now)) == [
    "Friday 5 March: Dhuhr at 12:30 → Jumu'ah at 12:30",
    "Friday 12 March: Jumu'ah at 13:20 → Jumu'ah at 12:30",
    "Friday 19 March: Jumu'ah at 13:20 → Dhuhr at 12:30",
  ]
}
