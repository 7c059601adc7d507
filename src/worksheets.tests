import tasks
import server/scenarios { TestClient, anonymous, kill, start, wait }
import ../share/samples { april, at, delays, march, period, ramadan, sample }
import ./main { play }
import ./scenes {
  change_delay, figures_of, fill, invited, put_period, set_jumuah, set_time, set_zone, signed_in,
  staff_member,
}

with scenarios

fn first_fajr(now: Minute, day: Int = 0) -> TimeEdit {
  TimeEdit { day, mark: :fajr, was: none, now }
}

test "what staff type is still there after a restart" {
  play(() => {
    maryam = staff_member()
    fill(maryam)
    kill()
    start([])
    expect figures_of(maryam) == sample()
  })
}

test "a new month starts with the delays of the latest one before it" {
  play(() => {
    maryam = staff_member()
    change_delay(maryam, :asr, 20, 35)
    expect figures_of(maryam, april).rules.asr == delays(20, 35)
    expect figures_of(maryam, YearMonth { year: 2027, month: 2 }).rules == figures.usual_rules
  })
}

// The dates that have Jumu'ah, with their times.
fn jumuahs_in(viewer: TestClient, month: YearMonth) -> List<(Int, Int)> {
  days = figures_of(viewer, month).days
  List
    .filled_by(days.size, day => days[day].jumuah.map(time => (day + 1, Int(time))))
    .filter_map(it => it)
}

test "each of a new month's Fridays starts with what the last Friday has in the month before" {
  play(() => {
    maryam = staff_member()
    june = YearMonth { year: 2027, month: 6 }
    set_jumuah(maryam, [19], at(13, 20))
    expect jumuahs_in(maryam, april).is_empty()
    set_jumuah(maryam, [26], at(13, 45))
    expect jumuahs_in(maryam, june) == [4, 11, 18, 25].map(date => (date, at(13, 45)))
    expect jumuahs_in(maryam, YearMonth { year: 2027, month: 2 }).is_empty()

    // Once April is begun, it keeps its own, and June goes by its last day.
    fill(maryam, april)
    set_jumuah(maryam, [26], at(14, 0))
    expect jumuahs_in(maryam, april) == [2, 9, 16, 23, 30].map(date => (date, at(13, 45)))
    cleared = TimeEdit { day: 29, mark: :jumuah, was: at(13, 45), now: none }
    maryam.send(Server.worksheets.set_times(april, [cleared]))
    expect jumuahs_in(maryam, june).is_empty()
  })
}

test "people typing at once keep all their cells, and only one gets a cell they share" {
  play(() => {
    simulate(only: [], () => {
      staff = ["ali", "bilal", "hana"].map(name => staff_member(name))
      replies = tasks.map_index(3, i => {
        staff[i].send(Server.worksheets.set_times(march, [first_fajr(at(5, i), day: i + 1)]))
        staff[i].post_call(Server.worksheets.set_times(march, [first_fajr(at(4, i))]))
      })

      winner = replies.find_where(reply => reply.status() == 200) else panic("nobody saved")
      expect replies.count(reply => reply.contains("Someone else has just set Fajr on 1 March"))
        == 2
      expect figures_of(staff[0]).days[..4].map(day => day.fajr else 0)
        == [at(4, winner), at(5, 0), at(5, 1), at(5, 2)]
    })
  })
}

test "a Friday is given a Jumu'ah time to the minute, which lasts through a restart until it's cleared" {
  play(() => {
    maryam = staff_member()
    fill(maryam)
    set_jumuah(maryam, [12], at(13, 22))
    kill()
    start([])
    expect figures_of(maryam) == samples.with_jumuah([12], at(13, 22))
    set_jumuah(maryam, [12], none)
    expect figures_of(maryam) == sample()
  })
}

test "only a Friday has Jumu'ah, and only in the hours that Dhuhr's column takes" {
  play(() => {
    maryam = staff_member()
    (date, time, reason) = each(
      (4, at(13, 20), "There's no Jumu'ah on 4 March, which isn't a Friday."),
      (6, at(13, 20), "There's no Jumu'ah on 6 March, which isn't a Friday."),
      (5, at(1, 20), "Jumu'ah on 5 March can't be at 01:20."),
    )
    expect set_jumuah(maryam, [date], time) fails e and e.message == reason
  })
}

test "of people who give one Friday a time at once, only one is saved" {
  play(() => {
    simulate(only: [], () => {
      staff = ["ali", "bilal", "hana"].map(name => staff_member(name))
      replies = tasks.map_index(3, i => {
        change = TimeEdit { day: 4, mark: :jumuah, was: none, now: at(13, i) }
        staff[i].post_call(Server.worksheets.set_times(march, [change]))
      })

      winner = replies.find_where(reply => reply.status() == 200) else panic("nobody saved")
      expect replies.count(reply => reply.contains("Someone else has just set Jumu")) == 2
      expect figures_of(staff[0]).days[4].jumuah == at(13, winner)
    })
  })
}

test "a delay from a form that's out of date doesn't undo a colleague's" {
  play(() => {
    maryam = staff_member()
    stale = Edit.of(figures_of(maryam).rules.isha, delays(0, 30))
    change_delay(signed_in("admin"), :isha, 20, 40)
    expect maryam.send(Server.worksheets.set_rule(march, :isha, stale)) fails _
    expect figures_of(maryam).rules.isha == delays(20, 40)
  })
}

test "a notice from a form that's out of date doesn't undo a colleague's" {
  play(() => {
    maryam = staff_member()
    _ = signed_in("admin")
      .send(Server.worksheets.set_notice(march, Edit.of("", "Eid is on the 10th")))
    expect maryam.send(Server.worksheets.set_notice(march, Edit.of("", "No parking"))) fails e
      and e.code == "changed_elsewhere"
    expect figures_of(maryam).notice == "Eid is on the 10th"
  })
}

test "one bad cell stops the whole of a save" {
  play(() => {
    maryam = staff_member()
    (bad, reason) = each(
      (first_fajr(at(5, 0), day: 30), "April 2027 has no such day."),
      (first_fajr(at(5, 0), day: -1), "April 2027 has no such day."),
      (first_fajr(at(17, 0), day: 1), "Fajr on 2 April can't be at 17:00."),
    )
    expect maryam.send(Server.worksheets.set_times(april, [first_fajr(at(5, 0)), bad])) fails e
      and e.message == reason
    expect figures_of(maryam, april).days[0].fajr is none
  })
}

test "a month ends at midnight by the mosque's clock" {
  play(() => {
    set_zone("Asia/Dhaka")

    // It's 15:00 on 1 March in Dhaka, so this is two minutes before April.
    wait(24h * 30 + 8h + 58m)
    maryam = staff_member()
    set_time(maryam, 31, :isha, at(19, 30))
    wait(2m)
    expect set_time(maryam, 31, :isha, at(19, 31)) fails e
      and e.message == "March 2027 has ended, so it can't be changed."
  })
}

test "nobody but staff can change the figures, and outsiders can't see them" {
  play(() => {
    (imam, member) = (invited("yusuf", :imam).0, invited("omar").0)
    delay = Edit.of(figures.usual_rules.asr, delays(0, 20))
    put_period(staff_member(), :fajr, ramadan)
    for person in [imam, copy member, anonymous()] {
      replies = [
        person.post_call(Server.worksheets.set_times(march, [first_fajr(at(5, 0))])),
        person.post_call(Server.worksheets.set_rule(march, :asr, delay)),
        person.post_call(Server.worksheets.set_notice(march, Edit.of("", "Closed"))),
        person.post_call(Server.worksheets.add_period(march, :isha, ramadan)),
        person.post_call(
          Server.worksheets.alter_period(
            march,
            :fajr,
            0,
            Edit.of(ramadan, period(1, 8, :follows(5))),
          )
        ),
        person.post_call(Server.worksheets.remove_period(march, :fajr, Seen.of(ramadan))),
      ]
      expect replies.all(reply => reply.status() is 401 | 403)
    }

    expect figures_of(member) fails e and e.kind is :forbidden
    expect figures_of(anonymous()) fails e and e.kind is :signed_out
  })
}
