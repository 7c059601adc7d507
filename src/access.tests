import calls { Edit, Seen }
import server/access_test { Customer }
import server/scenarios { TestClient, anonymous }
import server/two_worlds
import ../share/prayers { Prayer }
import ../share/samples { april, at, delays, march, period }
import ./approval
import ./main { play }
import ./months
import ./people
import ./scenes {
  approve_as_it_is, change_delay, figures_of, fill, invited, joined, march_ready, open_month,
  put_period, set_time, signed_in, staff_member, the_imam, withdraw_as_it_is,
}
import ./visitors
import ./worksheets

// This fails if a user can see or change what's another's, or use what's only for staff. It finds
// each export by itself. What's meant for everyone is listed here.
test "each route keeps users apart" with scenarios {
  set_time_limit(5m)
  access_test.run(play, set_up_users, [
    :shared("/_calls/account/join"),
    :shared("/_calls/reset/*"),
    :shared("/_calls/mosque/name"),
    :shared("/_calls/visitors/*"),
  ])
}

// The test above lets a `:shared` route send anything. This one plays a scene twice, changing only
// a secret, and fails if any route then sends an outsider something different.
test "only staff can tell what a member's email address is" with scenarios {
  set_time_limit(5m)
  two_worlds.run(play, worlds => {
    (admin, (bo, _)) = (signed_in("admin"), invited("bo"))
    _ = worlds.secretly_either(
      owner: admin,
      outsiders: [bo, anonymous()],
      () => admin.post_call(Server.people.invite("Ann", "ann@example.com", :member)),
      () => admin.post_call(Server.people.invite("Ann", "amy@example.com", :member)),
    )
    for outsider in [bo, anonymous()] { try_rules(outsider) }
  })
}

// This finds each route by itself, so it covers those that are added later.
test "no route tells an outsider that staff have begun a month, or that it was sent back"
    with scenarios {
  set_time_limit(5m)
  two_worlds.run(play, worlds => {
    (maryam, imam, (omar, _)) = (staff_member(), the_imam(), invited("omar"))
    _ = worlds.secretly(owner: maryam, outsiders: [omar, anonymous()], () => {
      _ = maryam.send(Server.worksheets.set_notice(march, Edit.of("", "Not approved")))
      imam.post_call(Server.approval.send_back(march, Seen.of(1), "No"))
    })

    for outsider in [omar, anonymous()] { try_rules(outsider) }
  })
}

// two_worlds can't make up a rule, so it's shown the requests that take one.
fn try_rules(outsider: TestClient) {
  (short, long) = (period(1, 8, :follows(10)), period(1, 9, :follows(10)))
  _ = outsider.post_call(Server.worksheets.add_period(march, :fajr, short))
  _ = outsider.post_call(Server.worksheets.alter_period(march, :fajr, 0, Edit.of(short, long)))
  _ = outsider.post_call(Server.worksheets.remove_period(march, :fajr, Seen.of(long)))
  _ = outsider.post_call(
    Server.worksheets.set_rule(march, :asr, Edit.of(delays(15, 50), :follows(5)))
  )
}

// two_worlds runs out of memory on a whole month of figures, so this compares the replies itself.
test "outsiders can't tell what staff have typed since the imam's approval" with scenarios {
  play(() => {
    (maryam, imam) = march_ready()
    approve_as_it_is(imam)
    outsider = if each(true, false) { anonymous() } else { invited("omar").0 }
    before = all_about_months(outsider)
    expect before[0].contains("gathering")

    fill(maryam, april)
    change_delay(maryam, :dhuhr, 45, 60)
    put_period(maryam, :isha, period(1, 9, :follows(10)))
    set_time(maryam, 5, :jumuah, at(13, 20))
    _ = maryam.send(Server.worksheets.set_notice(march, Edit.of("", "Not approved")))
    expect all_about_months(outsider) == before
  })
}

fn all_about_months(viewer: TestClient) -> List<Text> {
  replies = [
    viewer.post_call(Server.visitors.this_day()),
    viewer.post_call(Server.visitors.month(march)),
    viewer.post_call(Server.visitors.month(april)),
    viewer.post_call(Server.months.overview()),
    viewer.post_call(Server.months.one(march)),
    viewer.post_call(Server.months.one(april)),
  ]

  replies.map(reply => copy reply.body)
}

// List what a lower role may use after `except`, so that a route that's added later is refused too.
const only_for_admins = """
  /_calls/people/* except /_calls/people/list /_calls/people/invite /_calls/people/withdraw
  /_calls/people/set_disabled
  """

// This is called for each of two users, on one server. If the test can't make an export work, it
// prints a line to add here, and a release waits for that.
fn set_up_users(name: Str) -> Customer {
  (user, signed_out, admin) = (joined(name), joined("old-{name}"), signed_in("admin"))
  expect signed_out.post("/_calls/sign_out", "").status() == 204
  ((clerk, _), (leaver, leaver_id)) =
    (invited("clerk-{name}", :staff), invited("left-{name}", :staff))
  (imam, _) = invited("imam-{name}", :imam)

  // A request that works once is only tried as people whom the set-up has finished with.
  ((typist, _), (judge, _)) = (invited("typist-{name}", :staff), invited("judge-{name}", :imam))
  work_on_march(typist, judge, name)
  Customer {
    people: [user],
    staff: [copy admin, copy clerk, copy imam, typist, judge],  // They may see every user's data.
    staff_only: [
      "/_calls/approval/*", "/_calls/months/*", "/_calls/people/*", "/_calls/worksheets/*",
      "/_calls/mosque/details", "/_calls/mosque/zones", "/_calls/mosque/update",
    ],
    refused: [
      (signed_out, "/_calls/account/my_name"),
      (copy clerk, only_for_admins),
      (clerk, "/_calls/approval/*"),
      (copy admin, "/_calls/approval/*"),
      (imam, "/_calls/worksheets/*"),
    ],
    leavers: [(leaver, admin.new_call(Server.people.set_disabled(leaver_id, true)))],
  }
}

// The test can't make up a month, so this shows it one request for each route that takes one.
fn work_on_march(clerk: TestClient, imam: TestClient, name: Str) {
  fill(clerk)
  for prayer in Prayer.all { change_delay(clerk, prayer, 3, 50) }
  (short, long) = (period(1, 8, :follows(10)), period(1, 9, :follows(10)))
  put_period(clerk, :fajr, short)
  _ = clerk.send(Server.worksheets.alter_period(march, :fajr, 0, Edit.of(short, long)))
  clerk.send(Server.worksheets.remove_period(march, :fajr, Seen.of(long)))
  for minute in [11, 10] { set_time(clerk, 9, :dhuhr, at(12, minute)) }
  for time in [some(at(13, 20)), none] { set_time(clerk, 5, :jumuah, time) }
  _ = clerk.send(
    Server.worksheets.set_notice(march, Edit.of(figures_of(clerk).notice, "By {name}"))
  )
  imam.send(
    Server.approval.send_back(march, Seen.of(open_month(imam).value.revision), "For {name}")
  )
  approve_as_it_is(imam)
  withdraw_as_it_is(imam)
  approve_as_it_is(imam)
  _ = clerk.send(Server.visitors.month(march))
}
