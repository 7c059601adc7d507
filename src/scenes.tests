// What the scenes share. A helper goes here once a second file needs it, so that no scene file
// imports another. main.tests has `play`, and share/samples.tests has the figures.
//
// `Server.FILE.NAME(…)` makes the call that the page would. A client's `send` sends it and returns
// the result, or fails as it would on the page. `post_call` returns the whole reply.
//
// A `date` counts from 1, and is in March 2027 unless a month is given.
import calls { Edit, ExportCall, Seen }
import test_tabs { BrowserTab, css, open_tab }
import time { YearMonth }
import server/scenarios {
  Checkpoint, Reply, TestClient, anonymous, as_user, becomes_true, checkpoint, last_as_reply, wait,
}
import ../share/clock { Minute }
import ../share/figures { Figures, Period, Rule }
import ../share/gathering { Gathering }
import ../share/joining { anyone_may_join }
import ../share/prayers { ByPrayer, Mark, Prayer, daily_marks }
import ../share/samples { delays, march, runs_in_words, sample, steady }
import ../share/timetable { Timetable }
import ./account
import ./approval { Edition, Proposal }
import ./months
import ./mosque
import ./people
import ./reset
import ./roles { Role }
import ./visitors
import ./worksheets { TimeEdit }

// People

// The settings in `play` add an admin, who is `signed_in("admin")`.
pub fn signed_in(name: Str) -> TestClient {
  signing_in = Server.account.sign_in("{name}@example.com", "a-password")
  as_user(name).with_login(anonymous().post_call(signing_in))
}

pub fn joined(name: Str) -> TestClient {
  if not anyone_may_join { return invited(name).0 }
  since = checkpoint()
  _ = post_join(name, none)
  as_user(name).with_login(post_join(name, mailed_code(name, since)))
}

pub fn post_join(name: Str, code: Text?) -> Reply {
  anonymous().post_call(Server.account.join(name, "{name}@example.com", "a-password", code))
}

// Returns the code in the newest mail to them, which starts with that or with a link that ends in
// it.
pub fn mailed_code(name: Str, since: Checkpoint) -> Text {
  to_them: Text = "MAIL {name.lower_ascii()}@example.com"
  expect becomes_true(20s, () => not since.outgoing_calls(to_them).is_empty())
  line = copy last_as_reply(since.outgoing_calls(to_them)).body.lines()[0]
  Text(line.cut('#').1 else line)
}

// Returns someone whom the admin has invited, and their account's id.
pub fn invited(name: Str, role: Role = :member) -> (TestClient, Text) {
  (admin, since) = (signed_in("admin"), checkpoint())
  admin.send(Server.people.invite(name, "{name}@example.com", role))
  anonymous().send(Server.reset.set_password(mailed_code(name, since), "a-password"))
  (signed_in(name), id_of(admin, name))
}

pub fn id_of(staff: TestClient, name: Str) -> Text {
  everyone = staff.send(Server.people.list())
  copy (everyone.first_where(it => it.email == "{name}@example.com") else panic("not listed")).id
}

pub fn staff_member(name: Str = "maryam") -> TestClient { invited(name, :staff).0 }

pub fn the_imam() -> TestClient { invited("yusuf", :imam).0 }

// Where a scene begins

// A member of staff who has typed in the sample for March, and the imam.
pub fn march_ready() -> (TestClient, TestClient) {
  maryam = staff_member()
  fill(maryam)
  (maryam, the_imam())
}

// Publishes a March whose days are all the same.
pub fn publish_march(shortest_dhuhr_delay: Int = 15) {
  maryam = staff_member()
  type_in(maryam, steady())
  change_delay(maryam, :dhuhr, shortest_dhuhr_delay, 60)
  approve_as_it_is(the_imam())
}

// Time

pub fn wait_until(date: Int, minute: Int) {
  wait(march.first_day().with_day(date).start_of_day() + 1m * minute - Clock.now())
}

// Waits until that time in March, when a member of staff and the imam sign in.
pub fn meet_on(date: Int, minute: Int) -> (TestClient, TestClient) {
  wait_until(date, minute)
  (signed_in("maryam"), signed_in("yusuf"))
}

pub fn set_zone(zone: Str) {
  admin = signed_in("admin")
  was = admin.send(Server.mosque.details())
  _ = admin.send(Server.mosque.update(Edit.of(was, mosque.Details { ..was, zone })))
}

// What staff do

pub fn figures_of(viewer: TestClient, month: YearMonth = march) -> Figures {
  copy viewer.send(Server.months.one(month)).figures
}

// Types in the whole of the sample month.
pub fn fill(staff: TestClient, month: YearMonth = march) { type_in(staff, sample(month)) }

// Types a month's earliest times. If the month isn't blank, `over` has what it holds.
pub fn type_in(staff: TestClient, typed: Figures, over: Figures? = none) {
  var edits = List<TimeEdit>()
  for day, times in typed.days {
    for mark in daily_marks {
      edits.push(TimeEdit { day, mark, was: over?.days[day].get(mark), now: times.get(mark) })
    }
  }

  staff.send(Server.worksheets.set_times(typed.month, edits))
}

// Sets one time in March, whatever it was.
pub fn set_time(staff: TestClient, date: Int, mark: Mark, now: Minute?) {
  was = figures_of(staff).days[date - 1].get(mark)
  staff.send(Server.worksheets.set_times(march, [TimeEdit { day: date - 1, mark, was, now }]))
}

// Gives those Fridays in March this Jumu'ah time, or clears theirs.
pub fn set_jumuah(staff: TestClient, dates: [Int], time: Minute?) {
  for date in dates { set_time(staff, date, :jumuah, time) }
}

pub fn change_delay(staff: TestClient, prayer: Prayer, shortest: Int, longest: Int) {
  change_rule(staff, prayer, delays(shortest, longest))
}

pub fn change_rule(staff: TestClient, prayer: Prayer, rule: Rule) {
  change = Edit.of(figures_of(staff).rules.get(prayer), rule)
  _ = staff.send(Server.worksheets.set_rule(march, prayer, change))
}

pub fn put_period(staff: TestClient, prayer: Prayer, added: Period, month: YearMonth = march) {
  staff.send(Server.worksheets.add_period(month, prayer, added))
}

// What the imam does

pub fn open_month(viewer: TestClient, month: YearMonth = march) -> Seen<Proposal> {
  Seen.of(viewer.send(Server.months.one(month)).proposal else panic("it isn't ready"))
}

pub fn approve_as_it_is(imam: TestClient, month: YearMonth = march) {
  imam.send(Server.approval.approve(month, open_month(imam, month)))
}

// The call that Withdraw would make from a page that's opened now.
pub fn withdrawal(viewer: TestClient, month: YearMonth = march) -> ExportCall<()> {
  edition = viewer.send(Server.months.one(month)).published?.edition else Edition {}
  Server.approval.withdraw(month, Seen.of(edition))
}

pub fn withdraw_as_it_is(imam: TestClient) { imam.send(withdrawal(imam)) }

// Why he can't approve, once the 9th's Dhuhr has no quarter hour left.
pub const ninth_has_passed = "On 9 March, Dhuhr's window has no quarter hour that hasn't already passed. Change the figures, or wait until that gathering has been held as it's published."

// What's published

pub fn published(viewer: TestClient, month: YearMonth = march) -> ByPrayer<List<Gathering>>? {
  viewer.send(Server.months.one(month)).published?.timetable.gatherings
}

pub fn visitors_march() -> Timetable {
  anonymous().send(Server.visitors.month(march)).timetable else panic("it isn't published")
}

pub fn published_runs(prayer: Prayer) -> List<Text> {
  runs_in_words(visitors_march().gatherings.get(prayer))
}

// What visitors' timetable gives on those dates in March.
pub fn published_times(prayer: Prayer, dates: [Int]) -> List<Text> {
  month = visitors_march()
  dates.map(date => clock.text(month.time_of(prayer, date - 1) else panic("no such day")))
}

// The pages of the imam and staff

pub const march_address = "/months/2027-03"
pub const times_address = "/months/2027-03?tab=times"
pub const jumuah_address = "/months/2027-03?tab=jumuah"
pub const runs_address = "/months/2027-03?tab=runs"
pub const preview_address = "/months/2027-03?tab=preview"

pub fn sign_in_by_form(tab: BrowserTab, name: Str, password: Str) {
  tab.type("Email", "{name}@example.com")
  tab.type("Password", password)
  tab.click("Sign in")
}

pub fn approve_by_page(tab: BrowserTab) {
  tab.click("Approve March 2027")
  tab.click("Approve and publish")
}

pub fn status_in(tab: BrowserTab) -> Text { tab.texts(css(".standing .badge")).join("") }

// The runs that are listed under a prayer's chart.
pub fn charted_runs(tab: BrowserTab, prayer: Prayer) -> List<Text> {
  tab.texts(css("#prayer-{prayer.name} .runs li"))
}

pub fn doubts_in(tab: BrowserTab) -> List<Text> {
  if tab.count(css(".doubts details:not([open])")) > 0 { tab.click(css(".doubts summary")) }
  tab.texts(css(".doubts li"))
}

// Visitors' pages

pub const timetable_address = "/timetable/2027-03"

// The tab is closed, or it would keep refreshing through the days that a scene waits.
fn visitor_reads(address: Str, selector: Str) -> List<Text> {
  tab = open_tab(address)
  texts = tab.texts(css(selector))
  tab.close()
  texts
}

// What today's page has at that time.
pub fn today_at(date: Int, minute: Int, selector: Str) -> List<Text> {
  wait_until(date, minute)
  visitor_reads("/", selector)
}

// What the timetable's page says of the prayers that follow.
pub fn following_key() -> List<Text> {
  visitor_reads(timetable_address, ".following-key span:not(.muted)")
}

// The days on which the timetable's page marks that prayer.
pub fn marked_days(prayer: Prayer) -> List<Text> {
  visitor_reads(timetable_address, "tr:has(> :nth-last-child({6 - Int(prayer.start)}) mark) .date")
}
