// Plays generated turns against the server, and against a plain record of what people have done.
import calls { ExportCall, Seen }
import server/scenarios { TestClient, anonymous, kill, start, wait }
import ../share/figures { Figures }
import ../share/samples { april, at, march, sample }
import ./approval { Proposal }
import ./main { play }
import ./months
import ./scenes {
  figures_of, fill, march_ready, meet_on, open_month, signed_in, type_in, withdrawal,
}
import ./visitors
import ./worksheets { TimeEdit }

with scenarios

// The turns are all about Dhuhr on the 9th. With so few times, people often guess each other's.
type DhuhrTime = Int where 12 * 60 + 10 <= it <= 12 * 60 + 12

type Action =
  | type_in(was: DhuhrTime, now: DhuhrTime)
  | open
  | approve
  | send_back
  | withdraw
  | withdraw_late

type Turn = in_march(Action) | in_april(Action) | restart | hold_the_ninth | end_march
type Turns = List<Turn> where it.size <= 20

// `opened` and `published` have the figures that the imam opened and approved. `late_withdrawal` is
// from a screen that has shown nothing since his first approval. `is_over` is about the 9th's
// Dhuhr.
data Record {
  typed: Figures,
  opened: Figures,
  on_his_screen: Seen<Proposal>,
  has_changed_since: Bool = false,
  published: Figures? = none,
  typed_when_approved: Figures? = none,
  approvals: Int = 0,
  late_withdrawal: ExportCall<()>? = none,
  is_over: Bool = false,
  has_ended: Bool = false,
}

// Once it has been held, the 9th's Dhuhr keeps the earliest time that was published.
fn Record.to_publish(self) -> Figures {
  var shown = copy @typed
  if @is_over and @published is some(current) { shown.days[8] = current.days[8] }
  shown
}

fn Record.take_turn(edit self, action: Action, staff: TestClient, imam: TestClient) {
  month = @typed.month
  match action {
    :type_in(was, now) => {
      saved = @typed.days[8].dhuhr
      change = TimeEdit { day: 8, mark: :dhuhr, was, now }
      is_saved = staff.post_call(Server.worksheets.set_times(month, [change])).status() == 200
      expect is_saved == (not @has_ended and (saved == was or saved == now))
      if is_saved and saved != now {
        @typed.days[8].dhuhr = now
        @has_changed_since = true
      }
    }
    :open => {
      @opened = @to_publish()
      @on_his_screen = open_month(imam, month)
      @has_changed_since = false
    }
    :approve => {
      is_approved = imam.post_call(Server.approval.approve(month, @on_his_screen)).status() == 200
      expect is_approved == not (@has_ended or @has_changed_since or @opened != @to_publish())
      if is_approved {
        @published = @opened
        @typed_when_approved = @typed
        @approvals += 1
        if @approvals == 1 { @late_withdrawal = withdrawal(imam, month) }
      }
    }
    :send_back => {
      sending = Server.approval.send_back(month, Seen.of(@on_his_screen.value.revision), "No")
      is_sent = imam.post_call(sending).status() == 200
      is_approved = @published is not none and @typed_when_approved == @typed
      expect is_sent == not (@has_ended or @has_changed_since or is_approved)
      if is_sent {
        expect staff.send(Server.months.one(month)).status is :sent_back
      }
    }
    :withdraw => {
      expect (imam.post_call(withdrawal(imam, month)).status() == 200) == not @has_ended
      if not @has_ended { @published = none }
    }
    :withdraw_late => {
      is_withdrawn = imam.post_call(@late_withdrawal else return).status() == 200
      expect is_withdrawn == (not @has_ended and (@approvals == 1 or @published is none))
      if is_withdrawn { @published = none }
    }
  }
}

fn record_of(imam: TestClient, figures: Figures) -> Record {
  Record { typed: figures, opened: figures, on_his_screen: open_month(imam, figures.month) }
}

test "whatever people do, the server agrees with a plain record of it" (turns: Turns) {
  set_time_limit(3m)
  play(() => {
    var (staff, imam) = march_ready()
    fill(staff, april)
    var records = [record_of(imam, sample(march)), record_of(imam, sample(april))]
    for turn in turns {
      match turn {
        :in_march(action) => records[0].take_turn(action, staff, imam)
        :in_april(action) => records[1].take_turn(action, staff, imam)
        :restart => {
          kill()
          start([])
        }
        :hold_the_ninth => if not records[0].is_over {
          (staff, imam) = meet_on(9, at(12, 31))
          records[0].is_over = true
        }
        :end_march => if not records[0].has_ended {
          wait(april.first_day().start_of_day() + 9h - Clock.now())
          (staff, imam) = (signed_in("maryam"), signed_in("yusuf"))
          records[0].is_over = true
          records[0].has_ended = true
        }
      }

      for record in records {
        month = record.typed.month
        expect figures_of(staff, month) == record.typed
        expect anonymous().send(Server.visitors.month(month)).timetable?.figures == record.published
      }
    }
  })
}
