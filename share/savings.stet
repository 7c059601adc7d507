// Suggests the slightly longer delays that would save a change.
import ./figures { Delay, Figures, Period, max_delay }
import ./past { Past }
import ./planner
import ./prayers { Prayer }
import ./timetable { Precedent }

// A slightly longer delay, and the fewer changes that would then be still to come. It's for the
// period `scope`, or else for the month's rule.
pub data Saving { scope: Period? = none, longest: Int, changes: Int }

const most_extra_minutes = 10

// Each is worked out with the prayer's other delays left as they are.
pub fn for_prayer(in_force: Figures, prayer: Prayer, past: Past) -> List<Saving> {
  changes_now = changes_to_come(in_force, past, prayer) else return []
  in_force.scopes(prayer).filter_map(scope => {
    :shares(delay) = (scope?.rule else in_force.rules.get(prayer)) else return none
    for longest in delay.longest + 1..=min(delay.longest + most_extra_minutes, max_delay) {
      tried = with_delay(in_force, prayer, scope, Delay { ..delay, longest })
      changes = try changes_to_come(tried, past, prayer)
      if changes < changes_now { return some(Saving { scope, longest, changes }) }
    }

    none
  })
}

fn with_delay(in_force: Figures, prayer: Prayer, scope: Period?, delay: Delay) -> Figures {
  period = scope else return in_force.with_rule(prayer, :shares(delay))
  in_force.without_period(prayer, period)
    .with_period(prayer, Period { ..period, rule: :shares(delay) })
}

fn changes_to_come(in_force: Figures, past: Past, prayer: Prayer) -> Int? {
  planned = try timetable.plan_prayer(in_force, prayer, Precedent {}, past)
  planner.changes(planned) - planner.changes(past.held_gatherings(prayer))
}
