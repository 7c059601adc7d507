// What the imam and staff see of each month.
import time { YearMonth }
import server/backend { Now, User }
import ../share/figures { Figures }
import ./access
import ./account
import ./state { Stamp, State }

// Who did something, and when by the mosque's clock.
pub data Byline { name: Text, when: Text }

pub data Month {
  figures: Figures,
  revision: Int,
  changed: Byline?,
  has_ended: Bool,
  may_edit: Bool,
}

export query one(user: User, db: State, now: Now, month: YearMonth) -> Month {
  worksheet = access.worksheet(db, user, month)
  has_ended = db.mosque.has_ended(month, now)
  Month {
    figures: worksheet.figures,
    revision: worksheet.revision,
    changed: worksheet.changed.map(stamp => byline(db, stamp)),
    has_ended,
    may_edit: access.duties(user).has(:edit_figures) and not has_ended,
  }
}

fn byline(db: State, stamp: Stamp) -> Byline {
  when = db.mosque.time_zone().format("%-d %B at %H:%M", stamp.at)
  Byline { name: account.name_of(db, stamp.user_id), when }
}
