// A gathering, as worshippers remember it.
import ./clock
import ./figures { DelayMinutes }

// It's at a shared quarter hour, or so many minutes after its prayer's earliest time. A day is a
// change just when this differs from the day before's, whatever the clock times are.
pub type Gathering = shared(Int) | following(DelayMinutes)

pub fn Gathering.follows_by(self) -> DelayMinutes? {
  if self is :following(minutes) { minutes } else { none }
}

// "05:15", or "10 minutes after it begins"
pub fn Gathering.text(self) -> Text {
  match self {
    :shared(time) => clock.text(time)
    :following(minutes) => "{minutes.with_noun("minute", "minutes")} after it begins"
  }
}

// What people are called to for one prayer on one day. That's its gathering's clock time, unless
// Jumu'ah takes Dhuhr's place. Whatever shows or names that time takes both parts from here.
pub data Call { time: Int, is_jumuah: Bool }

expect Gathering.following(1).text() == "1 minute after it begins"
