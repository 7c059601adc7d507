// A gathering, as worshippers remember it.
import ./clock

// It's at a shared quarter hour, or so many minutes after its prayer's earliest time. A day is a
// change just when this differs from the day before's, whatever the clock times are.
pub type Gathering = shared(Int) | following(Int)

// "05:15", or "10 minutes after it begins"
pub fn Gathering.text(self) -> Text {
  match self {
    :shared(time) => clock.text(time)
    :following(minutes) => "{minutes.with_noun("minute", "minutes")} after it begins"
  }
}

expect Gathering.following(1).text() == "1 minute after it begins"
