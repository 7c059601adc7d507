test "a time can be typed in any of the usual ways" {
  typed = each("18:05", "1805", "6:05", "06:05", "6.05", "605", "6:05pm", " 6:05 PM ")
  expect read(:maghrib, typed) == 18 * 60 + 5
}

test "the column decides between morning and afternoon" {
  expect read(:fajr, "5:30") == 5 * 60 + 30
  expect read(:dhuhr, "11:58") == 11 * 60 + 58
  expect read(:dhuhr, "12:10") == 12 * 60 + 10
  expect read(:dhuhr, "1:10") == 13 * 60 + 10
  expect read(:jumuah, "11:58") == 11 * 60 + 58
  expect read(:jumuah, "1:20") == 13 * 60 + 20
  expect read(:isha, "11:50") == 23 * 60 + 50
}

test "an Isha after midnight belongs to the day before" {
  expect read(:isha, each("00:20", "12:20", "12:20 am")) == 24 * 60 + 20
  expect read(:isha, "1:05") == 25 * 60 + 5
  expect text(24 * 60 + 20) == "00:20"
}

test "what isn't a time is refused" {
  typed = each("", "5", "5:3", "5:60", "24:00", "5:30:10", "-530", "+5:30", ":30", "five", "٥:٣٠")
  expect read(each(Mark.all), typed) is none
}

test "a time that's in the wrong half of the day is refused" {
  expect read(:fajr, each("17:30", "5:30 pm", "0:30 am")) is none
  expect read(:asr, "3:30 am") is none
}

test "every time reads back as it's shown" (mark: Mark) {
  for time in mark.first_hour * 60..mark.first_hour * 60 + 720 {
    expect read(mark, text(time)) == time
  }
}
