// The five prayers, and the times that mark out a day.

pub table Prayer | title: Str | arabic: Str | start: Mark {
  fajr           | "Fajr"     | "الفجر"     | :fajr
  dhuhr          | "Dhuhr"    | "الظهر"     | :dhuhr
  asr            | "Asr"      | "العصر"     | :asr
  maghrib        | "Maghrib"  | "المغرب"    | :maghrib
  isha           | "Isha"     | "العشاء"    | :isha
}

// The times that staff type for a day. Each falls within twelve hours of its `first_hour`, so that
// 2:15 needs no am or pm. Far from the equator, Maghrib and Isha can come after midnight.
pub table Mark | title: Str | first_hour: Int {
  fajr         | "Fajr"     | 0
  sunrise      | "Sunrise"  | 0
  dhuhr        | "Dhuhr"    | 9
  asr          | "Asr"      | 12
  maghrib      | "Maghrib"  | 13
  isha         | "Isha"     | 15
  jumuah       | "Jumu'ah"  | 9
}

// The columns of a printed timetable, which every day has. Jumu'ah is a gathering, and only
// Friday's.
pub const daily_marks: List<Mark> = Mark.all.filter(mark => mark is not :jumuah)

// The prayer that a column goes with.
pub table Mark.prayer(self) -> Prayer {
  :fajr or :sunrise => :fajr
  :dhuhr or :jumuah => :dhuhr
  :asr              => :asr
  :maghrib          => :maghrib
  :isha             => :isha
}

// On a Friday, Jumu'ah may take Dhuhr's place. A `Call` says whether it does.
pub fn Prayer.title_if(self, is_jumuah: Bool) -> Text {
  if is_jumuah { Mark.jumuah.title } else { @title }
}

pub fn Prayer.arabic_if(self, is_jumuah: Bool) -> Text {
  if is_jumuah { "الجمعة" } else { @arabic }
}

pub data ByPrayer<T> { fajr: T, dhuhr: T, asr: T, maghrib: T, isha: T }

pub fn ByPrayer.get(self, prayer: Prayer) -> edit T {
  match prayer {
    :fajr => @fajr
    :dhuhr => @dhuhr
    :asr => @asr
    :maghrib => @maghrib
    :isha => @isha
  }
}

pub fn for_each<T>(value_for: fn(Prayer) -> T) -> ByPrayer<T> {
  ByPrayer {
    fajr: value_for(:fajr),
    dhuhr: value_for(:dhuhr),
    asr: value_for(:asr),
    maghrib: value_for(:maghrib),
    isha: value_for(:isha),
  }
}
