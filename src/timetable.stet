// The days on which an office is open, and those on which it marries.
import time { Date }
import ./calendar { Day, End, end_of_calendar, first_day }

pub table Weekday | short_name: Str {
  monday          | "Mon"
  tuesday         | "Tue"
  wednesday       | "Wed"
  thursday        | "Thu"
  friday          | "Fri"
  saturday        | "Sat"
  sunday          | "Sun"
}

pub Weekday is Shown {
  fn text(self) -> Text { @short_name }
}

pub Weekday is FromText {
  misfit = "must be Mon, Tue, Wed, Thu, Fri, Sat or Sun"

  fn read(text: Str) -> Weekday? {
    try Weekday.all.first_where(weekday => weekday.short_name == text)
  }
}

pub type Weekdays = List<Weekday> where not it.is_empty(), "needs at least one weekday"

pub fn weekday_of(day: Day) -> Weekday {
  claim Int(result) + 1 == Date.from_day_number(day).weekday()

  Weekday.all[(day + 3).floor_mod(7)]  // Day 0 was a Thursday.
}

pub data Timetable { open: Days = Days {}, ceremonies: Days = Days {} }

pub fn Timetable.never_closed(self) -> Timetable {
  Timetable {
    open: Days { weekdays: @open.weekdays },
    ceremonies: Days { weekdays: @ceremonies.weekdays },
  }
}

// Every day that falls on one of the weekdays, and isn't closed.
pub data Days { weekdays: List<Weekday> = Weekday.all, closed: Set<Day> = Set() }

// The weekdays are kept in order from Monday, and without repeats.
pub fn Days.new(weekdays: [Weekday], closed: [Date]) -> Days {
  claim result.are_just(weekdays, closed)

  Days {
    weekdays: Weekday.all.filter(weekday => weekdays.has(weekday)),
    closed: Set.of(closed.map(date => date.day_number())),
  }
}

// True if these are the days that an office means by its lists. It goes by std's weekdays.
pub spec fn Days.are_just(self, weekdays: [Weekday], closed: [Date]) -> Bool {
  every date: Date {
    @has(date.day_number())
      == ((any weekday in weekdays { Int(weekday) + 1 == date.weekday() }) and not closed.has(date))
  }
}

pub fn Days.has(self, day: Day) -> Bool { @weekdays.has(weekday_of(day)) and not @closed.has(day) }

pub fn Days.has_every_weekday(self) -> Bool {
  claim result == every weekday: Weekday { @weekdays.has(weekday) }

  Weekday.all.all(weekday => @weekdays.has(weekday))
}

// Returns the closed days from `start` on, and before `end`, that fall on one of the weekdays.
pub fn Days.closed_within(self, start: End, end: End) -> List<Day> {
  claim every day: Day {
    result.has(day) == (start <= day < end and @weekdays.has(weekday_of(day)) and @closed.has(day))
  }

  @closed.keys().filter(day => start <= day < end and @weekdays.has(weekday_of(day))).sorted()
}

// Returns the first of these days from `start` on, or the end of the calendar if there's none.
pub fn Days.first_from(self, start: End) -> End {
  claim start <= result and (result == end_of_calendar or @has(result))
  claim every day: Day {
    if start <= day and @has(day) { result <= day }
  }

  var day = start
  while day < end_of_calendar and not @has(day) { day += 1 }

  day
}

// Returns the last of these days through `deadline`, or the day before the calendar if there's
// none.
pub fn Days.last_through(self, deadline: Day) -> Int {
  claim first_day - 1 <= result <= deadline and (result < first_day or @has(result))
  claim every day: Day {
    if day <= deadline and @has(day) { day <= result }
  }

  var day: Int = deadline
  while day >= first_day and not @has(day) { day -= 1 }

  day
}
