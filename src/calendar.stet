// Days, and the periods for which a paper is valid or a couple has to wait.
part proofs/calendar

import time { Date }

// The rules count in day numbers. Dates are for what comes in and goes out.
pub type Day = time.DayNumber

pub const first_day = -719_528  // 0000-01-01
pub const last_day = 2_932_896  // 9999-12-31
pub const end_of_calendar = last_day + 1

// The lengths of the months repeat after this many days, which is 400 years.
pub const cycle = 146_097

// The first day after a period. If the period outlasts the calendar, it's `end_of_calendar`, which
// is later than every Day.
pub type End = Int where first_day <= it <= end_of_calendar

pub type Count = Int where 1 <= it <= end_of_calendar - first_day

pub table Unit | days: Int | months: Int {
  day          | 1         | 0
  week         | 7         | 0
  month        | 0         | 1
  year         | 0         | 12
}

// It's written as "28 days", "1 week", "6 months" or "10 years".
pub data Period { count: Count, unit: Unit }

pub Period is Shown {
  fn text(self) -> Text { "{@count} {@unit.name}{if @count == 1 { "" } else { "s" }}" }
}

pub Period is FromText {
  misfit = "must be a period, such as 28 days, 2 weeks, 6 months or 1 year"

  fn read(text: Str) -> Period? {
    (digits, some(word)) = text.cut(' ') else return none
    count = try Count.of(try digits.parse_digits(10))
    Period { count, unit: try Unit.from_name(word.trim_suffix("s")) }
  }
}

// Bounds on the period's length in days, wherever in the calendar it starts.
pub fn Period.fewest_days(self) -> Int { @days_with(year: 365, month: 28) }
pub fn Period.most_days(self) -> Int { @days_with(year: 366, month: 31) }

fn Period.days_with(self, year: Count, month: Count) -> Int {
  months = @count * @unit.months
  @count * @unit.days + months / 12 * year + months % 12 * month
}

// The definition that `end` is proved to agree with. Months end on the same day of the month, or on
// the last day of a month that's too short for that.
pub spec fn Period.exact_end(self, start: Day) -> Int {
  claim start < result <= end_of_calendar

  match @unit {
    :day => min(start + @count, end_of_calendar)
    :week => min(start + @count * 7, end_of_calendar)
    :month => months_later(start, @count)
    :year => months_later(start, @count * 12)
  }
}

spec fn months_later(start: Day, months: Int) -> Int {
  date = date_months_later(start, months) else return end_of_calendar
  time.epoch_day(date)
}

spec fn date_months_later(start: Day, months: Int) -> Date? {
  from = time.date_of_epoch_day(start)
  month_number = from.year * 12 + from.month - 1 + months
  year = month_number.floor_div(12)
  month = month_number.floor_mod(12) + 1
  if not 0 <= year <= 9999 { return none }
  Date { year, month, day: min(from.day, time.month_length(year, month)) }
}

// Returns the first day that's outside the period, if `start` is the first that's inside it.
pub fn Period.end(self, start: Day) -> End {
  claim result == @exact_end(start)
  claim result > start

  if @unit.days > 0 { return min(start + @count * @unit.days, end_of_calendar) }
  date = Date.from_day_number(start).plus_months(@count * @unit.months) else return end_of_calendar
  date.day_number()
}

pub proof fn starting_later_never_ends_sooner(period: Period, earlier: Day, later: Day) {
  require earlier <= later

  claim period.exact_end(earlier) <= period.exact_end(later)
}

// Returns the last start from which the period is over by `deadline`, or the day before the
// calendar if there's none. Subtracting months would be wrong, since a month from each of 28 to 31
// January ends on 28 February.
pub fn Period.last_start(self, deadline: Day) -> Int {
  claim first_day - 1 <= result < deadline
  claim every start: Day { (@exact_end(start) <= deadline) == (start <= result) }

  var over = first_day - 1, not_over = deadline
  while not_over - over > 1 {
    invariant over < first_day or @exact_end(over) <= deadline
    invariant @exact_end(not_over) > deadline

    middle = over + (not_over - over) / 2
    if @end(middle) <= deadline { over = middle } else { not_over = middle }
  }

  prove every start: Day { (@exact_end(start) <= deadline) == (start <= over) } by {
    if start <= over {
      starting_later_never_ends_sooner(self, start, over)
    } else {
      starting_later_never_ends_sooner(self, not_over, start)
    }
  }

  over
}
