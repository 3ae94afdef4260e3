// The dates on which a couple's papers allow a ceremony.
import time { Date }
import ./calendar { Day, End, end_of_calendar }
import ./steps { Step, Steps, faults_on, is_sound }
import ./timetable { Days, Weekday, weekday_of }

// Every date from `first` through `last` that falls on one of `weekdays`, and isn't in `except`.
pub data Dates {
  first: Date,
  last: Date?,                      // It's none if nothing ever expires.
  weekdays: List<Weekday>? = none,  // From Monday, or none for all seven.
  except: List<Date>? = none,       // In order, or none if there are no such dates.
}

pub fn Dates.has(self, date: Date) -> Bool {
  claim result == @has_day(date.day_number())

  day = date.day_number()
  @first.day_number() <= day
    and (if @last is some(last) { day <= last.day_number() } else { true })
    and (if @weekdays is some(weekdays) { weekdays.has(weekday_of(day)) } else { true })
    and not (@except is some(closed) and closed.has(date))
}

pub spec fn Dates.has_day(self, day: Day) -> Bool {
  time.epoch_day(@first) <= day
    and (if @last is some(last) { day <= time.epoch_day(last) } else { true })
    and (if @weekdays is some(weekdays) { weekdays.has(weekday_of(day)) } else { true })
    and not (@except is some(closed) and closed.has(Date.from_day_number(day)))
}

pub spec fn Dates.has_its_ends(self) -> Bool {
  @has_day(@first.day_number()) and @has_day((@last else @first).day_number())
}

// True if every step's paper is valid on `day`, and every waiting period is complete.
pub spec fn is_in_order(steps: [Step], day: Day) -> Bool {
  every step in steps { is_sound(steps, step, day) and has_waited(step, day) }
}

pub spec fn has_waited(step: Step, day: Day) -> Bool {
  step.paper is some(paper) and step.exact_ready(paper.issued) <= day
}

// Returns the ceremony days from today on that need nothing redone, or none if there are none.
pub fn open_dates(steps: Steps, ceremonies: Days, today: Day) -> Dates? {
  claim every day: Day {
    (result is some(dates) and dates.has_day(day))
      == (today <= day and ceremonies.has(day) and is_in_order(steps, day))
  }

  claim if result is some(dates) { dates.has_its_ends() }

  if not faults_on(steps, today).all(fault => fault is none) { return none }

  var first: End = today, end: End = end_of_calendar
  for at, step in steps {
    invariant every day: Day {
      (first <= day < end)
        == (today <= day
          and every done in steps[..at] { is_sound(steps, done, day) and has_waited(done, day) })
    }

    paper = step.paper else panic("a step that stands has a paper")
    first = max(first, step.ready(paper.issued))
    end = min(end, step.lapses(paper))
  }

  dates_within(ceremonies, first, end)
}

// Returns the ceremony days from `start` on that are before `end`.
fn dates_within(ceremonies: Days, start: End, end: End) -> Dates? {
  claim every day: Day {
    (result is some(dates) and dates.has_day(day)) == (start <= day < end and ceremonies.has(day))
  }

  claim if result is some(dates) { dates.has_its_ends() }

  first = ceremonies.first_from(start)
  if first >= end { return none }

  stop: End = if end == end_of_calendar { end } else { ceremonies.last_through(end - 1) + 1 }
  closed = ceremonies.closed_within(first, stop)
  Dates {
    first: Date.from_day_number(first),
    last: last_date_before(stop),
    weekdays: if ceremonies.has_every_weekday() { none } else { ceremonies.weekdays },
    except: if closed.is_empty() { none } else { closed.map(day => Date.from_day_number(day)) },
  }
}

// Returns the last date of a span that stops at `end`, or none if it runs to the calendar's end.
pub fn last_date_before(end: End) -> Date? {
  require end > calendar.first_day

  if end == end_of_calendar { none } else { Date.from_day_number(end - 1) }
}
