import ./calendar { last_day }
import ./helpers { date, day }

test "a day's weekday is the calendar's" (any_day: Day) {
  expect Int(weekday_of(any_day)) + 1 == Date.from_day_number(any_day).weekday()
  expect weekday_of(day("2027-01-09")) == :saturday
}

test "the order of the weekdays and their repeats don't matter" {
  expect Days([:sunday, :monday, :sunday], []).weekdays == [:monday, :sunday]
}

test "the nearest day passes over other weekdays and closed dates" {
  days = Days([:monday, :friday], [date("2027-03-29"), date("2027-03-26")])
  expect days.first_from(day("2027-03-22")) == day("2027-03-22")
  expect days.first_from(day("2027-03-23")) == day("2027-04-02")
  expect days.last_through(day("2027-04-02")) == day("2027-04-02")
  expect days.last_through(day("2027-04-01")) == day("2027-03-22")
}

test "there may be no day before the calendar runs out" {
  mondays = Days([:monday], [])
  expect mondays.first_from(each(day("9999-12-28"), last_day, end_of_calendar)) == end_of_calendar
  expect mondays.last_through(day("0000-01-02")) == first_day - 1
}
