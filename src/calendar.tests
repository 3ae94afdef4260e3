import ./helpers { day, period }

test "a period ends on the day after its last" {
  expect period("1 day").end(day("2027-03-01")) == day("2027-03-02")
  expect period("28 days").end(day("2027-03-01")) == day("2027-03-29")
  expect period("2 weeks").end(day("2027-12-25")) == day("2028-01-08")
  expect period("6 months").end(day("2027-09-09")) == day("2028-03-09")
  expect period("10 years").end(day("2017-05-02")) == day("2027-05-02")
}

test "a short month ends a period on its last day" {
  expect period("1 month").end(day("2027-01-31")) == day("2027-02-28")
  expect period("1 month").end(day("2028-01-31")) == day("2028-02-29")
  expect period("1 year").end(day("2028-02-29")) == day("2029-02-28")
}

test "a period may outlast the calendar" {
  expect day("0000-01-01") == first_day and day("9999-12-31") == last_day
  expect period(each("2 days", "1 week", "1 month", "3652425 years")).end(last_day)
    == end_of_calendar
}

test "the last start allows for short months" {
  expect period("28 days").last_start(day("2027-03-29")) == day("2027-03-01")
  expect period("1 month").last_start(day("2027-02-28")) == day("2027-01-31")
  expect period("1 month").last_start(day("2027-03-30")) == day("2027-02-28")
  expect period("1 month").last_start(day("0000-01-20")) == first_day - 1
}

test "a period is over by a deadline if it starts by the last start" (
  length: Period,
  start: Day,
  deadline: Day,
) {
  expect (length.end(start) <= deadline) == (start <= length.last_start(deadline))
}

test "a period reads back" (length: Period) { expect Period.read("{length}") == length }

test "other text isn't a period" {
  expect Period.read(each("", "28", "days", "0 days", "-1 days", "1.5 years", "2 moons")) is none
  expect Period.read("99999999999999999999 days") is none
}

test "a period's length is within its bounds, wherever it starts" {
  length =
    period(each("9 days", "2 weeks", "1 month", "2 months", "13 months", "1 year", "4 years"))
  for start in day("2027-01-01")..day("2031-01-01") {
    expect length.fewest_days() <= length.end(start) - start <= length.most_days()
  }
}
