import ./helpers { chain, date, day, period }

test "the dates run from the end of the last wait to the first expiry" {
  expect open_dates(chain(), day("2027-03-01"))
    == Dates { first: date("2027-03-29"), last: date("2027-07-09") }
}

test "no date is in the past" {
  expect open_dates(chain(), day("2027-07-09"))
    == Dates { first: date("2027-07-09"), last: date("2027-07-09") }
  expect open_dates(chain(), day("2027-07-10")) is none
}

test "there's no date if a paper expires before the wait is over" {
  var steps = chain()
  steps[2].wait = period("130 days")
  expect open_dates(steps, day("2027-03-01"))?.first == date("2027-07-09")
  steps[2].wait = period("131 days")
  expect open_dates(steps, day("2027-03-01")) is none
}

test "there's no date while a paper is missing" {
  var steps = chain()
  steps[each(0..3)].paper = none
  expect open_dates(steps, day("2027-04-01")) is none
}

test "the dates have no end if nothing expires" {
  var steps = chain()
  steps[0].valid_for = none
  expect open_dates(steps, day("2027-04-01")) == Dates { first: date("2027-04-01"), last: none }
  expect open_dates([], day("9999-12-31")) == Dates { first: date("9999-12-31"), last: none }
}

test "a wait that outlasts the calendar is never complete" {
  var steps = chain()
  steps[0].valid_for = none
  steps[2].wait = period("9000 years")
  expect open_dates(steps, day("2027-04-01")) is none
}
