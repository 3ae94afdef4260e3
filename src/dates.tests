import ./helpers { chain, date, day, period }

test "the dates run from the end of the last wait to the first expiry" {
  expect open_dates(chain(), Days {}, day("2027-03-01"))
    == Dates { first: date("2027-03-29"), last: date("2027-07-09") }
}

test "no date is in the past" {
  expect open_dates(chain(), Days {}, day("2027-07-09"))
    == Dates { first: date("2027-07-09"), last: date("2027-07-09") }
  expect open_dates(chain(), Days {}, day("2027-07-10")) is none
}

test "there's no date if a paper expires before the wait is over" {
  var steps = chain()
  steps[2].wait = period("130 days")
  expect open_dates(steps, Days {}, day("2027-03-01"))?.first == date("2027-07-09")
  steps[2].wait = period("131 days")
  expect open_dates(steps, Days {}, day("2027-03-01")) is none
}

test "there's no date while a paper is missing" {
  var steps = chain()
  steps[each(0..3)].paper = none
  expect open_dates(steps, Days {}, day("2027-04-01")) is none
}

test "the dates have no end if nothing expires" {
  var steps = chain()
  steps[0].valid_for = none
  expect open_dates(steps, Days {}, day("2027-04-01"))
    == Dates { first: date("2027-04-01"), last: none }
  expect open_dates([], Days {}, day("9999-12-31"))
    == Dates { first: date("9999-12-31"), last: none }
}

test "a wait that outlasts the calendar is never complete" {
  var steps = chain()
  steps[0].valid_for = none
  steps[2].wait = period("9000 years")
  expect open_dates(steps, Days {}, day("2027-04-01")) is none
}

test "the dates begin and end on a ceremony day, and list just the closed dates that matter" {
  closed = ["2027-07-09", "2027-05-08", "2027-05-06", "2027-04-02", "2027-04-30", "2027-05-08"]
  ceremonies = Days([:saturday, :friday], closed.map(text => date(text)))
  expect open_dates(chain(), ceremonies, day("2027-03-01")) == Dates {
    first: date("2027-04-03"),
    last: date("2027-07-03"),
    weekdays: [:friday, :saturday],
    except: [date("2027-04-30"), date("2027-05-08")],
  }
}

test "there's no date if no ceremony day comes before the first expiry, or the calendar's end" {
  expect open_dates(chain(), Days([:saturday], []), day("2027-07-04")) is none
  expect open_dates([], Days([:saturday], []), day("9999-12-26")) is none
}
