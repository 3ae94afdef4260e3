import time { Date }
import ./helpers { chain, date, day, period }
import ./steps { Base, Order, Paper }
import ./timetable { Weekday }

// Describes the ceremony, and each step that's to be redone.
fn planned(
  steps: Steps,
  today: Str,
  wanted: Str,
  timetable: Timetable = Timetable {},
) -> List<Text> {
  plan = first_plan(steps, timetable, day(today), day(wanted)) else return []
  var lines: List<Text> = ["{Date.from_day_number(plan.ceremony)}"]
  for at, step in steps {
    if plan.faults[at] is none { continue }
    lines.push(
      "{step.name} {Date.from_day_number(plan.earliest[at])} {Date.from_day_number(plan.latest[at])}"
    )
  }

  lines
}

test "a date that's open needs nothing redone" {
  expect planned(chain(), "2027-03-01", "2027-07-09") == ["2027-07-09"]
}

test "a date that's before the end of a wait gives way to the first that isn't" {
  expect planned(chain(), "2027-03-01", "2027-03-28") == ["2027-03-29"]
}

test "a postponement past an expiry redoes that paper, and what depends on it, in time to wait" {
  expect planned(chain(), "2027-03-01", "2027-07-10") == [
    "2027-07-10",
    "birth certificate 2027-03-01 2027-06-12",
    "translation 2027-03-01 2027-06-12",
    "notice 2027-03-01 2027-06-12",
  ]
}

test "a paper isn't to be got so early that it expires again" {
  expect planned(chain(), "2027-03-01", "2028-06-30") == [
    "2028-06-30",
    "birth certificate 2028-01-01 2028-06-02",
    "translation 2028-01-01 2028-06-02",
    "notice 2028-01-01 2028-06-02",
  ]
}

test "what would expire during a new wait is redone too" {
  var steps = chain()
  steps[2].paper = none
  expect planned(steps, "2027-06-11", "2027-06-11")
    == ["2027-07-09", "notice 2027-06-11 2027-06-11"]
  expect planned(steps, "2027-06-12", "2027-06-12").size == 4
}

test "waits that follow each other add up" {
  var steps = chain()
  steps[0].wait = period("10 days")
  steps[0].paper = none
  steps[2].bases.push(steps[1].bases[0])
  expect planned(steps, "2027-03-01", "2027-04-10") == [
    "2027-04-10",
    "birth certificate 2027-03-01 2027-03-03",
    "translation 2027-03-01 2027-03-13",
    "notice 2027-03-11 2027-03-13",
  ]
}

test "there's no plan if the calendar runs out first" {
  expect planned(chain(), "9999-12-03", "9999-12-03")[0] == "9999-12-31"
  expect planned(chain(), "9999-12-04", "9999-12-04") == []
}

// A paper, and a notice that relies on it. `at` is where the paper comes among the steps.
fn paper_and_notice(valid_for: Str, wait: Str, at: Size = 0) -> List<Step> {
  [
    Step { name: "paper {at}", kind: :document, valid_for: period(valid_for) },
    Step { name: "notice {at}", kind: :notice, wait: period(wait), bases: [Base { step: at }] },
  ]
}

// Adds a real office's worth of other papers. With those, a search of the whole calendar runs into
// the limit on a test's work.
fn planned_among_others(steps: [Step], timetable: Timetable = Timetable {}) -> List<Text> {
  others = List.filled(12, Step { name: "other", kind: :document, valid_for: period("6 months") })
  planned(steps + others, "2027-01-09", "2027-01-09", timetable)
}

test "waits that no date leaves time for are soon given up on, whatever their units" {
  (valid_for, wait) = each(
    ("30 days", "30 days"),
    ("3 months", "3 months"),
    ("1 year", "12 months"),
    ("180 days", "6 months"),
    ("3 months", "92 days"),
  )
  expect planned_among_others(paper_and_notice(valid_for, wait)) == []
}

test "two waits that can each be met, but never in the same month, are soon given up on" {
  spanning_february = paper_and_notice("29 days", "1 month")
  spanning_long_months = paper_and_notice("2 months", "61 days", at: 2)
  expect planned_among_others(spanning_february + spanning_long_months) == []
}

test "a wait that can only be met around a year such as 2100 is still planned for" {
  expect planned_among_others(paper_and_notice("1461 days", "4 years"))[0] == "2100-02-28"
}

test "a paper on file is no reason to search for longer than it lasts" {
  var steps = paper_and_notice("3 months", "3 months")
  steps[0].paper = Paper { serial: 0, issued: day("2027-01-04") }
  steps.push(Step {
    name: "passport",
    kind: :document,
    paper: Paper { serial: 1, issued: day("2027-01-04"), expires: day("9000-01-01") },
  })

  expect planned_among_others(steps) == []
}

// It's open from Monday to Friday, and marries on Saturdays.
fn weekday_office(closed: [Date] = []) -> Timetable {
  Timetable { open: Days(Weekday.all[..5], closed), ceremonies: Days([:saturday], closed) }
}

test "each task's first and last days are open days, all the way back through the chain" {
  var steps = chain()
  steps[1].wait = period("2 days")
  closed = [date("2027-03-01"), date("2027-06-11"), date("2027-06-08")]
  expect planned(steps, "2027-03-01", "2027-07-10", weekday_office(closed)) == [
    "2027-07-10",
    "birth certificate 2027-03-02 2027-06-07",
    "translation 2027-03-02 2027-06-07",
    "notice 2027-03-04 2027-06-10",
  ]
}

test "an office whose days leave no time for the waiting is soon given up on" {
  expect planned_among_others(paper_and_notice("29 days", "28 days"), weekday_office()) == []
}

test "what was done on a day when the office was shut counts, though it can't be done again" {
  var steps = paper_and_notice("29 days", "28 days")
  steps[0].paper = Paper { serial: 0, issued: day("2027-01-09") }
  steps[1].paper = Paper { serial: 1, issued: day("2027-01-09") }
  steps[1].bases[0].made_on = 0
  steps.push(Step { name: "fee", kind: :document })
  expect planned(steps, "2027-01-09", "2027-01-09", weekday_office())
    == ["2027-02-06", "fee 2027-01-11 2027-02-05"]
  expect planned(steps, "2027-01-09", "2027-02-07", weekday_office()) == []
}

test "an office that's closed for the calendar's last 400 years still marries before then" {
  closed = date("9600-01-01").through(date("9999-12-31"))
  expect planned(chain(), "2027-03-01", "2027-07-10", weekday_office(closed))[0] == "2027-07-10"
}

test "a certification is applied for once its paper is had, so the times that they take add up" {
  var steps = chain()
  steps[0].takes = period("2 weeks")
  steps[1].takes = period("1 month")
  expect planned(steps, "2027-03-01", "2027-07-10") == [
    "2027-07-10",
    "birth certificate 2027-03-15 2027-05-12",
    "translation 2027-04-15 2027-06-12",
    "notice 2027-04-15 2027-06-12",
  ]
  expect planned(steps, "2027-06-01", "2027-07-10")[0] == "2027-08-12"
}

test "a certification of a paper that stands can't be applied for before today" {
  var steps = chain()
  steps[1].takes = period("5 days")
  steps[1].paper = none
  expect planned(steps, "2027-03-01", "2027-03-01")[..2]
    == ["2027-04-03", "translation 2027-03-06 2027-03-06"]
}

test "a certification that came sooner than the office says still counts" {
  var steps = chain()
  steps[1].takes = period(each("11 days", "1 year", "9000 years"))
  expect planned(steps, "2027-03-01", "2027-03-01") == ["2027-03-29"]
}

test "there's no plan if a paper can't be had in time, or runs out while it's being certified" {
  var steps = chain()
  steps[each(0, 1)].takes = period("9000 years")
  expect planned(steps, "2027-03-01", "2027-07-10") == []

  steps = chain()
  steps[1].takes = period("6 months")
  expect planned(steps, "2027-03-01", "2027-07-10") == []
}

test "a certification on order saves time only while its paper stands" {
  var steps = chain()
  steps[1].takes = period("4 months")
  steps[1].paper = none
  expect planned(steps, "2027-05-01", "2027-05-01")[0] == "2027-09-29"

  steps[1].order = Order { applied: day("2027-01-25") }
  expect planned(steps, "2027-05-01", "2027-05-01")[..2]
    == ["2027-06-22", "translation 2027-05-25 2027-05-25"]

  // Once the certificate has run out, its new copy needs a translation of its own.
  expect planned(steps, "2027-05-01", "2027-07-10")[..3] == [
    "2027-09-29",
    "birth certificate 2027-05-01 2027-05-01",
    "translation 2027-09-01 2027-09-01",
  ]
}

test "there's no plan if a paper on order is due after the calendar ends" {
  var steps = chain()
  steps[0].takes = period("9000 years")
  steps[0].order = Order { applied: day("2027-02-01") }
  expect planned(steps, "2027-03-01", "2027-07-10") == []
  expect planned(steps, "2027-03-01", "2027-07-09") == ["2027-07-09"]
}

test "an order is set aside for the planned day, even if it would have lasted until the wanted one" {
  var steps = paper_and_notice("30 days", "28 days")
  steps[0].takes = period("10 days")
  steps[0].order = Order { applied: day("2027-01-01") }
  expect planned(steps, "2027-01-12", "2027-01-12")[..2]
    == ["2027-02-09", "paper 0 2027-01-12 2027-01-12"]
  expect planned(steps, "2027-01-13", "2027-01-13")[..2]
    == ["2027-02-20", "paper 0 2027-01-23 2027-01-23"]
}

test "an order is counted on even if the calendar has no time for another" {
  var steps = paper_and_notice("1 year", "28 days")
  steps[0].takes = period("5000 years")
  steps[0].order = Order { applied: day("0027-01-01") }
  expect planned(steps, "5027-01-01", "5027-01-01")[0] == "5027-01-29"
}
