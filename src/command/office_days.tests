// How the days on which an office is open, and those on which it marries, show in the report.
import json
import server/scenarios
import ../events { ana_and_ben, certified, filed, notice_given, objected }
import ../examples { example_couple, weekday_office }
import ../main { not_clear, run_for }
import ./offices { banns_office, banns_read, saturday_weddings }

with scenarios

const slow_seal_office = "\{{saturday_weddings}, "
  + `"requirements": [`
  + `{"type": "document", "name": "certificate", "joint": true, "valid_for": "3 months"}, `
  + `{"type": "certification", "name": "seal", "of": "certificate", `
  + `"takes": "1 week", "wait": "1 day"}, `
  + `{"type": "notice", "name": "notice", "joint": true, "wait": "28 days"}]}`

fn banns_with(fields: Str) -> Text { "{banns_office.trim_suffix("}")}, {fields}}" }

test "the possible dates give the weekdays unless they're all seven, and then any closed dates" {
  closed = `"closed": ["2027-12-25", "2027-01-24", "2027-03-26"]`
  (fields, dates) = each(
    (`"ceremonies": ["Sun", "Sat", "Fri", "Thu", "Wed", "Tue", "Mon"]`, "2027-01-24 on"),
    (`"ceremonies": ["Sat", "Mon", "Sat", "Mon", "Sat", "Mon", "Sat"]`, "2027-01-25 on (Mon, Sat)"),
    (closed, "2027-01-25 on, except 2027-03-26, 2027-12-25"),
    (`"ceremonies": ["Sat"], ` + closed, "2027-01-30 on (Sat), except 2027-12-25"),
  )
  result = run_for(banns_with(fields), ana_and_ben([banns_read()]), "--today 2027-01-09")
  expect result.exit_code == 0
  expect result.stdout.lines()[..2] == ["Clear to marry.", "Possible dates: from {dates}"]
}

test "in JSON, the dates have their weekdays and exceptions, and a task when to apply" {
  office = `{"open": ["Mon", "Tue", "Wed", "Thu", "Fri"], "ceremonies": ["Sat", "Mon", "Sat"], `
    + `"closed": ["2027-03-26", "2027-03-29", "2027-02-15", "2027-02-15"], "requirements": [`
    + `{"type": "document", "name": "affidavit", "joint": true, "valid_for": "3 months", `
    + `"takes": "1 month", "wait": "3 days"}, `
    + `{"type": "notice", "name": "banns", "joint": true, "wait": "2 weeks", `
    + `"relies_on": ["affidavit"]}]}`
  events = [filed("2027-01-02", "affidavit", "A1"), notice_given("2027-01-09", "banns")]
  expected = `{"today":"2027-01-09","wanted":"2027-04-11","verdict":"no_ceremony",`
    + `"dates":{"first":"2027-01-23","last":"2027-03-27",`
    + `"weekdays":["Mon","Sat"],"except":["2027-02-15"]},"objections":[],`
    + `"steps":[{"step":{"name":"affidavit"},"valid_through":"2027-04-01"},`
    + `{"step":{"name":"banns"},"waits_until":"2027-01-23"}],"planned":"2027-04-12","to_do":[`
    + `{"step":{"name":"affidavit"},"kind":"document","problem":{"expired":"2027-04-02"},`
    + `"from":"2027-02-09","by":"2027-03-22","after":[],`
    + `"takes":"1 month","apply_by":"2027-02-22","wait":"3 days"},`
    + `{"step":{"name":"banns"},"kind":"notice","problem":{"depends_on":{"name":"affidavit"}},`
    + `"from":"2027-02-12","by":"2027-03-25","after":[{"name":"affidavit"}],"wait":"2 weeks"}]}`
  expect run_for(office, ana_and_ben(events), "--today 2027-01-09 --on 2027-04-11 --json")
    == not_clear(json.pretty(expected))
}

test "in JSON, the dates have no weekdays if they're all seven, and no empty exceptions" {
  (fields, dates) = each(
    (`"open": ["Mon"], "closed": ["2027-01-23"]`, `{"first":"2027-01-24"}`),
    (`"closed": ["2027-01-25"]`, `{"first":"2027-01-24","except":["2027-01-25"]}`),
    (
      `"ceremonies": ["Sun"], "closed": ["2027-01-25"]`,
      `{"first":"2027-01-24","weekdays":["Sun"]}`,
    ),
  )
  result = run_for(banns_with(fields), ana_and_ben([banns_read()]), "--today 2027-01-09 --json")
  expect json.parse(result.stdout).at("dates").json() == dates
}

test "a date without ceremonies is said to be one, even if no other can be reached" {
  on = each("2027-01-10", "2027-03-27", "9999-12-31")
  office = banns_with(`"ceremonies": ["Sat"], "closed": ["2027-03-27"]`)
  result = run_for(office, ana_and_ben([banns_read()]), "--today 2027-01-09 --on {on}")
  expect result.exit_code == 1
  expect result.stdout.lines()[0] == "Not clear to marry on {on}: no ceremonies are held that day."
}

test "a closed date has no ceremony, even among the possible dates" {
  expected = """
    Not clear to marry on 2027-03-26: no ceremonies are held that day.
    Possible dates: 2027-02-05 through 2027-04-10 (Fri, Sat), except 2027-03-26

    Steps on 2027-01-09:
      passport (ana)            stands, valid through 2031-05-09
      passport (ben)            stands, valid through 2029-07-31
      birth certificate (ana)   stands, valid through 2027-04-14
      birth certificate (ben)   stands, valid through 2027-06-19
      apostille (ana)           stands
      translation (ana)         stands
      notice of marriage (ana)  waiting until 2027-02-02, valid through 2028-01-04
      notice of marriage (ben)  waiting until 2027-02-02, valid through 2028-01-04
    """

  expect run_for(weekday_office, example_couple(), "--today 2027-01-09 --on 2027-03-26")
    == not_clear(expected)
}

test "an objection outranks a date without ceremonies, and the list is for the next" {
  events = [
    filed("2027-01-04", "certificate", "C1", issued: "2027-01-02"),
    notice_given("2027-01-04", "notice"),
    objected("2027-01-06", "O1"),
  ]
  expected = """
    Not clear to marry on 2027-02-07: an objection is unresolved.
    Possible dates: none

    Objections:
      O1 of 2027-01-06, not decided

    Steps on 2027-01-09:
      certificate  stands, valid through 2027-04-01
      seal         not on file
      notice       waiting until 2027-02-01

    To do for a ceremony on 2027-02-13, in this order:
      1. Get and file seal between 2027-01-18 and 2027-02-12
         Why: not on file
         Apply: by 2027-02-05, as it takes 1 week
         Wait: 1 day from its issue. One issued earlier may have done its waiting, so file that first.
    """

  expect run_for(slow_seal_office, ana_and_ben(events), "--today 2027-01-09 --on 2027-02-07")
    == not_clear(expected)
}

test "a paper that runs out before the first ceremony day is redone" {
  events = [
    filed("2027-01-04", "certificate", "C1", issued: "2026-11-05"),
    certified("2027-01-04", "seal", "C1", issued: "2026-12-01"),
    notice_given("2027-01-04", "notice"),
  ]
  expected = """
    Not clear to marry: 2 steps to do.
    Possible dates: none

    Steps on 2027-01-09:
      certificate  stands, valid through 2027-02-04
      seal         stands
      notice       waiting until 2027-02-01

    To do for a ceremony on 2027-02-06, in this order:
      1. Get and file certificate between 2027-01-11 and 2027-01-29
         Why: out of date from 2027-02-05
      2. Get and file seal between 2027-01-18 and 2027-02-05
         Why: falls with certificate
         After: certificate
         Apply: by 2027-01-29, as it takes 1 week
         Wait: 1 day from its issue. One issued earlier may have done its waiting, so file that first.
    """

  expect run_for(slow_seal_office, ana_and_ben(events), "--today 2027-01-09") == not_clear(expected)
}

test "nothing is supposed of a paper that only waits for the office to open" {
  office =
    `{"open": ["Thu"], "requirements": [{"type": "document", "name": "deed", "joint": true}]}`
  expect run_for(office, ana_and_ben(), "--today 2027-01-20 --on 2027-01-20").stdout.lines()[0]
    == "Not clear to marry on 2027-01-20: the next date that can be reached is 2027-01-21."
}

test "an office isn't refused for its days, even if they leave no date" {
  office = "\{{saturday_weddings}, "
    + `"requirements": [`
    + `{"type": "document", "name": "certificate", "joint": true, "valid_for": "29 days"}, `
    + `{"type": "notice", "name": "notice", "joint": true, "wait": "28 days", `
    + `"relies_on": ["certificate"]}]}`
  expected = """
    Not clear to marry: with newly issued papers, no date leaves time for the waiting.
    Possible dates: none

    Steps on 2027-01-09:
      certificate  not on file
      notice       not on file
    """

  expect run_for(office, ana_and_ben(), "--today 2027-01-09") == not_clear(expected)
}
