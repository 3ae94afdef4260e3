// When the list counts on a paper that has been applied for, and when it sets that order aside.
import json
import server/scenarios
import ../events { ana_and_ben, applied, applied_to_certify, changed, filed }
import ../examples { example_couple, weekday_office }
import ../history { Couple, Event }
import ../main { not_clear, run_for }
import ./offices { saturday_weddings, slow_certificate_office }

with scenarios

const deed_office = `{"details": {"name": []}, "requirements": [`
  + `{"type": "document", "name": "deed", "joint": true, "shows": ["name"], "takes": "3 weeks"}, `
  + `{"type": "certification", "name": "seal", "of": "deed", "valid_for": "1 month", `
  + `"takes": "1 week"}]}`

fn with_names(history: [Event]) -> Couple {
  var couple = ana_and_ben(history)
  couple.partners[0].details["name"] = "Ana Reis"
  couple.partners[1].details["name"] = "Ben Cole"
  couple
}

test "a paper's time is counted from the day it was applied for" {
  expected = """
    Not clear to marry on 2027-05-15: 4 steps to do.
    Possible dates: 2027-03-12 through 2027-04-10 (Fri, Sat), except 2027-03-26

    Steps on 2027-03-12:
      passport (ana)            stands, valid through 2031-05-09
      passport (ben)            stands, valid through 2029-07-31
      birth certificate (ana)   stands, valid through 2027-04-14
      birth certificate (ben)   stands, valid through 2027-06-19
      apostille (ana)           stands
      translation (ana)         stands
      notice of marriage (ana)  stands, valid through 2028-01-04
      notice of marriage (ben)  stands, valid through 2028-01-04

    To do for a ceremony on 2027-05-15, in this order:
      1. Get and file birth certificate (ana) on 2027-03-25
         Why: out of date from 2027-04-15
         Applied: on 2027-03-11, due 2027-03-25
      2. Get and file translation (ana) between 2027-03-30 and 2027-05-14
         Why: falls with birth certificate (ana)
         After: birth certificate (ana)
         Apply: by 2027-05-09, as it takes 5 days
      3. Get and file apostille (ana) between 2027-04-15 and 2027-04-16
         Why: falls with birth certificate (ana)
         After: birth certificate (ana)
         Apply: by 2027-03-26, as it takes 3 weeks
      4. Give notice of marriage (ana) between 2027-04-15 and 2027-04-16
         Why: falls with birth certificate (ana)
         After: birth certificate (ana), apostille (ana)
         Wait: 28 days from the day it's given
    """

  events = [applied("2027-03-11", "birth certificate", "ana")]
  expect run_for(weekday_office, example_couple(events), "--today 2027-03-12 --on 2027-05-15")
    == not_clear(expected)
}

test "a certification's time is counted from its application, and one with none from today" {
  events = [
    applied("2027-03-11", "birth certificate", "ana"),
    filed("2027-03-25", "birth certificate", "B3", "ana", language: "pt"),
    applied_to_certify("2027-03-26", "apostille", "B3"),
  ]
  expected = """
    Not clear to marry on 2027-05-15: 3 steps to do.
    Possible dates: none

    Steps on 2027-04-06:
      passport (ana)            stands, valid through 2031-05-09
      passport (ben)            stands, valid through 2029-07-31
      birth certificate (ana)   stands, valid through 2027-09-24
      birth certificate (ben)   stands, valid through 2027-06-19
      apostille (ana)           made on an old copy of birth certificate (ana)
      translation (ana)         made on an old copy of birth certificate (ana)
      notice of marriage (ana)  made on an old copy of birth certificate (ana)
      notice of marriage (ben)  stands, valid through 2028-01-04

    To do for a ceremony on 2027-05-15, in this order:
      1. Get and file translation (ana) between 2027-04-12 and 2027-05-14
         Why: made on an old copy of birth certificate (ana)
         Apply: by 2027-05-09, as it takes 5 days
      2. Get and file apostille (ana) on 2027-04-16
         Why: made on an old copy of birth certificate (ana)
         Applied: on 2027-03-26, due 2027-04-16
      3. Give notice of marriage (ana) on 2027-04-16
         Why: made on an old copy of birth certificate (ana)
         After: apostille (ana)
         Wait: 28 days from the day it's given
    """

  expect run_for(weekday_office, example_couple(events), "--today 2027-04-06 --on 2027-05-15")
    == not_clear(expected)
}

test "an overdue paper is supposed to come today, and is filed on the next open day" {
  expected = """
    Not clear to marry: 3 steps to do.
    Possible dates: none

    Steps on 2027-01-23:
      certificate  not on file
      seal         not on file
      notice       not on file

    To do for a ceremony on 2027-02-27, in this order:
      1. Get and file certificate between 2027-01-25 and 2027-01-29
         Why: not on file
         Applied: on 2027-01-04, due 2027-01-14
      2. Get and file seal between 2027-01-25 and 2027-01-29
         Why: not on file
         After: certificate
      3. Give notice between 2027-01-25 and 2027-01-29
         Why: not on file
         After: certificate, seal
         Wait: 28 days from the day it's given
    """

  expect run_for(
    slow_certificate_office,
    ana_and_ben([applied("2027-01-04", "certificate")]),
    "--today 2027-01-23",
  ) == not_clear(expected)
}

test "in JSON, a task has its latest application and when that's due" {
  office = "\{{saturday_weddings}, "
    + `"requirements": [{"type": "document", "name": "certificate", "joint": true, `
    + `"valid_for": "3 months", "takes": "1 month", "wait": "3 days"}]}`
  events = [applied("2027-01-31", "certificate"), applied("2027-01-04", "certificate")]
  expected = `{"today":"2027-02-10","wanted":"2027-02-20","verdict":"too_soon","objections":[],`
    + `"steps":[{"step":{"name":"certificate"},"problem":"missing"}],"planned":"2027-03-06",`
    + `"to_do":[{"step":{"name":"certificate"},"kind":"document","problem":"missing",`
    + `"from":"2027-03-01","by":"2027-03-03","after":[],`
    + `"takes":"1 month","applied":"2027-01-31","due":"2027-02-28","wait":"3 days"}]}`
  options = "--today 2027-02-10 --on 2027-02-20"
  expect run_for(office, ana_and_ben(events), "{options} --json")
    == not_clear(json.pretty(expected))
  expect run_for(office, ana_and_ben(events), options).stdout.lines()[0]
    == "Not clear to marry on 2027-02-20: with newly issued papers, "
      + "the next date that can be reached is 2027-03-06."
}

test "a paper that has been filed is no longer on order" {
  events = [applied("2027-01-04", "certificate"), filed("2027-01-14", "certificate", "C1")]
  expected = """
    Not clear to marry on 2027-05-15: 3 steps to do.
    Possible dates: none

    Steps on 2027-01-15:
      certificate  stands, valid through 2027-04-13
      seal         not on file
      notice       not on file

    To do for a ceremony on 2027-05-15, in this order:
      1. Get and file certificate between 2027-02-16 and 2027-04-16
         Why: out of date from 2027-04-14
         Apply: between 2027-02-06 and 2027-04-06, as it takes 10 days
      2. Get and file seal between 2027-02-16 and 2027-04-16
         Why: not on file
         After: certificate
      3. Give notice between 2027-02-16 and 2027-04-16
         Why: not on file
         After: certificate, seal
         Wait: 28 days from the day it's given
    """

  expect run_for(slow_certificate_office, ana_and_ben(events), "--today 2027-01-15 --on 2027-05-15")
    == not_clear(expected)
}

test "an application changes nothing if its paper takes no time, or isn't on the list" {
  events = [
    filed("2027-01-04", "certificate", "C1"),
    applied_to_certify("2027-01-05", "seal", "C1"),
    applied("2027-01-06", "certificate"),
  ]
  expected = """
    Not clear to marry: 2 steps to do.
    Possible dates: none

    Steps on 2027-01-09:
      certificate  stands, valid through 2027-04-03
      seal         not on file
      notice       not on file

    To do for a ceremony on 2027-02-13, in this order:
      1. Get and file seal between 2027-01-11 and 2027-01-15
         Why: not on file
      2. Give notice between 2027-01-11 and 2027-01-15
         Why: not on file
         After: seal
         Wait: 28 days from the day it's given
    """

  expect run_for(slow_certificate_office, ana_and_ben(events), "--today 2027-01-09")
    == not_clear(expected)
}

test "a certification that's on order is applied for again if its paper has to be redone" {
  options = "--today 2027-03-12 --on 2027-05-15"
  events: List<Event> = if each(false, true) {
    [applied("2027-03-11", "birth certificate", "ana")]
  } else {
    []
  }

  apostille = applied_to_certify("2027-03-01", "apostille", "B1")
  expect run_for(weekday_office, example_couple(events + [apostille]), options)
    == run_for(weekday_office, example_couple(events), options)
}

test "a paper that's due too soon to last has to be applied for again" {
  result = run_for(
    slow_certificate_office,
    ana_and_ben([applied("2027-01-04", "certificate")]),
    "--today 2027-01-09 --on 2027-05-15",
  )
  expect result.stdout.lines()[9..12] == [
    "  1. Get and file certificate between 2027-02-16 and 2027-04-16",
    "     Why: not on file",
    "     Apply again: between 2027-02-06 and 2027-04-06, as it takes 10 days",
  ]
}

test "an order is set aside if its paper would be out of date at the ceremony" {
  expected = """
    Not clear to marry on 2027-10-16: 6 steps to do.
    Possible dates: 2027-03-12 through 2027-04-10 (Fri, Sat), except 2027-03-26

    Steps on 2027-03-12:
      passport (ana)            stands, valid through 2031-05-09
      passport (ben)            stands, valid through 2029-07-31
      birth certificate (ana)   stands, valid through 2027-04-14
      birth certificate (ben)   stands, valid through 2027-06-19
      apostille (ana)           stands
      translation (ana)         stands
      notice of marriage (ana)  stands, valid through 2028-01-04
      notice of marriage (ben)  stands, valid through 2028-01-04

    To do for a ceremony on 2027-10-16, in this order:
      1. Get and file birth certificate (ana) between 2027-04-19 and 2027-08-27
         Why: out of date from 2027-04-15
         Apply again: between 2027-04-03 and 2027-08-13, as it takes 2 weeks
      2. Get and file birth certificate (ben) between 2027-04-19 and 2027-09-17
         Why: out of date from 2027-06-20
         Apply: between 2027-04-03 and 2027-09-03, as it takes 2 weeks
      3. Give notice of marriage (ben) between 2027-04-19 and 2027-09-17
         Why: falls with birth certificate (ben)
         After: birth certificate (ben)
         Wait: 28 days from the day it's given
      4. Get and file translation (ana) between 2027-04-26 and 2027-10-15
         Why: falls with birth certificate (ana)
         After: birth certificate (ana)
         Apply: by 2027-10-10, as it takes 5 days
      5. Get and file apostille (ana) between 2027-05-10 and 2027-09-17
         Why: falls with birth certificate (ana)
         After: birth certificate (ana)
         Apply: by 2027-08-27, as it takes 3 weeks
      6. Give notice of marriage (ana) between 2027-05-10 and 2027-09-17
         Why: falls with birth certificate (ana)
         After: birth certificate (ana), apostille (ana)
         Wait: 28 days from the day it's given
    """

  events = [applied("2027-03-11", "birth certificate", "ana")]
  expect run_for(weekday_office, example_couple(events), "--today 2027-03-12 --on 2027-10-16")
    == not_clear(expected)
}

test "an overdue order that wouldn't last is set aside, while one due a day later just lasts" {
  events = [
    applied("2027-04-02", "birth certificate", "ben"),
    applied("2027-04-03", "birth certificate", "ana"),
  ]
  anas = `{"name":"birth certificate","partner":"ana"}`
  bens = `{"name":"birth certificate","partner":"ben"}`
  expected = `[{"step":ANAS,"kind":"document","problem":{"expired":"2027-04-15"},`
    + `"from":"2027-05-04","by":"2027-08-27","after":[],`
    + `"takes":"2 weeks","applied":"2027-04-03","due":"2027-04-17"},`
    + `{"step":{"name":"translation","partner":"ana"},"kind":"certification",`
    + `"problem":{"depends_on":ANAS},"from":"2027-05-10","by":"2027-10-15","after":[ANAS],`
    + `"takes":"5 days","apply_by":"2027-10-10"},`
    + `{"step":BENS,"kind":"document","problem":{"expired":"2027-06-20"},`
    + `"from":"2027-05-18","by":"2027-09-17","after":[],`
    + `"takes":"2 weeks","apply_by":"2027-09-03","set_aside":"2027-04-02"},`
    + `{"step":{"name":"notice of marriage","partner":"ben"},"kind":"notice",`
    + `"problem":{"depends_on":BENS},"from":"2027-05-18","by":"2027-09-17","after":[BENS],`
    + `"wait":"28 days"},`
    + `{"step":{"name":"apostille","partner":"ana"},"kind":"certification",`
    + `"problem":{"depends_on":ANAS},"from":"2027-05-25","by":"2027-09-17","after":[ANAS],`
    + `"takes":"3 weeks","apply_by":"2027-08-27"},`
    + `{"step":{"name":"notice of marriage","partner":"ana"},"kind":"notice",`
    + `"problem":{"depends_on":ANAS},"from":"2027-05-25","by":"2027-09-17",`
    + `"after":[ANAS,{"name":"apostille","partner":"ana"}],"wait":"28 days"}]`
  result =
    run_for(weekday_office, example_couple(events), "--today 2027-05-04 --on 2027-10-16 --json")
  expect result.exit_code == 1
  expect json.parse(result.stdout).at("to_do").json()
    == expected.replace("ANAS", anas).replace("BENS", bens)
}

test "an order is set aside if its paper would show an old detail" {
  events = [
    applied("2027-01-09", "passport", "ana"),
    changed("2027-03-01", "name", "Ana Cole", "ana"),
  ]
  expected = """
    Not clear to marry on 2027-04-03: with newly issued papers, the next date that can be reached is 2027-05-14.
    Possible dates: none

    Steps on 2027-03-01:
      passport (ana)            shows the old name
      passport (ben)            stands, valid through 2029-07-31
      birth certificate (ana)   stands, valid through 2027-04-14
      birth certificate (ben)   stands, valid through 2027-06-19
      apostille (ana)           stands
      translation (ana)         stands
      notice of marriage (ana)  shows the old name
      notice of marriage (ben)  stands, valid through 2028-01-04

    To do for a ceremony on 2027-05-14, in this order:
      1. Get and file birth certificate (ana) between 2027-03-15 and 2027-03-25
         Why: out of date from 2027-04-15
         Apply: by 2027-03-11, as it takes 2 weeks
      2. Get and file translation (ana) between 2027-03-22 and 2027-05-14
         Why: falls with birth certificate (ana)
         After: birth certificate (ana)
         Apply: by 2027-05-09, as it takes 5 days
      3. Get and file apostille (ana) between 2027-04-05 and 2027-04-16
         Why: falls with birth certificate (ana)
         After: birth certificate (ana)
         Apply: by 2027-03-26, as it takes 3 weeks
      4. Get and file passport (ana) between 2027-04-12 and 2027-04-16
         Why: shows the old name
         Apply again: by 2027-03-05, as it takes 6 weeks
      5. Give notice of marriage (ana) between 2027-04-12 and 2027-04-16
         Why: shows the old name
         After: passport (ana), birth certificate (ana), apostille (ana)
         Wait: 28 days from the day it's given
    """

  expect run_for(weekday_office, example_couple(events), "--today 2027-03-01 --on 2027-04-03")
    == not_clear(expected)
}

test "only a real change that's listed after the application sets it aside" {
  events = [
    applied("2027-01-11", "passport", "ben"),
    changed("2027-01-11", "name", "Ben Reis", "ben"),
    changed("2027-01-11", "name", "Ana Cole", "ana"),
    applied("2027-01-11", "passport", "ana"),
    changed("2027-01-14", "name", "Ana Cole", "ana"),
    changed("2027-01-15", "venue", "Old Library"),
  ]
  expected = """
    Not clear to marry on 2027-04-10: 4 steps to do.
    Possible dates: none

    Steps on 2027-01-18:
      passport (ana)            shows the old name
      passport (ben)            shows the old name
      birth certificate (ana)   stands, valid through 2027-04-14
      birth certificate (ben)   stands, valid through 2027-06-19
      apostille (ana)           stands
      translation (ana)         stands
      notice of marriage (ana)  shows the old name
      notice of marriage (ben)  shows the old name

    To do for a ceremony on 2027-04-10, in this order:
      1. Get and file passport (ana) between 2027-02-22 and 2027-03-12
         Why: shows the old name
         Applied: on 2027-01-11, due 2027-02-22
      2. Give notice of marriage (ana) between 2027-02-22 and 2027-03-12
         Why: shows the old name
         After: passport (ana)
         Wait: 28 days from the day it's given
      3. Get and file passport (ben) between 2027-03-01 and 2027-03-12
         Why: shows the old name
         Apply again: by 2027-01-29, as it takes 6 weeks
      4. Give notice of marriage (ben) between 2027-03-01 and 2027-03-12
         Why: shows the old name
         After: passport (ben)
         Wait: 28 days from the day it's given
    """

  expect run_for(weekday_office, example_couple(events), "--today 2027-01-18 --on 2027-04-10")
    == not_clear(expected)
}

test "a joint paper's order is set aside by one partner's change, even if that's changed back" {
  events = [
    applied("2027-01-04", "deed"),
    changed("2027-01-05", "name", "Ben Reis", "ben"),
    changed("2027-01-06", "name", "Ben Cole", "ben"),
  ]
  expected = """
    Not clear to marry on 2027-04-10: 2 steps to do.
    Possible dates: none

    Steps on 2027-01-09:
      deed  not on file
      seal  not on file

    To do for a ceremony on 2027-04-10, in this order:
      1. Get and file deed between 2027-01-30 and 2027-04-03
         Why: not on file
         Apply again: by 2027-03-13, as it takes 3 weeks
      2. Get and file seal between 2027-03-11 and 2027-04-10
         Why: not on file
         After: deed
         Apply: between 2027-03-04 and 2027-04-03, as it takes 1 week
    """

  expect run_for(deed_office, with_names(events), "--today 2027-01-09 --on 2027-04-10")
    == not_clear(expected)
}

test "a certification's order is set aside if it wouldn't last, though its paper stands" {
  events = [filed("2027-01-04", "deed", "D1"), applied_to_certify("2027-01-05", "seal", "D1")]
  expected = """
    Not clear to marry on 2027-02-12: 1 step to do.
    Possible dates: none

    Steps on 2027-01-09:
      deed  stands
      seal  not on file

    To do for a ceremony on 2027-02-12, in this order:
      1. Get and file seal between 2027-01-16 and 2027-02-12
         Why: not on file
         Apply again: by 2027-02-05, as it takes 1 week
    """

  expect run_for(deed_office, with_names(events), "--today 2027-01-09 --on 2027-02-12")
    == not_clear(expected)
}
