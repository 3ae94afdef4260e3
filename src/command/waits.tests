// The waits that the report shows, and when it says that it supposes newly issued papers.
import json
import server/scenarios
import ../events { ana_and_ben, certified, filed, notice_given, objected }
import ../history { Couple, Event }
import ../main { not_clear, run_for }

with scenarios

const decree_office = `{"details": {"status": ["single", "divorced"]}, "requirements": [`
  + `{"type": "document", "name": "passport"}, `
  + `{"type": "document", "name": "decree", "when": {"status": ["divorced"]}, "wait": "300 days"}, `
  + `{"type": "notice", "name": "notice", "wait": "28 days", "valid_for": "1 year", `
  + `"relies_on": ["passport", "decree"]}]}`

const seal_office = `{"details": {}, "requirements": [`
  + `{"type": "document", "name": "affidavit", "joint": true, "wait": "2 weeks"}, `
  + `{"type": "certification", "name": "seal", "of": "affidavit", "wait": "1 day"}, `
  + `{"type": "notice", "name": "banns", "joint": true, "wait": "1 month", "relies_on": ["seal"]}, `
  + `{"type": "notice", "name": "declaration", "joint": true, "relies_on": ["banns"]}]}`

// A new certificate would run out before its apostille had come and the notice had waited.
const slow_apostille_office = `{"requirements": [`
  + `{"type": "document", "name": "certificate", "joint": true, "valid_for": "6 weeks"}, `
  + `{"type": "certification", "name": "apostille", "of": "certificate", "takes": "3 weeks"}, `
  + `{"type": "notice", "name": "notice", "joint": true, "wait": "28 days", `
  + `"relies_on": ["apostille"]}]}`

fn with_ben_divorced(history: [Event]) -> Couple {
  var couple = ana_and_ben(history)
  couple.partners[0].details["status"] = "single"
  couple.partners[1].details["status"] = "divorced"
  couple
}

fn anas_passport() -> Event {
  filed("2027-01-04", "passport", "P1", "ana", issued: "2021-05-10")
}

fn bens_passport() -> Event {
  filed("2027-01-04", "passport", "P2", "ben", issued: "2019-08-01")
}

fn bens_decree(on: Str, issued: Str) -> Event { filed(on, "decree", "D1", "ben", issued) }

test "each wait is shown in the office's unit, and only a notice waits for what it's after" {
  expected = """
    Not clear to marry on 2027-04-10: 4 steps to do.
    Possible dates: none

    Steps on 2027-01-09:
      affidavit    not on file
      seal         not on file
      banns        not on file
      declaration  not on file

    To do for a ceremony on 2027-04-10, in this order:
      1. Get and file affidavit between 2027-01-09 and 2027-02-24
         Why: not on file
         Wait: 2 weeks from its issue. One issued earlier may have done its waiting, so file that first.
      2. Get and file seal between 2027-01-09 and 2027-03-09
         Why: not on file
         After: affidavit
         Wait: 1 day from its issue. One issued earlier may have done its waiting, so file that first.
      3. Give banns between 2027-01-23 and 2027-03-10
         Why: not on file
         After: affidavit plus 2 weeks, seal plus 1 day
         Wait: 1 month from the day it's given
      4. Give declaration between 2027-02-23 and 2027-04-10
         Why: not on file
         After: banns plus 1 month
    """

  expect run_for(seal_office, ana_and_ben(), "--today 2027-01-09 --on 2027-04-10")
    == not_clear(expected)
}

test "the list under an objection shows the same waits, and the headline is the objection's" {
  objection = objected("2027-01-04", "O1")
  options = "--today 2027-01-09 --on 2027-02-01"
  blocked = run_for(seal_office, ana_and_ben([objection]), options).stdout
  expect blocked.lines()[0] == "Not clear to marry on 2027-02-01: an objection is unresolved."
  expect blocked.contains("After: affidavit plus 2 weeks, seal plus 1 day\n")
  expect blocked.cut_text("To do").1
    == run_for(seal_office, ana_and_ben(), options).stdout.cut_text("To do").1
}

test "in JSON, a task has its wait last, and only if it has one" {
  expected =
    `{"today":"2027-01-09","wanted":"2027-03-06","verdict":"too_soon","objections":[],"steps":[`
      + `{"step":{"name":"passport","partner":"ana"}},`
      + `{"step":{"name":"passport","partner":"ben"},"problem":"missing"},`
      + `{"step":{"name":"decree","partner":"ben"},"problem":"missing"},`
      + `{"step":{"name":"notice","partner":"ana"},"problem":"missing"},`
      + `{"step":{"name":"notice","partner":"ben"},"problem":"missing"}],`
      + `"planned":"2027-12-03","to_do":[`
      + `{"step":{"name":"passport","partner":"ben"},"kind":"document","problem":"missing",`
      + `"from":"2027-01-09","by":"2027-11-05","after":[]},`
      + `{"step":{"name":"decree","partner":"ben"},"kind":"document","problem":"missing",`
      + `"from":"2027-01-09","by":"2027-01-09","after":[],"wait":"300 days"},`
      + `{"step":{"name":"notice","partner":"ana"},"kind":"notice","problem":"missing",`
      + `"from":"2027-01-09","by":"2027-11-05","after":[],"wait":"28 days"},`
      + `{"step":{"name":"notice","partner":"ben"},"kind":"notice","problem":"missing",`
      + `"from":"2027-11-05","by":"2027-11-05",`
      + `"after":[{"name":"passport","partner":"ben"},{"name":"decree","partner":"ben"}],"wait":"28 days"}]}`
  expect run_for(
    decree_office,
    with_ben_divorced([anas_passport()]),
    "--today 2027-01-09 --on 2027-03-06 --json",
  ) == not_clear(json.pretty(expected))
}

test "a notice that's given again replaces the first, and its wait starts over" {
  events = [
    anas_passport(),
    bens_passport(),
    bens_decree("2027-01-04", issued: "2019-06-03"),
    notice_given("2027-01-05", "notice", "ana"),
    notice_given("2027-01-05", "notice", "ben"),
    notice_given("2027-03-01", "notice", "ana"),
  ]
  expected = """
    Not clear to marry on 2027-03-06: the next date that can be reached is 2027-03-29.
    Possible dates: 2027-03-29 through 2028-01-04

    Steps on 2027-03-01:
      passport (ana)  stands
      passport (ben)  stands
      decree (ben)    stands
      notice (ana)    waiting until 2027-03-29, valid through 2028-02-29
      notice (ben)    stands, valid through 2028-01-04
    """

  expect run_for(decree_office, with_ben_divorced(events), "--today 2027-03-01 --on 2027-03-06")
    == not_clear(expected)
}

test "a date that's put off for a paper's wait is said to suppose a new paper" {
  events = [anas_passport(), bens_passport()]
  expected = """
    Not clear to marry on 2027-03-06: with newly issued papers, the next date that can be reached is 2027-12-03.
    Possible dates: none

    Steps on 2027-01-09:
      passport (ana)  stands
      passport (ben)  stands
      decree (ben)    not on file
      notice (ana)    not on file
      notice (ben)    not on file

    To do for a ceremony on 2027-12-03, in this order:
      1. Get and file decree (ben) on 2027-01-09
         Why: not on file
         Wait: 300 days from its issue. One issued earlier may have done its waiting, so file that first.
      2. Give notice (ana) between 2027-01-09 and 2027-11-05
         Why: not on file
         Wait: 28 days from the day it's given
      3. Give notice (ben) on 2027-11-05
         Why: not on file
         After: decree (ben) plus 300 days
         Wait: 28 days from the day it's given
    """

  expect run_for(decree_office, with_ben_divorced(events), "--today 2027-01-09 --on 2027-03-06")
    == not_clear(expected)
}

test "a certification's wait supposes a new paper too" {
  events = [filed("2027-01-04", "affidavit", "A1", issued: "2026-11-02")]
  expected = """
    Not clear to marry on 2027-02-01: with newly issued papers, the next date that can be reached is 2027-02-10.
    Possible dates: none

    Steps on 2027-01-09:
      affidavit    stands
      seal         not on file
      banns        not on file
      declaration  not on file

    To do for a ceremony on 2027-02-10, in this order:
      1. Get and file seal on 2027-01-09
         Why: not on file
         Wait: 1 day from its issue. One issued earlier may have done its waiting, so file that first.
      2. Give banns on 2027-01-10
         Why: not on file
         After: seal plus 1 day
         Wait: 1 month from the day it's given
      3. Give declaration on 2027-02-10
         Why: not on file
         After: banns plus 1 month
    """

  expect run_for(seal_office, ana_and_ben(events), "--today 2027-01-09 --on 2027-02-01")
    == not_clear(expected)
}

test "filing an old paper that has done its waiting keeps the date" {
  events = [anas_passport(), bens_passport(), bens_decree("2027-01-09", issued: "2019-06-03")]
  expected = """
    Not clear to marry on 2027-03-06: 2 steps to do.
    Possible dates: none

    Steps on 2027-01-09:
      passport (ana)  stands
      passport (ben)  stands
      decree (ben)    stands
      notice (ana)    not on file
      notice (ben)    not on file

    To do for a ceremony on 2027-03-06, in this order:
      1. Give notice (ana) between 2027-01-09 and 2027-02-06
         Why: not on file
         Wait: 28 days from the day it's given
      2. Give notice (ben) between 2027-01-09 and 2027-02-06
         Why: not on file
         Wait: 28 days from the day it's given
    """

  expect run_for(decree_office, with_ben_divorced(events), "--today 2027-01-09 --on 2027-03-06")
    == not_clear(expected)
}

test "nothing is supposed of a notice's wait, or of the wait of a paper that's on file" {
  events = [anas_passport(), bens_decree("2027-01-04", issued: "2026-05-01")]
  expected = """
    Not clear to marry on 2027-03-06: the next date that can be reached is 2027-03-25.
    Possible dates: none

    Steps on 2027-01-09:
      passport (ana)  stands
      passport (ben)  not on file
      decree (ben)    waiting until 2027-02-25
      notice (ana)    not on file
      notice (ben)    not on file

    To do for a ceremony on 2027-03-25, in this order:
      1. Get and file passport (ben) between 2027-01-09 and 2027-02-25
         Why: not on file
      2. Give notice (ana) between 2027-01-09 and 2027-02-25
         Why: not on file
         Wait: 28 days from the day it's given
      3. Give notice (ben) on 2027-02-25
         Why: not on file
         After: passport (ben)
         Wait: 28 days from the day it's given
    """

  expect run_for(decree_office, with_ben_divorced(events), "--today 2027-01-09 --on 2027-03-06")
    == not_clear(expected)
}

test "a wait that no date leaves time for is reported, and not planned" {
  office = `{"requirements": [{"type": "notice", "name": "banns", "valid_for": "1 month", "wait": "1 month"}]}`
  result = run_for(office, ana_and_ben(), "--today 9990-01-01")
  expect result.exit_code == 1 and not result.stdout.contains("To do")
  expect result.stdout.lines()[0]
    == "Not clear to marry: with newly issued papers, no date leaves time for the waiting."
}

test "a report of no date says that it supposes new papers, as those at home may do" {
  expected = """
    Not clear to marry on 2027-02-10: with newly issued papers, no date leaves time for the waiting.
    Possible dates: none

    Steps on 2027-01-09:
      certificate  not on file
      apostille    not on file
      notice       not on file
    """

  from_home = [
    filed("2027-01-04", "certificate", "C1"),
    certified("2027-01-09", "apostille", "C1", issued: "2027-01-08"),
    notice_given("2027-01-09", "notice"),
  ]
  options = "--today 2027-01-09 --on 2027-02-10"
  expect run_for(slow_apostille_office, ana_and_ben(), options) == not_clear(expected)
  expect run_for(slow_apostille_office, ana_and_ben(from_home), options).exit_code == 0
}

test "a report of no date is about the wanted date and later ones, and sooner ones may do" {
  events = [
    filed("2027-01-04", "certificate", "C1"),
    certified("2027-01-05", "apostille", "C1"),
    notice_given("2027-01-05", "notice"),
  ]
  expected = """
    Not clear to marry on 2027-03-01: with newly issued papers, no date leaves time for the waiting.
    Possible dates: 2027-02-02 through 2027-02-14

    Steps on 2027-01-09:
      certificate  stands, valid through 2027-02-14
      apostille    stands
      notice       waiting until 2027-02-02
    """

  expect run_for(slow_apostille_office, ana_and_ben(events), "--today 2027-01-09 --on 2027-03-01")
    == not_clear(expected)
}
