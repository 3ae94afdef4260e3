// When the list says to apply for a paper that takes time.
import json
import server/scenarios
import ../events { ana_and_ben, applied, applied_to_certify, filed }
import ../examples { example_couple, weekday_office }
import ../main { not_clear, run_for }
import ./offices { slow_certificate_office }

with scenarios

test "deadlines move back through the whole chain, and onto open days" {
  expected = """
    Not clear to marry on 2027-05-15: 4 steps to do.
    Possible dates: 2027-02-05 through 2027-04-10 (Fri, Sat), except 2027-03-26

    Steps on 2027-01-09:
      passport (ana)            stands, valid through 2031-05-09
      passport (ben)            stands, valid through 2029-07-31
      birth certificate (ana)   stands, valid through 2027-04-14
      birth certificate (ben)   stands, valid through 2027-06-19
      apostille (ana)           stands
      translation (ana)         stands
      notice of marriage (ana)  waiting until 2027-02-02, valid through 2028-01-04
      notice of marriage (ben)  waiting until 2027-02-02, valid through 2028-01-04

    To do for a ceremony on 2027-05-15, in this order:
      1. Get and file birth certificate (ana) between 2027-01-25 and 2027-03-25
         Why: out of date from 2027-04-15
         Apply: by 2027-03-11, as it takes 2 weeks
      2. Get and file translation (ana) between 2027-02-01 and 2027-05-14
         Why: falls with birth certificate (ana)
         After: birth certificate (ana)
         Apply: by 2027-05-09, as it takes 5 days
      3. Get and file apostille (ana) between 2027-02-15 and 2027-04-16
         Why: falls with birth certificate (ana)
         After: birth certificate (ana)
         Apply: by 2027-03-26, as it takes 3 weeks
      4. Give notice of marriage (ana) between 2027-02-15 and 2027-04-16
         Why: falls with birth certificate (ana)
         After: birth certificate (ana), apostille (ana)
         Wait: 28 days from the day it's given
    """

  expect run_for(weekday_office, example_couple(), "--today 2027-01-09 --on 2027-05-15")
    == not_clear(expected)
}

test "a date that's put off for the time that papers take is said to suppose new papers" {
  expected = """
    Not clear to marry on 2027-05-15: with newly issued papers, the next date that can be reached is 2027-05-21.
    Possible dates: 2027-03-19 through 2027-04-10 (Fri, Sat), except 2027-03-26

    Steps on 2027-03-15:
      passport (ana)            stands, valid through 2031-05-09
      passport (ben)            stands, valid through 2029-07-31
      birth certificate (ana)   stands, valid through 2027-04-14
      birth certificate (ben)   stands, valid through 2027-06-19
      apostille (ana)           stands
      translation (ana)         stands
      notice of marriage (ana)  stands, valid through 2028-01-04
      notice of marriage (ben)  stands, valid through 2028-01-04

    To do for a ceremony on 2027-05-21, in this order:
      1. Get and file birth certificate (ana) between 2027-03-30 and 2027-04-02
         Why: out of date from 2027-04-15
         Apply: by 2027-03-19, as it takes 2 weeks
      2. Get and file translation (ana) between 2027-04-05 and 2027-05-21
         Why: falls with birth certificate (ana)
         After: birth certificate (ana)
         Apply: by 2027-05-16, as it takes 5 days
      3. Get and file apostille (ana) between 2027-04-20 and 2027-04-23
         Why: falls with birth certificate (ana)
         After: birth certificate (ana)
         Apply: by 2027-04-02, as it takes 3 weeks
      4. Give notice of marriage (ana) between 2027-04-20 and 2027-04-23
         Why: falls with birth certificate (ana)
         After: birth certificate (ana), apostille (ana)
         Wait: 28 days from the day it's given
    """

  expect run_for(weekday_office, example_couple(), "--today 2027-03-15 --on 2027-05-15")
    == not_clear(expected)
}

test "a paper has a first day to apply just if today would be too soon" {
  office = `{"requirements": [`
    + `{"type": "document", "name": "health check", "joint": true, "valid_for": "1 week", `
    + `"wait": "6 days", "takes": "10 days"}, `
    + `{"type": "document", "name": "permit", "joint": true, "valid_for": "42 days", `
    + `"takes": "10 days"}, `
    + `{"type": "document", "name": "licence", "joint": true, "valid_for": "41 days", `
    + `"takes": "10 days"}]}`
  expected = """
    Not clear to marry on 2027-03-01: 3 steps to do.
    Possible dates: none

    Steps on 2027-01-09:
      health check  not on file
      permit        not on file
      licence       not on file

    To do for a ceremony on 2027-03-01, in this order:
      1. Get and file permit between 2027-01-19 and 2027-03-01
         Why: not on file
         Apply: by 2027-02-19, as it takes 10 days
      2. Get and file licence between 2027-01-20 and 2027-03-01
         Why: not on file
         Apply: between 2027-01-10 and 2027-02-19, as it takes 10 days
      3. Get and file health check on 2027-02-23
         Why: not on file
         Apply: on 2027-02-13, as it takes 10 days
         Wait: 6 days from its issue. One issued earlier may have done its waiting, so file that first.
    """

  expect run_for(office, ana_and_ben(), "--today 2027-01-09 --on 2027-03-01") == not_clear(expected)
}

test "a certification whose paper is on the list has a first day to apply, but is never set aside" {
  office = `{"requirements": [`
    + `{"type": "document", "name": "certificate", "joint": true, "valid_for": "3 months"}, `
    + `{"type": "certification", "name": "seal", "of": "certificate", "valid_for": "1 month", `
    + `"takes": "1 week"}]}`
  events = [
    filed("2027-01-04", "certificate", "C1"),
    applied_to_certify("2027-01-05", "seal", "C1"),
  ]
  expect run_for(office, ana_and_ben(events), "--today 2027-01-09 --on 2027-05-15").stdout
      .lines()[10..]
    == [
      "  2. Get and file seal between 2027-04-16 and 2027-05-15",
      "     Why: not on file",
      "     After: certificate",
      "     Apply: between 2027-04-09 and 2027-05-08, as it takes 1 week",
    ]
}

// A month from 28 February is too soon, and a month from 1 March is too late.
test "if months leave no day to apply, the last day is given for both" {
  office = `{"requirements": [{"type": "document", "name": "permit", "joint": true, `
    + `"valid_for": "2 days", "takes": "1 month"}]}`
  options = "--today {each("2027-01-09", "2027-02-28")} --on 2027-03-30"
  expect run_for(office, ana_and_ben(), options).stdout.lines()[7..] == [
    "  1. Get and file permit between 2027-03-29 and 2027-03-30",
    "     Why: not on file",
    "     Apply: on 2027-02-28, as it takes 1 month",
  ]
}

test "a paper that has to be issued on a day that no month leads to is still planned for" {
  office = `{"requirements": [{"type": "document", "name": "permit", "joint": true, `
    + `"valid_for": "1 day", "takes": "1 month"}]}`
  expected = """
    Not clear to marry on 2027-03-30: 1 step to do.
    Possible dates: none

    Steps on 2027-01-09:
      permit  not on file

    To do for a ceremony on 2027-03-30, in this order:
      1. Get and file permit on 2027-03-30
         Why: not on file
         Apply: on 2027-02-28, as it takes 1 month
    """

  expect run_for(office, ana_and_ben(), "--today 2027-01-09 --on 2027-03-30") == not_clear(expected)
}

test "in JSON, the first day to apply comes before the last, and then what's set aside" {
  options = "--today 2027-01-09 --on 2027-05-15 --json"
  expected = `"takes":"10 days",`
    + `"apply_from":"2027-02-06","apply_by":"2027-04-06","set_aside":"2027-01-04"}`
  result =
    run_for(slow_certificate_office, ana_and_ben([applied("2027-01-04", "certificate")]), options)
  expect json.parse(result.stdout).at("to_do").json().contains(expected)
}
