// What the command says of input that it refuses.
import json
import server/scenarios
import ../events { ana_and_ben, applied_to_certify, changed }
import ../examples { example_couple, example_couple_json, example_office }
import ../main { refused, run_for, run_on_text }
import ./offices { banns_office, banns_read, slow_certificate_office }

with scenarios

test "a command line that can't be carried out gets a message and no verdict" {
  (arguments, message) = each(
    ("office couple", "--today is needed (see --help)"),
    ("x couple --today 2027-01-09", `"x": no such file or folder`),
    ("office x --today 2027-01-09", `"x": no such file or folder`),
    ("office couple --today 2027-01-07", "couple: history[9]: it's dated after today"),
    ("couple couple --today 2027-01-09", "couple: line 2: the name at column 3 isn't allowed here"),
  )
  expect run_on_text(example_office, example_couple_json, arguments) == refused(message)
}

test "a couple without the office's details, a past date and an impossible one are refused" {
  expect run_for(example_office, ana_and_ben(), "--today 2027-01-09")
    == refused(`-: partners[0]: the partner has no detail called "name"`)
  expect run_for(banns_office, ana_and_ben(), "--today 2027-01-09 --on 2027-01-08")
    == refused("--on: 2027-01-08 is in the past")

  misdated = json.encode(ana_and_ben([banns_read()])).replace("01-03", "02-30")
  expect run_on_text(banns_office, misdated, "office - --today 2027-01-09")
    == refused(`-: "history[0].date": must be a date, such as 2026-01-02`)
}

test "a notice that's said to take time is refused" {
  office = `{"requirements": [`
    + `{"type": "notice", "name": "banns", "joint": true, "wait": "28 days", "takes": "1 week"}]}`
  expect run_for(office, ana_and_ben(), "--today 2027-01-09")
    == refused("office: \"requirements[0]\": only a document or a certification has `takes`")
}

test "an office is refused if a paper can't outlast the wait that follows it" {
  office = `{"requirements": [{"type": "document", "name": "medical", "valid_for": "4 weeks"}, `
    + `{"type": "notice", "name": "notice", "wait": "28 days", "relies_on": ["medical"]}]}`
  expect run_for(office, ana_and_ben(), "--today 2027-01-09") == refused(
    `office: requirement "medical": it always expires in the 28 days of waiting that follow`
  )
}

test "an application is refused unless its fields name one paper" {
  one_paper = "an application needs `document` or `certification`, and not both"
  needs_of = "a certification, and nothing else, needs `of`"
  (fields, message) = each(
    (`"document": "certificate", "certification": "seal", "of": "C1"`, one_paper),
    (`"document": "certificate", "certification": "seal"`, one_paper),
    (`"partner": "ana"`, one_paper),
    (`"certification": "seal"`, needs_of),
    (`"document": "certificate", "of": "C1"`, needs_of),
    (`"certification": "seal", "of": "C1", "partner": "ana"`, "only a document has `partner`"),
  )
  couple = `{"partners": [{"id": "ana"}, {"id": "ben"}], "history": [`
    + "\{\"type\": \"applied\", \"date\": \"2027-01-05\", {fields}}]}"
  expect run_on_text(slow_certificate_office, couple, "office - --today 2027-01-09")
    == refused("-: \"history[0]\": {message}")
}

test "an application to certify a copy that was never filed is refused" {
  events = [applied_to_certify("2027-01-05", "seal", "C9")]
  expect run_for(slow_certificate_office, ana_and_ben(events), "--today 2027-01-09")
    == refused(`-: history[0]: no paper "C9" had been filed by then`)
}

test "a change without a partner is refused if their values differ" {
  var couple = example_couple([changed("2027-01-09", "status", "single")])
  couple.partners[1].details["status"] = "divorced"
  expect run_for(example_office, couple, "--today 2027-01-09") == refused(
    `-: history[10]: the partners differ in "status", so give an event for each partner who changes`
  )
}
