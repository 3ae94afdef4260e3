const passport = `{"type": "document", "name": "passport"}`

fn office_of(requirements: [Str]) -> Office {
  details = `"details": {"name": [], "status": ["single", "divorced"]}`
  Office(json.decode_strict<Policy>("\{{details}, \"requirements\": [{requirements.join(", ")}]}"))
}

fn refusal(requirements: [Str]) -> Text {
  _ = office_of(requirements) catch e { return "{e}" }
  "accepted"
}

test "a rule knows what it depends on, and a certification is joint if its paper is" {
  office = office_of([
    passport,
    `{"type": "document", "name": "contract", "joint": true}`,
    `{"type": "certification", "name": "seal", "of": "contract"}`,
    `{"type": "notice", "name": "banns", "relies_on": ["seal", "passport", "seal"]}`,
  ])
  expect office.rules.map(rule => rule.is_joint) == [false, true, true, false]
  expect office.rules[2].bases == [1] and office.rules[3].bases == [0, 1, 2]
  expect office.find("banns") == 3 and office.find("visa") is none
}

test "requirements that don't fit together are refused" {
  expect refusal([passport, passport]) == `requirement "passport": it's listed twice`
  expect refusal([`{"type": "certification", "name": "seal", "of": "passport"}`, passport])
    == `requirement "seal": it depends on "passport", which has to be listed before it`
  expect refusal([`{"type": "notice", "name": "banns", "relies_on": ["banns"]}`])
    == `requirement "banns": it depends on "banns", which has to be listed before it`
  expect refusal([
    `{"type": "notice", "name": "banns"}`,
    `{"type": "certification", "name": "seal", "of": "banns"}`,
  ]) == `requirement "seal": a notice can't be certified`
}

table Misfit          | requirement: Str                                         | message: Str {
  no_paper            | `{"type": "certification", "name": "a"}`                 | "needs `of`"
  certifying_document | `{"type": "document", "name": "a", "of": "passport"}`    | "needs `of`"
  language            | `{"type": "document", "name": "a", "unless_in": ["en"]}` | "only a certification"
  joint               | `{"type": "certification", "name": "a", "of": "passport", "joint": true}` | "is joint if"
  relying             | `{"type": "document", "name": "a", "relies_on": ["passport"]}` | "only a notice"
  expiry              | `{"type": "notice", "name": "a", "has_expiry": true}`    | "and not `has_expiry`"
  slow_notice         | `{"type": "notice", "name": "a", "takes": "1 week"}`     | "has `takes`"
  blank               | `{"type": "document", "name": " "}`                      | "can't be blank"
  period              | `{"type": "document", "name": "a", "valid_for": "6"}`    | "must be a period"
  misspelled          | `{"type": "document", "name": "a", "validfor": "6 days"}` | "validfor"
}

test "a field that would be ignored or misread is refused" {
  misfit = each(Misfit.all)
  expect refusal([passport, misfit.requirement]).contains(misfit.message)
}

fn refusal_of_field(field: Str) -> Text {
  _ = json.decode_strict<Policy>("\{\"requirements\": [], {field}}") catch e { return "{e}" }
  "accepted"
}

test "an office's days have to be weekdays and dates, and a refusal names the field" {
  field = each("open", "ceremonies")
  expect refusal_of_field("\"{field}\": []") == "\"{field}\": needs at least one weekday"
  unknown = each("Sat ", "sat", "Saturday", "saturday", "")
  expect refusal_of_field("\"{field}\": [\"Fri\", \"{unknown}\"]")
    == "\"{field}[1]\": must be Mon, Tue, Wed, Thu, Fri, Sat or Sun"
  expect refusal_of_field(`"closed": ["2027-02-30"]`).starts_with(`"closed[0]": must be a date`)
  expect refusal_of_field(`"closed": []`) == "accepted"
}

test "a requirement can only name the office's details and their values" {
  expect refusal([`{"type": "document", "name": "a", "shows": ["nmae"]}`])
    == `requirement "a": "nmae" isn't one of the office's details`
  expect refusal([`{"type": "document", "name": "a", "unless": {"status": ["Single"]}}`])
    == `requirement "a": "Single" isn't a possible value of "status"`
  expect refusal([`{"type": "document", "name": "a", "when": {"name": ["Ana"]}}`])
    .contains("needs the possible values")
  expect refusal([`{"type": "document", "name": "a", "when": {"status": []}}`])
    .contains("needs the possible values")
  expect refusal([`{"type": "document", "name": "a", "unless": {"name": ["Ana"]}}`]) == "accepted"
}

test "a paper has to be able to outlast the waits that follow it" {
  medical = `{"type": "document", "name": "medical", "valid_for": "30 days", "wait": "3 days"}`
  banns = `{"type": "notice", "name": "banns", "wait": "3 weeks", "relies_on": ["medical"]}`
  licence = `{"type": "notice", "name": "licence", "wait": "5 days", "relies_on": ["banns"]}`
  expect refusal([medical, banns, licence]) == "accepted"
  expect refusal([medical, banns, licence.replace("5 days", "6 days")])
    == `requirement "medical": it always expires in the 30 days of waiting that follow`
}

test "an office isn't refused for a wait that spares those who need the paper" {
  expect refusal([
    `{"type": "document", "name": "affidavit", "valid_for": "30 days", "when": {"status": ["single"]}}`,
    `{"type": "notice", "name": "notice", "wait": "1 week", "relies_on": ["affidavit"]}`,
    `{"type": "notice", "name": "inquiry", "wait": "6 weeks", "when": {"status": ["divorced"]}, "relies_on": ["notice"]}`,
  ]) == "accepted"
}
