import json
import ./events {
  applied, applied_to_certify, certified, changed, decided, filed, notice_given, objected,
}
import ./helpers { date }
import ./history { Partner }
import ./office { Policy }
import ./steps { Fault, faults_on }

const policy = """
  \{"details": \{"name": [], "venue": [], "status": ["single", "divorced"]}, "requirements": [
    \{"type": "document", "name": "passport", "has_expiry": true},
    \{"type": "document", "name": "birth", "shows": ["name"]},
    \{"type": "document", "name": "decree", "when": \{"status": ["divorced"]}},
    \{"type": "certification", "name": "stamp", "of": "decree"},
    \{"type": "document", "name": "permit", "joint": true, "shows": ["venue"],
      "unless": \{"venue": ["hall"]}},
    \{"type": "certification", "name": "translation", "of": "birth", "unless_in": ["en"]},
    \{"type": "certification", "name": "seal", "of": "translation"},
    \{"type": "notice", "name": "notice", "relies_on": ["translation"]},
    \{"type": "notice", "name": "licence", "joint": true, "relies_on": ["notice"]}
  ]}
  """

fn birth(on: Str, id: Str, language: Str = "fr", partner: Str = "ana") -> Event {
  filed(on, "birth", id, partner, language: language)
}

fn passport(issued: Str, expires: Str?) -> Event {
  filed("2027-01-05", "passport", "P", "ana", issued, expires)
}

fn partner(id: Str) -> Partner {
  Partner {
    id,
    details: Map.of_pairs([("name", "given"), ("venue", "hall"), ("status", "single")]),
  }
}

fn steps_after(events: [Event]) -> Steps {
  partners = [partner("ana"), partner("ben")]
  office = Office(json.decode_strict<Policy>(policy))
  replay(office, Couple { partners, history: events }, date("2027-06-01"))
}

// Describes Ana's step with this name, or the couple's.
fn status(name: Str, events: [Event]) -> Text {
  steps = steps_after(events)
  at = steps.find_where(step => step.name == name and step.partner != "ben")
    else return "not needed"
  match faults_on(steps, date("2027-06-01").day_number())[at] {
    none => "stands"
    some(:base_replaced(base)) => "{steps[base].name} replaced"
    some(:base_fallen(base)) => "{steps[base].name} fallen"
    some(:too_early(base)) => "before {steps[base].name}"
    some(fault) => "{fault}"
  }
}

fn translated() -> List<Event> {
  [birth("2027-01-01", "B1"), certified("2027-01-02", "translation", "B1", id: "T1")]
}

test "replacing a document voids its certifications, and theirs" {
  var events = translated() + [certified("2027-01-03", "seal", "T1")]
  expect status("translation", events) == "stands" and status("seal", events) == "stands"

  events.push(birth("2027-01-03", "B2"))
  expect status("translation", events) == "birth replaced"
  expect status("seal", events) == "translation fallen"

  events.push(certified("2027-01-04", "translation", "B2"))
  expect status("translation", events) == "stands"
  expect status("seal", events) == "translation replaced"
}

test "a late certification of the old copy neither counts nor pushes out a good one" {
  replaced: List<Event> = [birth("2027-01-01", "B1"), birth("2027-01-02", "B2")]
  late = certified("2027-01-09", "translation", "B1")
  expect status("translation", replaced + [late]) == "birth replaced"
  expect status("translation", replaced + [certified("2027-01-03", "translation", "B2"), late])
    == "stands"
}

test "a copy in the office's language needs no translation, and so no seal on one" {
  name = each("translation", "seal")
  expect status(name, [birth("2027-01-01", "B1", "en")]) == "not needed"
  expect status(name, [birth("2027-01-01", "B1", "fr")]) == "missing"
  expect status(name, []) == "missing"
}

test "a notice rests on the copies that were on file when it was given" {
  given = translated() + [notice_given("2027-01-02", "notice", "ana")]
  expect status("notice", given) == "stands"
  expect status("notice", given + [birth("2027-02-01", "B2", "en")]) == "birth replaced"
  expect status("notice", given + [birth("2027-02-01", "B2", partner: "ben")]) == "stands"
  expect status("notice", [notice_given("2027-01-02", "notice", "ana")] + translated())
    == "before translation"
}

test "a joint step rests on both partners' papers" {
  ana = translated() + [notice_given("2027-01-03", "notice", "ana")]
  ben = [birth("2027-01-01", "B2", "en", "ben"), notice_given("2027-01-03", "notice", "ben")]
  licence = notice_given("2027-01-04", "licence")
  expect status("licence", ana + [licence]) == "before notice"
  expect status("licence", [licence] + ana + ben) == "stands"
}

// Says since when Ana's paper with this name, or the couple's, has been on order.
fn on_order(name: Str, events: [Event]) -> Text {
  steps = steps_after(events)
  step = steps.first_where(step => step.name == name and step.partner != "ben")
    else panic("the test's step is needed")
  order = step.order else return "no"
  "{Date.from_day_number(order.applied)}{if order.is_outdated { ", outdated" } else { "" }}"
}

test "a document is on order from its latest application until it's next filed" {
  first = applied("2027-01-04", "birth", "ana")
  expect on_order("birth", [first]) == "2027-01-04"
  expect on_order("birth", [applied("2027-01-31", "birth", "ana"), first]) == "2027-01-31"
  expect on_order("birth", [first, birth("2027-01-04", "B1")]) == "no"
  expect on_order("birth", [birth("2027-01-04", "B1"), first]) == "2027-01-04"
}

test "an order is outdated by a later change to a detail that it shows, until the next application" {
  first = applied("2027-01-04", "birth", "ana")
  renamed = changed("2027-02-01", "name", "Ana Roy", "ana")
  expect on_order("birth", [first, renamed]) == "2027-01-04, outdated"
  expect on_order("birth", [first, renamed, changed("2027-02-02", "name", "given", "ana")])
    == "2027-01-04, outdated"
  expect on_order("birth", [first, renamed, applied("2027-02-01", "birth", "ana")]) == "2027-02-01"
  expect on_order("birth", [applied("2027-02-01", "birth", "ana"), renamed])
    == "2027-02-01, outdated"
  expect on_order("birth", [first, changed("2027-02-01", "name", "Bo", "ben")]) == "2027-01-04"
  expect on_order("birth", [first, changed("2027-02-01", "venue", "barn", "ana")]) == "2027-01-04"
}

test "a joint paper's order is outdated by either partner's change" {
  moved = changed("2027-02-01", "venue", "barn", each(some("ana"), some("ben"), none))
  expect on_order("permit", [applied("2027-01-04", "permit"), moved]) == "2027-01-04, outdated"
}

test "one partner's order has nothing to do with the other's" {
  expect on_order("birth", [applied("2027-01-04", "birth", "ben")]) == "no"
  expect on_order("birth", [
    applied("2027-01-04", "birth", "ana"),
    birth("2027-01-05", "B1", partner: "ben"),
  ]) == "2027-01-04"
}

test "a certification is on order only for the copy that it names" {
  var events: List<Event> = [
    birth("2027-01-01", "B1"),
    applied_to_certify("2027-01-02", "translation", "B1"),
  ]
  expect on_order("translation", events) == "2027-01-02"

  events.push(birth("2027-01-03", "B2"))
  expect on_order("translation", events) == "no"

  events.push(applied_to_certify("2027-01-04", "translation", "B2"))
  events.push(applied_to_certify("2027-01-05", "translation", "B1"))
  events.push(certified("2027-01-06", "translation", "B1"))
  expect on_order("translation", events) == "2027-01-04"

  events.push(certified("2027-01-07", "translation", "B2"))
  expect on_order("translation", events) == "no"
}

fn refusal(events: [Event]) -> Text {
  _ = steps_after(events) catch e { return "{e}" }
  "accepted"
}

test "an event that can't be right is refused, by its place in the list" {
  first = birth("2027-01-01", "B1")
  expect refusal([notice_given("2027-06-02", "notice", "ana"), first])
    == "history[0]: it's dated after today"
  expect refusal([notice_given("2027-06-01", "notice", "ana"), first]) == "accepted"
  expect refusal([first, first]) == `history[1]: the id "B1" is already in use`
  expect refusal([notice_given("2027-01-01", "birth", "ana")])
    == `history[0]: the office has no notice called "birth"`
  expect refusal([notice_given("2027-01-01", "notice", "cy")])
    == `history[0]: "cy" isn't one of the partners`
  expect refusal([notice_given("2027-01-01", "notice")]) == `history[0]: "notice" needs a partner`
  expect refusal([notice_given("2027-01-01", "licence", "ana")])
    == `history[0]: "licence" is joint, so it has no partner`
  expect refusal([first, certified("2026-12-31", "translation", "B1")])
    == `history[1]: no paper "B1" had been filed by then`
  expect refusal([first, certified("2027-01-02", "seal", "B1")])
    == `history[1]: "B1" isn't the sort of paper that this certifies`
}

test "an application for a document is refused as its filing would be" {
  expect refusal([applied("2027-06-01", "birth", "ana"), applied("2027-01-01", "permit")])
    == "accepted"
  expect refusal([applied("2027-06-02", "birth", "ana")]) == "history[0]: it's dated after today"
  expect refusal([applied("2027-01-01", "birth", "cy")])
    == `history[0]: "cy" isn't one of the partners`
  expect refusal([applied("2027-01-01", "birth")]) == `history[0]: "birth" needs a partner`
  expect refusal([applied("2027-01-01", "permit", "ana")])
    == `history[0]: "permit" is joint, so it has no partner`

  name = each("brith", "translation", "notice")
  expect refusal([applied("2027-01-01", name, "ana")])
    == "history[0]: the office has no document called \"{name}\""
}

test "an application for a certification needs the right sort of copy to have been filed" {
  first = birth("2027-01-01", "B1")
  application = applied_to_certify("2027-01-01", "translation", "B1")
  expect refusal([first, application]) == "accepted"
  expect refusal([application, first]) == `history[0]: no paper "B1" had been filed by then`
  expect refusal([first, applied_to_certify("2027-01-02", "seal", "B1")])
    == `history[1]: "B1" isn't the sort of paper that this certifies`
  expect refusal([first, applied_to_certify("2027-01-02", "birth", "B1")])
    == `history[1]: the office has no certification called "birth"`
}

test "a paper's dates have to make sense" {
  expect refusal([passport("2027-01-05", "2027-01-05")]) == "accepted"
  expect refusal([passport("2027-01-06", "2030-01-01")])
    == "history[0]: the paper was issued after it was filed"
  expect refusal([passport("2027-01-05", "2027-01-04")])
    == "history[0]: the paper expires before it was issued"
  expect refusal([passport("2027-01-05", none)]) == `history[0]: "passport" needs an expiry date`
}

test "a changed detail voids the papers that show it, and what depends on them" {
  renamed = changed("2027-02-01", "name", "Ana Roy", "ana")
  expect status("birth", translated() + [renamed]) == `detail_changed("name")`
  expect status("translation", translated() + [renamed]) == "birth fallen"
  expect status("birth", translated() + [renamed, changed("2027-02-02", "name", "given", "ana")])
    != "stands"
  expect status("birth", translated() + [changed("2027-02-01", "name", "given", "ana")]) == "stands"
  expect status("birth", translated() + [changed("2027-02-01", "name", "Bo", "ben")]) == "stands"
  expect status("birth", translated() + [changed("2027-02-01", "venue", "barn", "ana")]) == "stands"
}

test "a paper shows the details of the day it was issued" {
  renamed = changed("2027-02-01", "name", "Ana Roy", "ana")
  expect status("birth", [renamed, birth("2027-02-01", "B1")]) == "stands"
  expect status("birth", [birth("2027-02-01", "B1"), renamed]) == `detail_changed("name")`

  old_copy = filed("2027-03-01", "birth", "B1", "ana", issued: "2027-01-31")
  expect status("birth", [renamed, old_copy]) == `detail_changed("name")`
}

test "what's needed follows the latest details" {
  expect status(each("decree", "stamp", "permit"), []) == "not needed"
  expect status(each("decree", "stamp"), [changed("2027-02-01", "status", "divorced", "ana")])
    == "missing"
  expect status("permit", [changed("2027-02-01", "venue", "barn", each(some("ben"), none))])
    == "missing"
}

test "a detail that's missing or misspelled is refused" {
  expect refusal([changed("2027-02-01", "nmae", "Bo", "ana")])
    == `history[0]: the partner has no detail called "nmae"`
  expect refusal([changed("2027-02-01", "status", "Divorced", "ana")])
    == `history[0]: "Divorced" isn't a possible value of "status"`

  office = Office(json.decode_strict<Policy>(policy))
  var couple = Couple { partners: [partner("ana"), Partner { id: "ben" }], history: [] }
  expect replay(office, couple, date("2027-06-01")) fails CaseError {
    place: :partners(1),
    problem: :missing_detail("name"),
  }

  couple.partners[0].details["status"] = "Divorced"
  expect replay(office, couple, date("2027-06-01")) fails CaseError {
    place: :partners(0),
    problem: :unknown_value("status", "Divorced"),
  }
}

test "a change is only for both while their values agree" {
  anas = changed("2027-02-01", "venue", "barn", "ana")
  both = changed("2027-02-01", "venue", each("hall", "barn", "park"))
  expect refusal([both, anas]) == "accepted"
  expect refusal([anas, both])
    == `history[1]: the partners differ in "venue", so give an event for each partner who changes`
  expect refusal([anas, changed("2027-02-01", "venue", "barn", "ben"), both]) == "accepted"
}

test "a decision needs an objection, and an old one can't be passed off as deciding a new one" {
  expect refusal([objected("2027-02-02", "O1"), decided("2027-02-01", "O1", :dismissed)])
    == `history[1]: no objection "O1" had been made by then`
  expect refusal([
    objected("2027-02-01", "O1"),
    decided("2027-02-02", "O1", :dismissed),
    objected("2027-02-03", "O1"),
  ]) == `history[2]: the id "O1" is already in use`
}
