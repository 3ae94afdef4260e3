import ./events { ana_and_ben, changed, decided, filed, notice_given, objected }
import ./examples { example_couple, example_office }
import ./helpers { date, period }
import ./history { Event, Partner }
import ./office { Policy, Requirement }

// Assesses the example couple on 9 January 2027, after some more events.
fn assessed(wanted: Date? = none, more: [Event] = []) -> Assessment {
  office = Office(json.decode_strict<Policy>(example_office))
  assess(office, example_couple(more), date("2027-01-09"), wanted)
}

fn anas(name: Str) -> StepName { StepName { name, partner: "ana" } }

test "a couple whose papers are in order get their dates, and nothing to redo" {
  assessment = assessed()
  expect assessment.verdict == :clear and assessment.to_do == []
  expect assessment.dates == Dates { first: date("2027-02-02"), last: date("2027-04-14") }
  expect assessment.steps.has(Standing {
    step: anas("notice of marriage"),
    waits_until: date("2027-02-02"),
    valid_through: date("2028-01-04"),
  })
}

test "the verdict is about the wanted date" {
  expect assessed(date("2027-01-08")) fails PastDate { .. }
  expect assessed(date(each("2027-01-09", "2027-02-01"))).verdict == :too_soon
  expect assessed(date("2027-02-01")).planned == date("2027-02-02")
  expect assessed(date(each("2027-02-02", "2027-04-14"))).verdict == :clear
  expect assessed(date("2027-04-15")).verdict == :work_needed
}

test "a postponement lists what to redo, in order" {
  to_do = assessed(date("2027-05-15")).to_do
  expect to_do.map(task => task.step) == [
    anas("birth certificate"),
    anas("apostille"),
    anas("translation"),
    anas("notice of marriage"),
  ]
  expect to_do[0].problem == :expired(date("2027-04-15"))
  expect to_do[3] == Task {
    step: anas("notice of marriage"),
    kind: :notice,
    problem: :depends_on(anas("birth certificate")),
    from: date("2027-01-09"),
    by: date("2027-04-17"),
    after: [anas("birth certificate"), anas("apostille")],
    wait: period("28 days"),
  }
}

test "a new venue means new notices, and a later first date" {
  assessment = assessed(more: [changed("2027-01-09", "venue", "Barn")])
  expect assessment.verdict == :work_needed and assessment.dates is none
  expect assessment.planned == date("2027-02-06")
  expect assessment.to_do.map(task => task.problem)
    == [:detail_changed("venue"), :detail_changed("venue")]
}

test "an unresolved objection blocks every date" {
  event = each(objected("2027-01-09", "O2"), decided("2027-01-09", "O1", :upheld))
  assessment = assessed(each(none, some(date("2027-03-01"))), [event])
  expect assessment.verdict == :blocked and assessment.dates is none
  expect assessment.objections.size == 1
}

// Assesses a wedding on 1 April, at an office whose notice relies on a decree that has a wait.
fn assessed_with_decree(today: Str, history: [Event]) -> Assessment {
  requirements = [
    Requirement { kind: :document, name: "decree", is_joint: true, wait: period("14 days") },
    Requirement {
      kind: :notice,
      name: "notice",
      is_joint: true,
      wait: period("28 days"),
      relies_on: ["decree"],
    },
  ]
  assess(Office(Policy { requirements }), ana_and_ben(history), date(today), date("2027-04-01"))
}

test "a notice that's within its dates still has to let the wait of what it's after run" {
  decree = StepName { name: "decree", partner: none }
  expect assessed_with_decree("2027-01-09", []).to_do.map(task => (task.from, task.by, task.after))
    == [
      (date("2027-01-09"), date("2027-02-18"), []),
      (date("2027-01-23"), date("2027-03-04"), [decree]),
    ]

  filing = filed("2027-02-10", "decree", "D")
  expect assessed_with_decree("2027-02-10", [filing]).to_do[0].from == date("2027-02-24")

  (on, counts) =
    each(("2027-02-11", false), ("2027-02-23", false), ("2027-02-24", true), ("2027-03-04", true))
  assessment = assessed_with_decree(on, [filing, notice_given(on, "notice")])
  expect assessment.verdict == if counts { :clear } else { :work_needed }
  expect assessment.steps[1].problem == if counts { none } else { some(:done_before(decree)) }
}

test "an apostille that's in the office's language needs no translation" {
  policy = `{"requirements": [{"type": "document", "name": "deed", "joint": true}, `
    + `{"type": "certification", "name": "apostille", "of": "deed"}, `
    + `{"type": "certification", "name": "translation", "of": "apostille", "unless_in": ["en"]}]}`
  (language, verdict) = each(("en", Verdict.clear), ("pt", Verdict.work_needed))
  couple = `{"partners": [{"id": "ana"}, {"id": "ben"}], "history": [`
    + `{"type": "filed", "date": "2027-01-04", "document": "deed", "id": "D", `
    + `"issued": "2027-01-01", "language": "en"}, `
    + `{"type": "certified", "date": "2027-01-04", "certification": "apostille", "of": "D", `
    + "\"issued\": \"2027-01-02\", \"language\": \"{language}\"}]}"

  office = Office(json.decode_strict<Policy>(policy))
  expect assess(office, json.decode_strict<Couple>(couple), date("2027-01-09")).verdict == verdict
}

test "a wait that only some couples have can't keep the others from a date" {
  policy = `{"details": {"lives": ["here", "abroad"]}, "requirements": [`
    + `{"type": "document", "name": "medical", "valid_for": "30 days"}, `
    + `{"type": "notice", "name": "banns", "wait": "6 weeks", "when": {"lives": ["abroad"]}, `
    + `"relies_on": ["medical"]}]}`
  (lives, verdict) = each(("here", Verdict.work_needed), ("abroad", Verdict.too_soon))
  details: Map<Text, Text> = Map.of_pairs([("lives", lives)])
  partners = [Partner { id: "ana", details }, Partner { id: "ben", details }]

  office = Office(json.decode_strict<Policy>(policy))
  expect assess(office, Couple { partners, history: [] }, date("2027-01-09")).verdict == verdict
}
