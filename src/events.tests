// Shorthand for the events of a test's history. With no partner, an event is for the couple, and
// with no day of issue, a paper is issued on the day that it's handed in.
import ./helpers { date }
import ./history {
  Application, Certifying, Change, Couple, Decision, Event, Filing, Notice, Objection, Outcome,
  Partner,
}
import ./office { Name }

// A couple with no details, for an office that asks for none.
pub fn ana_and_ben(history: [Event] = []) -> Couple {
  Couple { partners: [Partner { id: "ana" }, Partner { id: "ben" }], history }
}

pub fn applied(on: Str, document: Str, partner: Name? = none) -> Event {
  :applied(Application { date: date(on), document, partner })
}

pub fn applied_to_certify(on: Str, certification: Str, of: Str) -> Event {
  :applied(Application { date: date(on), certification, of })
}

pub fn filed(
  on: Str,
  document: Str,
  id: Str,
  partner: Name? = none,
  issued: Str? = none,
  expires: Str? = none,
  language: Name? = none,
) -> Event {
  :filed(Filing {
    date: date(on),
    document,
    partner,
    id,
    issued: date(issued else on),
    expires: expires.map(last => date(last)),
    language,
  })
}

pub fn certified(
  on: Str,
  certification: Str,
  of: Str,
  id: Name? = none,
  issued: Str? = none,
) -> Event {
  :certified(Certifying { date: date(on), certification, of, id, issued: date(issued else on) })
}

pub fn notice_given(on: Str, notice: Str, partner: Name? = none) -> Event {
  :notice_given(Notice { date: date(on), notice, partner })
}

pub fn changed(on: Str, detail: Str, to: Str, partner: Name? = none) -> Event {
  :changed(Change { date: date(on), partner, detail, to })
}

pub fn objected(on: Str, id: Str, grounds: Text? = none) -> Event {
  :objected(Objection { date: date(on), id, grounds })
}

pub fn decided(on: Str, objection: Str, outcome: Outcome) -> Event {
  :decided(Decision { date: date(on), objection, outcome })
}
