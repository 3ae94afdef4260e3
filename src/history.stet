// A couple, and what has happened in their case.
import json { Json }
import time { Date }
import ./office { Name }
import ./steps { Kind }

// The history may be in any order, but events of the same day count in the order they're listed.
pub data Couple { partners: [Partner; 2], history: List<Event> }
  where partners[0].id != partners[1].id, "the partners need different ids"

pub Couple is Json

pub data Partner {
  id: Name,
  details: Map<Text, Text> = Map(),  // As they were before the first event.
}

pub type Event =
  | applied(Application)
  | filed(Filing)
  | certified(Certifying)
  | notice_given(Notice)
  | changed(Change)
  | objected(Objection)
  | decided(Decision)

pub Event is Json { tag = :member("type") }

// A paper is applied for, and is on order until it's next handed in. This names a document as a
// Filing does, or a certification as a Certifying does.
pub data Application {
  date: Date,
  document: Name? = none,
  partner: Name? = none,
  certification: Name? = none,
  of: Name? = none,
}
  where (document is none) != (certification is none),
    "an application needs `document` or `certification`, and not both",
    (certification is none) == (of is none), "a certification, and nothing else, needs `of`",
    certification is none or partner is none, "only a document has `partner`"

// A copy of a document is handed in, and replaces any earlier one.
pub data Filing {
  date: Date,
  document: Name,
  partner: Name? = none,  // It's none for a joint document.
  id: Name,               // Tells this copy from every other paper of the couple's.
  issued: Date,
  expires: Date? = none,
  language: Name? = none,
}

// A certification or a translation is handed in. It names the copy that it's of, since that copy
// may have been replaced while it was being made.
pub data Certifying {
  date: Date,
  certification: Name,
  of: Name,
  id: Name? = none,  // It only needs one to be certified in its turn.
  issued: Date,
  expires: Date? = none,
  language: Name? = none,
}

pub data Notice { date: Date, notice: Name, partner: Name? = none }

// With no partner, the detail changes for both, as a venue would. Their values have to agree.
pub data Change { date: Date, partner: Name? = none, detail: Name, to: Text }

pub data Objection { date: Date, id: Name, grounds: Text? = none }

// A later decision on the same objection, as on appeal, takes this one's place.
pub data Decision { date: Date, objection: Name, outcome: Outcome }

pub table Outcome | lifts: Bool {
  dismissed       | true
  withdrawn       | true
  upheld          | false
}

pub fn Event.date(self) -> Date {
  match self {
    :applied(application) => application.date
    :filed(filing) => filing.date
    :certified(certifying) => certifying.date
    :notice_given(notice) => notice.date
    :changed(change) => change.date
    :objected(objection) => objection.date
    :decided(decision) => decision.date
  }
}

// Something in a couple's case that can't be right.
pub data CaseError { place: Place, problem: CaseProblem }

// Where it's listed, counting from 0.
pub type Place = partners(Size) | history(Size)

pub type CaseProblem =
  | after_today
  | not_listed(Kind, Text)
  | unknown_partner(Text)
  | needs_partner(Text)
  | is_joint(Text)
  | id_reused(Text)
  | unknown_paper(Text)
  | unknown_objection(Text)
  | wrong_paper(Text)
  | issued_after_filing
  | expires_before_issue
  | needs_expiry(Text)
  | missing_detail(Text)
  | unknown_value(Text, Text)
  | values_differ(Text)

pub CaseError is Shown {
  fn text(self) -> Text {
    problem = match @problem {
      :after_today => "it's dated after today"
      :not_listed(kind, name) => "the office has no {kind.name} called \"{name}\""
      :unknown_partner(id) => "\"{id}\" isn't one of the partners"
      :needs_partner(name) => "\"{name}\" needs a partner"
      :is_joint(name) => "\"{name}\" is joint, so it has no partner"
      :id_reused(id) => "the id \"{id}\" is already in use"
      :unknown_paper(id) => "no paper \"{id}\" had been filed by then"
      :unknown_objection(id) => "no objection \"{id}\" had been made by then"
      :wrong_paper(id) => "\"{id}\" isn't the sort of paper that this certifies"
      :issued_after_filing => "the paper was issued after it was filed"
      :expires_before_issue => "the paper expires before it was issued"
      :needs_expiry(name) => "\"{name}\" needs an expiry date"
      :missing_detail(name) => "the partner has no detail called \"{name}\""
      :unknown_value(name, value) => "\"{value}\" isn't a possible value of \"{name}\""
      :values_differ(name) =>
        "the partners differ in \"{name}\", so give an event for each partner who changes"
    }

    match @place {
      :partners(position) => "partners[{position}]: {problem}"
      :history(position) => "history[{position}]: {problem}"
    }
  }
}
