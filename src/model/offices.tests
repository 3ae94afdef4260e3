// The offices that the model is tried on.
import time { Date }
import ../calendar { Period }
import ../office { Policy, Requirement }
import ../timetable { Weekday, Weekdays }

const max_requirements = 6
pub const max_steps = 2 * max_requirements  // Each partner may need them all.

// Every count up to `max_requirements` divides this, and so does `max_steps`, so a Pick reaches the
// items of such a list equally often.
pub const pick_count = 60

// Chooses an item of a list, counting round and round.
pub type Pick = Int where 0 <= it < pick_count

pub type Validity = forever | ten_days | forty_five_days | four_months
pub type Wait = no_wait | two_days | one_week | one_month
pub type Condition = always | when_divorced | unless_divorced | when_divorced_and_renamed

pub type Form =
  | document(is_joint: Bool, has_expiry: Bool)
  | certification(of: Pick, is_translation: Bool, has_expiry: Bool)
  | notice(is_joint: Bool, relies_on: [Bool; 5])

pub data Draft {
  form: Form,
  validity: Validity,
  wait: Wait,
  condition: Condition,
  shows_name: Bool,
  shows_status: Bool,
}

// Few drawn offices have a long chain, so one that does is written out, and only its periods drawn.
pub type Terms =
  | chain(validities: [Validity; 4], waits: [Wait; 4])
  | drawn(drafts: [Draft; max_requirements], count: Pick)

pub fn Terms.policy(self) -> Policy {
  var details = Map<Text, List<Text>>()
  details["name"] = []
  details["status"] = ["single", "divorced"]
  requirements = match self {
    :chain(validities, waits) => chain(validities, waits)
    :drawn(drafts, count) => drawn(drafts[count % drafts.size..])
  }

  Policy { details, requirements }
}

// An office's weekdays.
pub type Week = every_day | only(Weekday) | several(Weekday, others: [Bool; 7])

// It divides `pick_count`, and lets a closure take in a whole week and both its weekends.
const closure_lengths = 12

// Some days in a row on which an office is shut, which start so many days from today.
pub data Closure { start: Pick, length: Pick }

// The days that an office keeps, and how long its papers take.
pub data Habits {
  open: Week,
  ceremonies: Week,
  closures: [Closure; 4],
  takes: [Wait; max_requirements],
}

pub fn Habits.apply(self, edit policy: Policy, today: Date) {
  policy.open = @open.weekdays()
  policy.ceremonies = @ceremonies.weekdays()
  for at, closure in @closures {
    for day in 0..closure.length % closure_lengths {
      date = today.plus_days(closure.start * (at + 1) + day) else panic("the tests stay in range")
      policy.closed.push(date)
    }
  }

  for at, edit requirement in policy.requirements {
    if requirement.kind is not :notice { requirement.takes = @takes[at].period() }
  }
}

fn Week.weekdays(self) -> Weekdays {
  match self {
    :every_day => Weekday.all
    :only(weekday) => [weekday]
    :several(weekday, others) => Weekday.all.filter(other => others[Int(other)]) + [weekday]
  }
}

fn Validity.period(self) -> Period? {
  match self {
    :forever => none
    :ten_days => Period { count: 10, unit: :day }
    :forty_five_days => Period { count: 45, unit: :day }
    :four_months => Period { count: 4, unit: :month }
  }
}

fn Wait.period(self) -> Period? {
  match self {
    :no_wait => none
    :two_days => Period { count: 2, unit: :day }
    :one_week => Period { count: 7, unit: :day }
    :one_month => Period { count: 1, unit: :month }
  }
}

fn matching(detail: Text, value: Text) -> Map<Text, List<Text>> {
  Map.of_pairs([(detail, List.filled(1, value))])
}

fn chain(validities: [Validity; 4], waits: [Wait; 4]) -> List<Requirement> {
  var requirements: List<Requirement> = [
    Requirement { kind: :document, name: "birth", shows: ["name"] },
    Requirement { kind: :certification, name: "translation", of: "birth", unless_in: ["en"] },
    Requirement { kind: :certification, name: "seal", of: "translation", unless_in: ["en"] },
    Requirement { kind: :document, name: "decree", when: matching("status", "divorced") },
    Requirement { kind: :notice, name: "notice", relies_on: ["translation", "decree"] },
    Requirement {
      kind: :notice,
      name: "licence",
      is_joint: true,
      shows: ["name"],
      relies_on: ["notice"],
    },
  ]
  for at, rule in [0, 1, 4, 5] { requirements[rule].valid_for = validities[at].period() }
  for at, rule in [1, 3, 4, 5] { requirements[rule].wait = waits[at].period() }
  requirements
}

fn drawn(drafts: [Draft]) -> List<Requirement> {
  var requirements = List<Requirement>()
  for draft in drafts {
    var requirement = draft.form.after(requirements)
    requirement.valid_for = draft.validity.period()
    if draft.shows_name { requirement.shows.push("name") }
    if draft.shows_status { requirement.shows.push("status") }

    // Four waits of a month may leave no date at all, and the model can't search the calendar.
    months = requirements.count(other => other.wait?.unit == :month)
    if months < 3 or draft.wait is not :one_month { requirement.wait = draft.wait.period() }

    match draft.condition {
      :always => {}
      :when_divorced => requirement.when = matching("status", "divorced")
      :unless_divorced => requirement.unless = matching("status", "divorced")
      :when_divorced_and_renamed => {
        requirement.when = matching("status", "divorced")
        requirement.unless = matching("name", "given")
      }
    }

    requirements.push(requirement)
  }

  requirements
}

// A certification with nothing to certify becomes a document.
fn Form.after(self, earlier: [Requirement]) -> Requirement {
  name = "r{earlier.size}"
  match self {
    :document(is_joint, has_expiry) => Requirement { kind: :document, name, is_joint, has_expiry }
    :certification(of, is_translation, has_expiry) => {
      papers = earlier.filter(other => other.kind is not :notice)
      if papers.is_empty() { return Requirement { kind: :document, name, has_expiry } }
      Requirement {
        kind: :certification,
        name,
        of: papers[of % papers.size].name,
        unless_in: if is_translation { ["en"] } else { [] },
        has_expiry,
      }
    }
    :notice(is_joint, relies_on) => {
      var notice = Requirement { kind: :notice, name, is_joint }
      for at, other in earlier {
        if relies_on[at] { notice.relies_on.push(other.name) }
      }

      notice
    }
  }
}
