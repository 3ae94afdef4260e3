// The library's main call, which says when a couple may marry and what they have to redo.
import json { Json }
import time { Date }
import ./calendar { Day, end_of_calendar }
import ./dates { Dates, is_in_order, last_date_before, open_dates }
import ./history { Couple, Event }
import ./objections { OpenObjection, is_blocked, open_objections }
import ./office { Office }
import ./plan { Plan, first_plan }
import ./replay { replay }
import ./steps { Fault, Kind, Step, Steps, are_issued_by, faults_on }

pub data Assessment {
  today: Date,
  wanted: Date?,
  verdict: Verdict,
  dates: Dates?,  // The possible ceremony dates, as things stand.
  objections: List<OpenObjection>,
  steps: List<Standing>,
  planned: Date?,  // The first date, from `wanted` or today on, that `to_do` can be done for.
  to_do: List<Task>,
}

pub Assessment is Json

// Whether the couple may marry on the wanted date, or on any if they didn't name one.
pub type Verdict =
  | clear
  | blocked      // An objection is unresolved.
  | work_needed  // They may once `to_do` is done.
  | too_soon     // There isn't time for the waiting periods.

pub data StepName { name: Text, partner: Text? }

// How a step stands today. It only has the dates if it has no problem.
pub data Standing {
  step: StepName,
  problem: Problem? = none,
  waits_until: Date? = none,  // The day on which its wait is complete, if that's still to come.
  valid_through: Date? = none,
}

// A step to do, or to do again, on a day from `from` through `by`, and after those in `after`. A
// notice also has to let their waiting periods run, so it may not be possible as soon as `from`
// if they're done late. If they're done by their own last days, it's always possible on `by`.
pub data Task {
  step: StepName,
  kind: Kind,
  problem: Problem,
  from: Date,
  by: Date,
  after: List<StepName>,
}

pub type Problem =
  | missing
  | expired(Date)  // It holds the first day on which the paper is out of date.
  | detail_changed(Text)
  | replaced(StepName)     // It was made on a copy of this that has since been replaced.
  | done_before(StepName)  // This wasn't on file yet, or was still waiting.
  | depends_on(StepName)   // This doesn't stand.

pub data PastDate { wanted: Date }

pub PastDate is Shown {
  fn text(self) -> Text { "{@wanted} is in the past" }
}

spec fn may_marry(steps: [Step], couple: Couple, today: Date, day: Day) -> Bool {
  time.epoch_day(today) <= day and is_in_order(steps, day) and not is_blocked(couple.history)
}

spec fn Assessment.is_right(
  self,
  steps: [Step],
  couple: Couple,
  today: Date,
  wanted: Date?,
) -> Bool {
  (every day: Day {
    (@dates is some(open) and open.has_day(day)) == may_marry(steps, couple, today, day)
  })
    and (if @dates is some(open) { open.has_day(time.epoch_day(open.first)) } else { true })
    and (@verdict is :blocked) == is_blocked(couple.history)
    and (@verdict is :clear)
      == if wanted is some(date) {
        may_marry(steps, couple, today, time.epoch_day(date))
      } else {
        @dates is some(open) and may_marry(steps, couple, today, time.epoch_day(open.first))
      }
}

spec fn is_never_lifted(history: [Event], id: Text) -> Bool {
  every event in history {
    if event is :decided(decision) and decision.objection == id { decision.outcome is :upheld }
  }
}

// Fails with a CaseError if the couple's case can't be right.
pub fn assess(office: Office, couple: Couple, today: Date, wanted: Date? = none) -> Assessment {
  claim if succeeds {
    result.is_right(replay(office, couple, today), couple, today, wanted)
  }

  // An objection that nobody has dismissed or withdrawn is never overlooked.
  claim every event in couple.history {
    if succeeds
        and event is :objected(objection)
        and is_never_lifted(couple.history, objection.id) {
      result.dates is none and result.verdict is :blocked
    }
  }

  if wanted is some(date) and date < today { fail PastDate { wanted: date } }
  judge(replay(office, couple, today), couple, today, wanted)
}

fn judge(steps: Steps, couple: Couple, today: Date, wanted: Date?) -> Assessment {
  proved require are_issued_by(steps, time.epoch_day(today))

  claim result.is_right(steps, couple, today, wanted)

  objections = open_objections(couple.history)
  dates = if objections.is_empty() { open_dates(steps, today.day_number()) } else { none }
  plan = first_plan(steps, today.day_number(), (wanted else today).day_number())
  planned = plan.map(found => Date.from_day_number(found.ceremony))

  verdict: Verdict = if not objections.is_empty() {
    :blocked
  } else if dates is some(open) and open.has(wanted else open.first) {
    :clear
  } else if planned is some(date) and date == (wanted else date) {
    :work_needed
  } else {
    :too_soon
  }

  Assessment {
    today,
    wanted,
    verdict,
    dates,
    objections,
    steps: standings(steps, today.day_number()),
    planned,
    to_do: if plan is some(found) { tasks(steps, found) } else { [] },
  }
}

fn standings(steps: Steps, today: Day) -> List<Standing> {
  var all = List<Standing>()
  for at, fault in faults_on(steps, today) {
    step = steps[at]
    var standing = Standing { step: name_of(step) }
    if fault is some(found) {
      standing.problem = problem_of(steps, found)
    } else if step.paper is some(paper) {
      ready = step.ready(paper.issued)
      if today < ready < end_of_calendar { standing.waits_until = Date.from_day_number(ready) }
      standing.valid_through = last_date_before(step.lapses(paper))
    }

    all.push(standing)
  }

  all
}

// The tasks are in the order in which they can be started. A step can't be started before its
// bases, which come first among the steps, so a stable sort keeps it after them.
fn tasks(steps: Steps, plan: Plan) -> List<Task> {
  var all = List<Task>()
  for at, step in steps {
    fault = plan.faults[at] else continue
    redone_bases = step.bases.filter(base => plan.faults[base.step] is not none)
    all.push(Task {
      step: name_of(step),
      kind: step.kind,
      problem: problem_of(steps, fault),
      from: Date.from_day_number(plan.earliest[at]),
      by: Date.from_day_number(plan.latest[at]),
      after: redone_bases.map(base => name_of(steps[base.step])),
    })
  }

  all.sort_by(task => task.from)
  all
}

fn name_of(step: Step) -> StepName { StepName { name: step.name, partner: step.partner } }

fn problem_of(steps: Steps, fault: Fault) -> Problem {
  match fault {
    :missing => :missing
    :expired(day) => :expired(Date.from_day_number(day))
    :detail_changed(detail) => :detail_changed(detail)
    :base_replaced(base) => :replaced(name_of(steps[base]))
    :too_early(base) => :done_before(name_of(steps[base]))
    :base_fallen(base) => :depends_on(name_of(steps[base]))
  }
}
