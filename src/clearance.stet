// The library's main call, which says when a couple may marry and what they have to redo.
part promises, proofs/clearance

import json { Json }
import time { Date }
import ./calendar { Day, Period, end_of_calendar, first_day, starting_later_never_ends_sooner }
import ./dates { Dates, has_waited, is_in_order, last_date_before, open_dates }
import ./facts { Facts }
import ./harms {
  are_current, days_in_order_are_harmless, has_unanswered_objection, is_harmless, loses_no_detail,
  order_is_current, unanswered_objection_blocks,
}
import ./history { Couple, Event }
import ./objections { OpenObjection, is_blocked, open_objections }
import ./office { Office }
import ./plan { Plan, any_day_will_do, first_plan, is_hopeless, is_schedule }
import ./replay { replay }
import ./steps {
  Base, Fault, Kind, Paper, Step, Steps, are_applied_by, are_distinct, are_faults, are_issued_by,
  faultless_step_stands, faults_on, is_made_on, is_sound, stands,
}
import ./timetable { Days, Timetable }
import ./ways { Way, fallen_step_is_redone, has_same_terms }

pub data Assessment {
  today: Date,
  wanted: Date?,
  verdict: Verdict,
  dates: Dates?,  // The possible ceremony dates, as things stand.
  objections: List<OpenObjection>,
  steps: List<Standing>,
  planned: Date?,  // The first date, from `wanted` or today on, that `to_do` can be done for.
  to_do: List<Task>,
}

pub Assessment is Json

// Whether the couple may marry on the wanted date, or on any if they didn't name one.
pub type Verdict =
  | clear
  | blocked      // An objection is unresolved.
  | no_ceremony  // The office doesn't marry on the wanted date.
  | work_needed  // They may once `to_do` is done.
  | too_soon     // There isn't time to get the papers and do the waiting.

pub data StepName { name: Text, partner: Text? }

// How a step stands today. It only has the dates if it has no problem.
pub data Standing {
  step: StepName,
  problem: Problem? = none,
  waits_until: Date? = none,  // The day on which its wait is complete, if that's still to come.
  valid_through: Date? = none,
}

// A step to do, or to do again, on a day from `from` through `by`, and after those in `after`. A
// notice also has to let their waiting periods run, so it may not be possible as soon as `from`
// if they're done late. Nor may a certification that takes time, which can't be applied for until
// they're done. If they're done by their own last days, it's always possible on `by`.
pub data Task {
  step: StepName,
  kind: Kind,
  problem: Problem,
  from: Date,
  by: Date,
  after: List<StepName>,
  takes: Period? = none,     // From applying for its paper to having it.
  apply_from: Date? = none,  // The first day to apply, if a paper applied for today wouldn't last.
  // With `takes` and no order to count on, the last day to apply that brings the paper by `by`.
  apply_by: Date? = none,
  set_aside: Date? = none,  // The day of an application whose paper wouldn't do at the ceremony.
  // With `takes` and an order to count on, when that was applied for, and `takes` after that.
  applied: Date? = none,
  due: Date? = none,
  wait: Period? = none,  // From the day on which its paper is issued, or its notice is given.
}

pub type Problem =
  | missing
  | expired(Date)  // It holds the first day on which the paper is out of date.
  | detail_changed(Text)
  | replaced(StepName)     // It was made on a copy of this that has since been replaced.
  | done_before(StepName)  // This wasn't on file yet, or was still waiting.
  | depends_on(StepName)   // This doesn't stand.

pub data PastDate { wanted: Date }

pub PastDate is Shown {
  fn text(self) -> Text { "{@wanted} is in the past" }
}

spec fn may_marry(
  steps: [Step],
  timetable: Timetable,
  couple: Couple,
  today: Date,
  day: Day,
) -> Bool {
  time.epoch_day(today) <= day
    and timetable.ceremonies.has(day)
    and is_in_order(steps, day)
    and not is_blocked(couple.history)
}

spec fn Assessment.is_right(
  self,
  steps: [Step],
  timetable: Timetable,
  couple: Couple,
  today: Date,
  wanted: Date?,
) -> Bool {
  (every day: Day {
    (@dates is some(open) and open.has_day(day)) == may_marry(steps, timetable, couple, today, day)
  })
    and (if @dates is some(open) { open.has_its_ends() } else { true })
    and (@verdict is :blocked) == is_blocked(couple.history)
    and (@verdict is :no_ceremony)
      == (not is_blocked(couple.history)
        and wanted is some(date)
        and not timetable.ceremonies.has(date.day_number()))
    and (@verdict is :clear)
      == if wanted is some(date) {
        may_marry(steps, timetable, couple, today, time.epoch_day(date))
      } else {
        @dates is some(open)
          and may_marry(steps, timetable, couple, today, time.epoch_day(open.first))
      }
}

spec fn Assessment.has_right_lists(
  self,
  steps: [Step],
  timetable: Timetable,
  today: Day,
  wanted: Day,
) -> Bool {
  @steps.size == steps.size
    and are_standings(@steps, steps, today)
    and is_right_plan(@planned, @to_do, steps, timetable, today, wanted)
}

spec fn is_right_plan(
  planned: Date?,
  to_do: [Task],
  steps: [Step],
  timetable: Timetable,
  today: Day,
  wanted: Day,
) -> Bool {
  opaque

  if planned is some(date) {
    is_right_list(to_do, steps, timetable, today, wanted, date.day_number())
  } else {
    to_do.size == 0 and is_hopeless(steps, timetable, today, wanted)
  }
}

spec fn is_right_list(
  to_do: [Task],
  steps: [Step],
  timetable: Timetable,
  today: Day,
  wanted: Day,
  ceremony: Day,
) -> Bool {
  wanted <= ceremony
    and timetable.ceremonies.has(ceremony)
    and has_just_the_fallen(to_do, steps, ceremony)
    and is_in_turn(to_do)
    and can_be_followed(to_do, steps, today)
    and says_when_to_apply(to_do, today)
    and says_how_soon_to_apply(to_do, steps, today, ceremony)
    and says_what_is_on_order(to_do, steps, ceremony)
    and will_all_do(to_do, steps, today, ceremony)
    and is_enough(to_do, steps, ceremony)
    and is_needed(to_do, steps, timetable, today, wanted, ceremony)
    and has_no_needless_wait(to_do, steps, timetable, today, ceremony)
}

// True if a couple whom only their papers hold back are told to work just when that would do, and a
// couple who are clear have nothing to do.
spec fn Assessment.has_right_advice(self, wanted: Date?) -> Bool {
  is_reachable = @planned is some(planned) and planned == (wanted else planned)
  match @verdict {
    :blocked | :no_ceremony => true
    :clear => is_reachable and @to_do.size == 0
    :work_needed => is_reachable and @to_do.size > 0
    :too_soon => not is_reachable
  }
}

spec fn is_never_lifted(history: [Event], id: Text) -> Bool {
  every event in history {
    if event is :decided(decision) and decision.objection == id { decision.outcome is :upheld }
  }
}

// Fails with a CaseError if the couple's case can't be right.
pub fn assess(office: Office, couple: Couple, today: Date, wanted: Date? = none) -> Assessment {
  // The steps are what the history says, and the assessment is right for those steps.
  claim if succeeds {
    any steps: List<Step> {
      Facts(office, couple).are_steps(steps)
        and result.is_right(steps, office.timetable, couple, today, wanted)
        and result.has_right_lists(
          steps,
          office.timetable,
          today.day_number(),
          (wanted else today).day_number(),
        )
    }
  }

  claim if succeeds { result.has_right_advice(wanted) }
  claim every day: Day {
    if succeeds and result.dates is some(open) and open.has_day(day) {
      is_harmless(Facts(office, couple), day)
    }
  }

  // Nobody is given a day on which the office doesn't marry, or sent to it when it's shut.
  claim every date: Date {
    if succeeds and (result.dates is some(open) and open.has(date) or result.planned == date) {
      office.timetable.ceremonies.has(date.day_number())
    }
  }

  claim if succeeds { are_on_open_days(result.to_do, office.timetable.open) }

  // Nobody is told to wait for a paper that would be void.
  claim if succeeds { counts_on_no_old_detail(result.to_do, Facts(office, couple)) }

  // A change that was meant for one partner never wipes out what's different about the other.
  claim if succeeds { loses_no_detail(Facts(office, couple), couple.history.size) }

  // An objection that nobody has dismissed or withdrawn is never overlooked.
  claim every event in couple.history {
    if succeeds
        and event is :objected(objection)
        and is_never_lifted(couple.history, objection.id) {
      result.dates is none and result.verdict is :blocked
    }
  }

  // Nor is one that comes after a decision with its id.
  claim if succeeds and has_unanswered_objection(couple.history) {
    result.dates is none and result.verdict is :blocked
  }

  if wanted is some(date) and date < today { fail PastDate { wanted: date } }
  steps = replay(office, couple, today)
  proof days_in_order_are_harmless(Facts(office, couple), steps)
  proof unanswered_objection_blocks(Facts(office, couple))
  assessment = judge(steps, office.timetable, couple, today, wanted)
  proof counted_orders_are_current(assessment.to_do, steps, Facts(office, couple))
  assessment
}

fn judge(
  steps: Steps,
  timetable: Timetable,
  couple: Couple,
  today: Date,
  wanted: Date?,
) -> Assessment {
  proved require are_distinct(steps), are_issued_by(steps, time.epoch_day(today))
  proved require are_applied_by(steps, time.epoch_day(today))
  proved require today.day_number() <= (wanted else today).day_number()

  claim result.is_right(steps, timetable, couple, today, wanted)
  claim result.has_right_lists(
    steps,
    timetable,
    today.day_number(),
    (wanted else today).day_number(),
  )
  claim result.has_right_advice(wanted)
  claim if result.planned is some(date) { timetable.ceremonies.has(date.day_number()) }
  claim are_on_open_days(result.to_do, timetable.open)
  claim counts_on_no_outdated_order(result.to_do, steps)

  objections = open_objections(couple.history)
  dates = if objections.is_empty() {
    open_dates(steps, timetable.ceremonies, today.day_number())
  } else {
    none
  }

  (planned, to_do) =
    plan_for(steps, timetable, today.day_number(), (wanted else today).day_number())

  verdict: Verdict = if not objections.is_empty() {
    :blocked
  } else if wanted is some(date) and not timetable.ceremonies.has(date.day_number()) {
    :no_ceremony
  } else if dates is some(open) and open.has(wanted else open.first) {
    :clear
  } else if planned is some(date) and date == (wanted else date) {
    :work_needed
  } else {
    :too_soon
  }

  Assessment {
    today,
    wanted,
    verdict,
    dates,
    objections,
    steps: standings(steps, today.day_number()),
    planned,
    to_do,
  }
}

// Returns the planned date and its list.
fn plan_for(steps: Steps, timetable: Timetable, today: Day, wanted: Day) -> (Date?, List<Task>) {
  proved require are_distinct(steps), are_issued_by(steps, today), are_applied_by(steps, today)

  claim is_right_plan(result.0, result.1, steps, timetable, today, wanted)
  claim if result.0 is some(date) {
    wanted <= date.day_number()
      and timetable.ceremonies.has(date.day_number())
      and (result.1.size > 0 or is_in_order(steps, date.day_number()))
  }

  claim are_on_open_days(result.1, timetable.open)
  claim counts_on_no_outdated_order(result.1, steps)

  claim every day: Day {
    if wanted <= day and timetable.ceremonies.has(day) and is_in_order(steps, day) {
      result.0 is some(date) and date.day_number() <= day and result.1.size == 0
    }
  }

  found = first_plan(steps, timetable, today, wanted)
  prove every day: Day {
    if wanted <= day and timetable.ceremonies.has(day) and is_in_order(steps, day) {
      found is some(plan) and plan.ceremony <= day and every fault in plan.faults { fault is none }
    }
  } by {
    nothing_to_do_in_order(steps, timetable, today, wanted, day, found)
  }

  plan = found else return (none, [])
  to_do = tasks(steps, proof_only(timetable), plan, today)
  prove if to_do.size > 0 {
    any at in 0..steps.size { is_task(to_do[0], steps, plan, at) }
  }

  proof list_is_right(to_do, steps, timetable, plan, today, wanted)
  proof faultless_plan_is_in_order(steps, timetable, plan, today)
  (Date.from_day_number(plan.ceremony), to_do)
}

fn standings(steps: Steps, today: Day) -> List<Standing> {
  claim result.size == steps.size and are_standings(result, steps, today)

  var all = List<Standing>()
  faults = faults_on(steps, today)
  for at, fault in faults {
    proof faultless_step_stands(steps, faults, today, at)
    step = steps[at]
    var standing = Standing { step: name_of(step) }
    if fault is some(found) {
      standing.problem = problem_of(steps, found)
    } else if step.paper is some(paper) {
      ready = step.ready(paper.issued)
      if today < ready < end_of_calendar { standing.waits_until = Date.from_day_number(ready) }
      standing.valid_through = last_date_before(step.lapses(paper))
    }

    all.push(standing)
  }

  all
}

fn tasks(steps: Steps, timetable: ProofOnly<Timetable>, plan: Plan, today: Day) -> List<Task> {
  proved require are_distinct(steps),
    plan.faults.size == steps.size,
    are_faults(steps, plan.ceremony, plan.faults)
  proved require is_schedule(steps, plan.faults, timetable.open, plan.earliest, plan.ceremony),
    plan.latest.size == steps.size

  claim is_list_of(result, steps, plan) and is_in_turn(result)
  claim says_how_soon_to_apply(result, steps, today, plan.ceremony)

  sequence = redo_sequence(plan)
  all = sequence.map(at => task_of(steps, plan, today, at))
  proof tasks_are_in_turn(all, steps, timetable, plan, sequence)
  all
}

// The tasks are in the order in which they can be started. A step can't be started before its
// bases, which come first among the steps, so a stable sort keeps it after them.
fn redo_sequence(plan: Plan) -> List<Size> {
  proved require plan.earliest.size == plan.faults.size

  claim is_redo_sequence(result, plan)

  var sequence = List<Size>()
  for at, fault in plan.faults {
    invariant every later in 0..sequence.size {
      every earlier in 0..later { sequence[earlier] < sequence[later] }
    }

    if fault is not none { sequence.push(at) }
  }

  sequence.sort_by_int(at => plan.earliest[at])
  sequence
}

fn task_of(steps: Steps, plan: Plan, today: Day, at: Size) -> Task {
  proved require plan.faults.size == steps.size,
    plan.earliest.size == steps.size,
    plan.latest.size == steps.size

  claim is_task(result, steps, plan, at)
  claim result.has_its_apply_from(steps[at], today, plan.ceremony)

  step = steps[at]
  fault = plan.faults[at] else panic("only a step with a fault is redone")
  redone_bases = step.bases.filter(base => plan.faults[base.step] is not none)
  var task = Task {
    step: name_of(step),
    kind: step.kind,
    problem: problem_of(steps, fault),
    from: Date.from_day_number(plan.earliest[at]),
    by: Date.from_day_number(plan.latest[at]),
    after: redone_bases.map(base => name_of(steps[base.step])),
    takes: step.takes,
    wait: step.wait,
  }

  takes = step.takes else return task

  // A certification that's on order is of the copy on file, so it won't do if that's redone.
  if step.order?.applied is some(day) and redone_bases.is_empty() {
    if step.counted_on(plan.ceremony) is not none {
      task.applied = Date.from_day_number(day)
      task.due = Date.from_day_number(takes.end(day))
      return task
    }

    task.set_aside = Date.from_day_number(day)
  }

  // Months skip some days, so the last day to apply may itself be too soon.
  first = step.first_application(plan.ceremony)
  last = step.last_application(plan.latest[at])
  if today < first { task.apply_from = Date.from_day_number(min(first, last)) }
  task.apply_by = Date.from_day_number(last)
  task
}

fn name_of(step: Step) -> StepName { StepName { name: step.name, partner: step.partner } }

fn problem_of(steps: Steps, fault: Fault) -> Problem {
  match fault {
    :missing => :missing
    :expired(day) => :expired(Date.from_day_number(day))
    :detail_changed(detail) => :detail_changed(detail)
    :base_replaced(base) => :replaced(name_of(steps[base]))
    :too_early(base) => :done_before(name_of(steps[base]))
    :base_fallen(base) => :depends_on(name_of(steps[base]))
  }
}
