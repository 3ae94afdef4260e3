// The library's main call, which says when a couple may marry and what they have to redo. The
// claims of `assess` are all that it promises, and the rest of the module is in four parts:
// - assessment.stet has the types of the answer.
// - to_do.stet turns a plan into tasks.
// - promises.stet defines the terms that those claims use about an answer, and has nothing else.
// - proofs/clearance.stet has the lemmas, and the terms that only they and the helpers' claims use.
//   Nothing there has to be read to learn what's promised.
part assessment, to_do, promises, proofs/clearance

import json { Json }
import time { Date }
import ./calendar { Day, Period, end_of_calendar, first_day, starting_later_never_ends_sooner }
import ./dates { Dates, has_waited, is_in_order, last_date_before, open_dates }
import ./facts { Facts }
import ./harms {
  are_current, days_in_order_are_harmless, has_unanswered_objection, is_harmless, loses_no_detail,
  order_is_current, unanswered_objection_blocks,
}
import ./history { Couple }
import ./objections { OpenObjection, is_blocked, open_objections }
import ./office { Office }
import ./plan { Plan, any_day_will_do, first_plan, is_hopeless, is_schedule }
import ./replay { replay }
import ./steps {
  Base, Fault, Kind, Paper, Step, Steps, are_applied_by, are_distinct, are_faults, are_issued_by,
  faultless_step_stands, faults_on, is_made_on, is_sound, stands,
}
import ./timetable { Days, Timetable }
import ./ways { Way, fallen_step_is_redone, has_same_terms }

// Fails with a CaseError if the couple's case can't be right.
pub fn assess(office: Office, couple: Couple, today: Date, wanted: Date? = none) -> Assessment {
  // The steps are what the history says, and the assessment is right for those steps.
  claim if succeeds {
    any steps: List<Step> {
      Facts(office, couple).are_steps(steps)
        and result.is_right(steps, office.timetable, couple, today, wanted)
        and result.has_right_lists(
          steps,
          office.timetable,
          today.day_number(),
          (wanted else today).day_number(),
        )
    }
  }

  claim if succeeds { result.has_right_advice(wanted) }
  claim every day: Day {
    if succeeds and result.dates is some(open) and open.has_day(day) {
      is_harmless(Facts(office, couple), day)
    }
  }

  // Nobody is given a day on which the office doesn't marry, or sent to it when it's shut.
  claim every date: Date {
    if succeeds and (result.dates is some(open) and open.has(date) or result.planned == date) {
      office.timetable.ceremonies.has(date.day_number())
    }
  }

  claim if succeeds { are_on_open_days(result.to_do, office.timetable.open) }

  // Nobody is told to wait for a paper that would be void.
  claim if succeeds { counts_on_no_old_detail(result.to_do, Facts(office, couple)) }

  // A change that was meant for one partner never wipes out what's different about the other.
  claim if succeeds { loses_no_detail(Facts(office, couple), couple.history.size) }

  // An objection that nobody has dismissed or withdrawn since it was made is never overlooked.
  claim if succeeds and has_unanswered_objection(couple.history) {
    result.dates is none and result.verdict is :blocked
  }

  if wanted is some(date) and date < today { fail PastDate { wanted: date } }
  steps = replay(office, couple, today)
  proof days_in_order_are_harmless(Facts(office, couple), steps)
  proof unanswered_objection_blocks(Facts(office, couple))
  assessment = judge(steps, office.timetable, couple, today, wanted)
  proof counted_orders_are_current(assessment.to_do, steps, Facts(office, couple))
  assessment
}

fn judge(
  steps: Steps,
  timetable: Timetable,
  couple: Couple,
  today: Date,
  wanted: Date?,
) -> Assessment {
  proved require are_distinct(steps), are_issued_by(steps, time.epoch_day(today))
  proved require are_applied_by(steps, time.epoch_day(today))
  proved require today.day_number() <= (wanted else today).day_number()

  claim result.is_right(steps, timetable, couple, today, wanted)
  claim result.has_right_lists(
    steps,
    timetable,
    today.day_number(),
    (wanted else today).day_number(),
  )
  claim result.has_right_advice(wanted)
  claim if result.planned is some(date) { timetable.ceremonies.has(date.day_number()) }
  claim are_on_open_days(result.to_do, timetable.open)
  claim counts_on_no_outdated_order(result.to_do, steps)

  objections = open_objections(couple.history)
  dates = if objections.is_empty() {
    open_dates(steps, timetable.ceremonies, today.day_number())
  } else {
    none
  }

  (planned, to_do) =
    plan_for(steps, timetable, today.day_number(), (wanted else today).day_number())

  verdict: Verdict = if not objections.is_empty() {
    :blocked
  } else if wanted is some(date) and not timetable.ceremonies.has(date.day_number()) {
    :no_ceremony
  } else if dates is some(open) and open.has(wanted else open.first) {
    :clear
  } else if planned is some(date) and date == (wanted else date) {
    :work_needed
  } else {
    :too_soon
  }

  Assessment {
    today,
    wanted,
    verdict,
    dates,
    objections,
    steps: standings(steps, today.day_number()),
    planned,
    to_do,
  }
}

// Returns the planned date and its list.
fn plan_for(steps: Steps, timetable: Timetable, today: Day, wanted: Day) -> (Date?, List<Task>) {
  proved require are_distinct(steps), are_issued_by(steps, today), are_applied_by(steps, today)

  claim is_right_plan(result.0, result.1, steps, timetable, today, wanted)
  claim if result.0 is some(date) {
    wanted <= date.day_number()
      and timetable.ceremonies.has(date.day_number())
      and (result.1.size > 0 or is_in_order(steps, date.day_number()))
  }

  claim are_on_open_days(result.1, timetable.open)
  claim counts_on_no_outdated_order(result.1, steps)

  claim every day: Day {
    if wanted <= day and timetable.ceremonies.has(day) and is_in_order(steps, day) {
      result.0 is some(date) and date.day_number() <= day and result.1.size == 0
    }
  }

  found = first_plan(steps, timetable, today, wanted)
  prove every day: Day {
    if wanted <= day and timetable.ceremonies.has(day) and is_in_order(steps, day) {
      found is some(plan) and plan.ceremony <= day and every fault in plan.faults { fault is none }
    }
  } by {
    nothing_to_do_in_order(steps, timetable, today, wanted, day, found)
  }

  plan = found else return (none, [])
  to_do = tasks(steps, proof_only(timetable), plan, today)
  prove if to_do.size > 0 {
    any at in 0..steps.size { is_task(to_do[0], steps, plan, at) }
  }

  proof list_is_right(to_do, steps, timetable, plan, today, wanted)
  proof faultless_plan_is_in_order(steps, timetable, plan, today)
  (Date.from_day_number(plan.ceremony), to_do)
}

fn standings(steps: Steps, today: Day) -> List<Standing> {
  claim result.size == steps.size and are_standings(result, steps, today)

  var all = List<Standing>()
  faults = faults_on(steps, today)
  for at, fault in faults {
    proof faultless_step_stands(steps, faults, today, at)
    step = steps[at]
    var standing = Standing { step: name_of(step) }
    if fault is some(found) {
      standing.problem = problem_of(steps, found)
    } else if step.paper is some(paper) {
      ready = step.ready(paper.issued)
      if today < ready < end_of_calendar { standing.waits_until = Date.from_day_number(ready) }
      standing.valid_through = last_date_before(step.lapses(paper))
    }

    all.push(standing)
  }

  all
}

fn name_of(step: Step) -> StepName { StepName { name: step.name, partner: step.partner } }

fn problem_of(steps: Steps, fault: Fault) -> Problem {
  match fault {
    :missing => :missing
    :expired(day) => :expired(Date.from_day_number(day))
    :detail_changed(detail) => :detail_changed(detail)
    :base_replaced(base) => :replaced(name_of(steps[base]))
    :too_early(base) => :done_before(name_of(steps[base]))
    :base_fallen(base) => :depends_on(name_of(steps[base]))
  }
}
