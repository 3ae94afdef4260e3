// What has to be redone for a ceremony on a given day, and when.
part proofs/plan

import ./calendar {
  Day, End, cycle, end_of_calendar, first_day, periods_repeat, starting_later_never_ends_sooner,
}
import ./steps { Fault, Step, Steps, are_applied_by, are_faults, are_issued_by, faults_on }
import ./timetable { Days, Timetable, weekday_of }
import ./ways { Way, fallen_step_is_redone }

// It has one item for each step in each list.
pub data Plan {
  ceremony: Day,
  faults: List<Fault?>,  // As of the ceremony. The steps that have one are to be redone.
  earliest: List<Day>,   // For a step that stands, it's the day on which its paper was issued.
  latest: List<Day>,
}

// True if the steps that have a fault are redone in turn and on open days, and the days leave time
// for every wait before the ceremony.
pub spec fn is_schedule(
  steps: [Step],
  faults: [Fault?],
  open: Days,
  days: [Day],
  ceremony: Day,
) -> Bool {
  days.size == steps.size
    and are_in_turn(steps, faults, open, days)
    and every at, step in steps { step.exact_ready(days[at]) <= ceremony }
}

pub spec fn are_in_turn(steps: [Step], faults: [Fault?], open: Days, days: [Day]) -> Bool {
  days.size <= steps.size and days.size <= faults.size and every at, day in days {
    faults[at] is none
      or open.has(day) and every base in steps[at].bases {
        base.step < at and steps[at].exact_reopens(steps[base.step], days[base.step]) <= day
      }
  }
}

// True if no step that stands comes before its paper on file, and each of the others is redone once
// its paper can be had, and late enough to be valid at the ceremony.
pub spec fn are_in_reach(
  steps: [Step],
  faults: [Fault?],
  days: [Day],
  today: Day,
  ceremony: Day,
) -> Bool {
  days.size <= steps.size and days.size <= faults.size and every at, day in days {
    if faults[at] is none {
      steps[at].paper is some(paper) and paper.issued <= day
    } else {
      steps[at].exact_soonest(today, ceremony) <= day and steps[at].lasts(day, ceremony)
    }
  }
}

// A day for each step, and one for the ceremony. Every way of getting ready has one.
spec data Attempt { days: List<Day>, ceremony: Day }

// True if the days would do, were those with a fault the only steps that had to be redone.
spec fn Attempt.fits(
  self,
  steps: [Step],
  faults: [Fault?],
  timetable: Timetable,
  today: Day,
) -> Bool {
  timetable.ceremonies.has(@ceremony)
    and is_schedule(steps, faults, timetable.open, @days, @ceremony)
    and are_in_reach(steps, faults, @days, today, @ceremony)
}

pub spec fn Plan.works(self, steps: [Step], timetable: Timetable, today: Day) -> Bool {
  @faults.size == steps.size
    and timetable.ceremonies.has(@ceremony)
    and are_faults(steps, @ceremony, @faults)
    and are_in_reach(steps, @faults, @earliest, today, @ceremony)
    and is_schedule(steps, @faults, timetable.open, @earliest, @ceremony)
    and is_schedule(steps, @faults, timetable.open, @latest, @ceremony)
    and every at in 0..steps.size { @earliest[at] <= @latest[at] }
}

// Whichever of its days a couple picks for a step, the new paper is valid at the ceremony and has
// done its waiting.
pub proof fn any_day_will_do(
  plan: Plan,
  steps: [Step],
  timetable: Timetable,
  today: Day,
  at: Size,
  day: Day,
) {
  require plan.works(steps, timetable, today), at < steps.size
  require plan.faults[at] is not none, plan.earliest[at] <= day <= plan.latest[at]

  claim steps[at].lasts(day, plan.ceremony) and steps[at].exact_ready(day) <= plan.ceremony

  if steps[at].wait is some(period) {
    starting_later_never_ends_sooner(period, day, plan.latest[at])
  }
}

// True if no way of getting ready beats the plan. None is for a sooner day from `wanted` on, and
// one for the same day redoes all that the plan does, within the plan's days.
pub spec fn Plan.is_best(
  self,
  steps: [Step],
  timetable: Timetable,
  today: Day,
  wanted: Day,
) -> Bool {
  every way: Way {
    if way.works(steps, timetable, today) and wanted <= way.ceremony {
      @ceremony < way.ceremony or @ceremony == way.ceremony and @covers(steps, way)
    }
  }
}

pub spec fn Plan.covers(self, steps: [Step], way: Way) -> Bool {
  are_no_later(@earliest, way.days())
    and are_no_later(way.days(), @latest)
    and every at, fault in @faults { fault is none or not way.keeps(steps, at) }
}

// `days` may stop short of the last step.
pub spec fn are_no_later(days: [Day], others: [Day]) -> Bool {
  days.size <= others.size and every at, day in days { day <= others[at] }
}

pub spec fn is_hopeless(steps: [Step], timetable: Timetable, today: Day, wanted: Day) -> Bool {
  every way: Way {
    not way.works(steps, timetable, today) or way.ceremony < wanted
  }
}

// True if no plan works for a ceremony from `wanted` on that's before `end`.
pub spec fn has_no_plan(
  steps: [Step],
  timetable: Timetable,
  today: Day,
  wanted: Day,
  end: End,
) -> Bool {
  every other: Plan {
    not (other.works(steps, timetable, today) and wanted <= other.ceremony < end)
  }
}

// Returns the plan for the first ceremony day, from `wanted` on, that leaves time for all that it
// needs, or none if the calendar has no such day.
pub fn first_plan(steps: Steps, timetable: Timetable, today: Day, wanted: Day) -> Plan? {
  proved require are_issued_by(steps, today), are_applied_by(steps, today)

  claim if result is some(plan) {
    plan.ceremony >= wanted and plan.works(steps, timetable, today)
  }

  claim if result is some(plan) {
    plan.is_best(steps, timetable, today, wanted)
  } else {
    is_hopeless(steps, timetable, today, wanted)
  }

  claim has_no_plan(steps, timetable, today, wanted, result?.ceremony else end_of_calendar)
  claim terminates

  // Steps that have fallen stay fallen. If they can never be redone in time, only a sooner day is
  // worth looking for. That one may need a paper on file, which couldn't be had in the same way
  // now.
  horizon = last_lapse(steps, wanted)
  faults = faults_on(steps, horizon)
  is_open_ended = can_ever_redo(steps, faults, timetable, proof_only(today))
  proof ways_fit(steps, faults, timetable, today, horizon)
  proof plans_fit(steps, faults, timetable, today, horizon)
  search(steps, timetable, today, wanted, if is_open_ended { end_of_calendar } else { horizon })
}

// Returns the last day on which a paper on file runs out, in the 400 years from `wanted`, or
// `wanted` if there's none. `first_plan` gives up on this day, if what has fallen by then can never
// be redone. That's right whichever day it is, so the choice only matters for speed. By a later day
// more has fallen, so a hopeless case is likelier to be seen. But the search may have to go there a
// day at a time, which is why an expiry that's further off is passed over.
fn last_lapse(steps: [Step], wanted: Day) -> Day {
  var last = wanted
  for step in steps {
    paper = step.paper else continue
    lapse = Day.of(step.lapses(paper)) else continue
    if last < lapse < wanted + cycle { last = lapse }
  }

  last
}

// False if the steps that have a fault can't be redone for any date. If they can for one, they can
// for the same date 400 years later, which has the same weekday, unless a closed date is in the
// way. So it's enough to search the calendar's last 400 years, with nothing closed. An order may be
// set aside by then, so it supposes that any paper can be applied for on the calendar's first day.
fn can_ever_redo(
  steps: Steps,
  faults: [Fault?],
  timetable: Timetable,
  today: ProofOnly<Day>,
) -> Bool {
  proved require faults.size == steps.size, have_papers(steps, faults)

  claim result or fits_none(steps, faults, timetable, today, first_day)

  weekly = timetable.never_closed()
  proof last_cycle_is_enough(steps, faults, timetable, weekly, today)
  var ceremony: Day = end_of_calendar - cycle
  loop {
    decreases end_of_calendar - ceremony
    invariant every attempt: Attempt {
      if attempt.fits(steps, faults, weekly, first_day)
          and end_of_calendar - cycle <= attempt.ceremony {
        ceremony <= attempt.ceremony
      }
    }

    earliest = earliest_days(steps, faults, weekly, first_day, ceremony) else return false
    ready = next_ceremony(steps, weekly, earliest, ceremony) else return false
    if ready == ceremony { return true }
    ceremony = ready
  }
}

// Looks for a ceremony before `end`. It may go all the way there, a day at a time.
fn search(steps: Steps, timetable: Timetable, today: Day, wanted: Day, end: End) -> Plan? {
  proved require are_issued_by(steps, today), are_applied_by(steps, today)

  claim if result is some(plan) {
    plan.ceremony >= wanted
      and plan.works(steps, timetable, today)
      and plan.is_best(steps, timetable, today, wanted)
  } else {
    every way: Way {
      not (way.works(steps, timetable, today) and wanted <= way.ceremony < end)
    }
  }

  claim has_no_plan(steps, timetable, today, wanted, result?.ceremony else end)
  claim terminates

  var ceremony = wanted
  while ceremony < end {
    decreases end_of_calendar - ceremony

    // No day that has been passed over would have done.
    invariant every way: Way {
      if way.works(steps, timetable, today) and wanted <= way.ceremony { ceremony <= way.ceremony }
    }

    faults = faults_on(steps, ceremony)
    proof ways_fit(steps, faults, timetable, today, ceremony)
    proof plans_fit(steps, faults, timetable, today, ceremony)
    earliest = try earliest_days(steps, faults, timetable, today, ceremony)
    ready = try next_ceremony(steps, timetable, earliest, ceremony)
    if ready == ceremony {
      latest = latest_days(steps, faults, timetable.open, earliest, ceremony)
      plan = Plan { ceremony, faults, earliest, latest }
      proof every_way_is_covered(plan, steps, timetable, today)
      return plan
    }

    // A later ceremony needs as much redone, and no sooner, so none of the days between would do.
    // But more may have expired by then, and more orders may be set aside.
    ceremony = ready
  }

  none
}

// Returns none if a step would have to wait beyond the calendar.
fn earliest_days(
  steps: Steps,
  faults: [Fault?],
  timetable: Timetable,
  today: Day,
  ceremony: Day,
) -> List<Day>? {
  proved require faults.size == steps.size, have_papers(steps, faults)

  claim if result is some(days) {
    are_soonest(steps, faults, timetable, days, today, ceremony)
  } else {
    fits_none(steps, faults, timetable, today, ceremony)
  }

  claim if result is some(days) {
    days.size == steps.size
      and are_in_turn(steps, faults, timetable.open, days)
      and are_in_reach(steps, faults, days, today, ceremony)
  }

  var days = List<Day>()
  for at, step in steps {
    invariant days.size == at and are_in_turn(steps, faults, timetable.open, days)
    invariant are_in_reach(steps, faults, days, today, ceremony)

    invariant are_soonest(steps, faults, timetable, days, today, ceremony)

    day: End = if faults[at] is none and step.paper is some(paper) {
      paper.issued
    } else {
      timetable.open.first_from(earliest_redo(steps, step, days, today, ceremony))
    }

    prove every attempt: Attempt {
      if attempt.fits(steps, faults, timetable, today) and ceremony <= attempt.ceremony {
        day <= attempt.days[at]
      }
    } by {
      next_step_is_no_sooner(steps, faults, timetable, days, today, ceremony, attempt)
    }

    days.push(try Day.of(day))
  }

  days
}

// True if each step that stands has a paper.
spec fn have_papers(steps: [Step], faults: [Fault?]) -> Bool {
  faults.size == steps.size
    and every at, fault in faults { fault is not none or steps[at].paper is not none }
}

// True if no attempt that fits, from `ceremony` on, does any of the first steps before these days.
spec fn are_soonest(
  steps: [Step],
  faults: [Fault?],
  timetable: Timetable,
  days: [Day],
  today: Day,
  ceremony: Day,
) -> Bool {
  every attempt: Attempt {
    if attempt.fits(steps, faults, timetable, today) and ceremony <= attempt.ceremony {
      are_no_later(days, attempt.days)
    }
  }
}

// True if no attempt fits for a ceremony from `start` on.
spec fn fits_none(
  steps: [Step],
  faults: [Fault?],
  timetable: Timetable,
  today: Day,
  start: Day,
) -> Bool {
  every attempt: Attempt {
    not attempt.fits(steps, faults, timetable, today) or attempt.ceremony < start
  }
}

// True if the step could be redone on `day`, when those before it are done on `days`.
spec fn can_redo(
  steps: [Step],
  step: Step,
  days: [Day],
  today: Day,
  ceremony: Day,
  day: Day,
) -> Bool {
  step.exact_soonest(today, ceremony) <= day
    and step.lasts(day, ceremony)
    and every base in step.bases {
      base.step < days.size <= steps.size
        and step.exact_reopens(steps[base.step], days[base.step]) <= day
    }
}

fn earliest_redo(steps: [Step], step: Step, days: [Day], today: Day, ceremony: Day) -> End {
  proved require days.size <= steps.size, every base in step.bases { base.step < days.size }

  claim result >= step.exact_soonest(today, ceremony)
  claim every day: Day {
    if can_redo(steps, step, days, today, ceremony, day) { result <= day }
  }

  claim if result < end_of_calendar { step.lasts(result, ceremony) }
  claim every base in step.bases {
    step.exact_reopens(steps[base.step], days[base.step]) <= result
  }

  // An order saves no time if a base is redone, since `takes` is then counted from that base's day.
  var day: End = max(step.soonest(today, ceremony), step.first_issue(ceremony))
  for base in step.bases {
    day = max(day, step.reopens(steps[base.step], days[base.step]))
  }

  day
}

// Returns the first ceremony day, from `start` on, by which every wait is complete.
fn next_ceremony(steps: [Step], timetable: Timetable, days: [Day], start: Day) -> Day? {
  proved require days.size == steps.size

  claim if result is some(day) {
    start <= day
      and timetable.ceremonies.has(day)
      and every at, step in steps { step.exact_ready(days[at]) <= day }
  }

  claim every attempt: Attempt {
    if start <= attempt.ceremony
        and timetable.ceremonies.has(attempt.ceremony)
        and are_no_later(days, attempt.days)
        and every at, step in steps { step.exact_ready(attempt.days[at]) <= attempt.ceremony } {
      result is some(day) and day <= attempt.ceremony
    }
  }

  Day.of(timetable.ceremonies.first_from(all_ready(steps, days, start)))
}

// Returns the first day, from `ceremony` on, by which every wait is complete.
fn all_ready(steps: [Step], days: [Day], ceremony: Day) -> End {
  proved require days.size == steps.size

  claim result >= ceremony
  claim every at, step in steps { step.exact_ready(days[at]) <= result }
  claim result == ceremony or any at, step in steps { step.exact_ready(days[at]) == result }

  var ready: End = ceremony
  for at, step in steps { ready = max(ready, step.ready(days[at])) }
  ready
}

// Works back from the ceremony, so each step's last day is settled before its bases' are.
fn latest_days(
  steps: Steps,
  faults: [Fault?],
  open: Days,
  earliest: [Day],
  ceremony: Day,
) -> List<Day> {
  proved require is_schedule(steps, faults, open, earliest, ceremony)

  claim is_schedule(steps, faults, open, result, ceremony)
  claim every at in 0..steps.size { earliest[at] <= result[at] }
  claim are_latest(steps, faults, open, result, ceremony)

  var days = steps.map(step => step.last_issue(ceremony))
  for at, step in reverse steps {
    invariant are_between(steps, earliest, days, ceremony)
      and are_settled(steps, faults, open, days, at)
    invariant are_latest(steps, faults, open, days, ceremony)

    // A step that stands was done when it was, whether or not the office was open.
    if faults[at] is none { continue }

    last_open = open.last_through(days[at])
    prove earliest[at] <= last_open <= days[at]
    prove step.exact_ready(last_open) <= ceremony by {
      if step.wait is some(period) {
        starting_later_never_ends_sooner(period, last_open, days[at])
      }
    }

    days[at] = last_open
    prove are_between(steps, earliest, days, ceremony)
    prove are_settled(steps, faults, open, days, at + 1)
    for index, base in step.bases {
      invariant are_between(steps, earliest, days, ceremony)
        and are_settled(steps, faults, open, days, at + 1)
      invariant are_latest(steps, faults, open, days, ceremony)
      invariant open.has(days[at]) and every done in step.bases[..index] {
        step.exact_reopens(steps[done.step], days[done.step]) <= days[at]
      }

      limit = if step.kind is :notice {
        steps[base.step].last_issue(days[at])
      } else {
        step.last_application(days[at])
      }

      sooner = min(days[base.step], limit)
      proof sooner_base_unsettles_nothing(steps, faults, open, days, at + 1, base.step, sooner)
      days[base.step] = sooner
    }
  }

  days
}

// True if no schedule does any step after its day in `days`.
spec fn are_latest(
  steps: [Step],
  faults: [Fault?],
  open: Days,
  days: [Day],
  ceremony: Day,
) -> Bool {
  every other: List<Day> {
    if is_schedule(steps, faults, open, other, ceremony) { are_no_later(other, days) }
  }
}

spec fn are_between(steps: [Step], earliest: [Day], days: [Day], ceremony: Day) -> Bool {
  earliest.size == steps.size and days.size == steps.size and every at, step in steps {
    earliest[at] <= days[at] and step.exact_ready(days[at]) <= ceremony
  }
}

// True if each step from `first` on that's redone comes on an open day, in turn after its bases.
spec fn are_settled(steps: [Step], faults: [Fault?], open: Days, days: [Day], first: Size) -> Bool {
  days.size == steps.size and faults.size >= steps.size and every at in first..steps.size {
    faults[at] is none
      or open.has(days[at]) and every base in steps[at].bases {
        base.step < at and steps[at].exact_reopens(steps[base.step], days[base.step]) <= days[at]
      }
  }
}
