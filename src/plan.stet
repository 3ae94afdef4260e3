// What has to be redone for a ceremony on a given day, and when.
import ./calendar { Day, End, end_of_calendar, starting_later_never_ends_sooner }
import ./steps { Fault, Step, Steps, are_faults, faults_on }

// It has one item for each step in each list.
pub data Plan {
  ceremony: Day,
  faults: List<Fault?>,  // As of the ceremony. The steps that have one are to be redone.
  earliest: List<Day>,   // For a step that stands, it's the day on which its paper was issued.
  latest: List<Day>,
}

// True if the days keep the steps in turn, and leave time for every wait before the ceremony.
pub spec fn is_schedule(steps: [Step], days: [Day], ceremony: Day) -> Bool {
  days.size == steps.size
    and are_in_turn(steps, days)
    and every at, step in steps { step.exact_ready(days[at]) <= ceremony }
}

pub spec fn are_in_turn(steps: [Step], days: [Day]) -> Bool {
  days.size <= steps.size and every at, day in days {
    every base in steps[at].bases {
      base.step < at and steps[at].exact_opens(steps[base.step], days[base.step]) <= day
    }
  }
}

// True if each step that stands keeps its day, and each of the others is redone from today on, and
// late enough to be valid at the ceremony.
pub spec fn are_in_reach(
  steps: [Step],
  faults: [Fault?],
  days: [Day],
  today: Day,
  ceremony: Day,
) -> Bool {
  days.size <= steps.size and days.size <= faults.size and every at, day in days {
    if faults[at] is none {
      steps[at].paper is some(paper) and day == paper.issued
    } else {
      today <= day and lasts(steps[at], day, ceremony)
    }
  }
}

pub spec fn lasts(step: Step, issued: Day, ceremony: Day) -> Bool {
  if step.valid_for is some(period) { ceremony < period.exact_end(issued) } else { true }
}

pub spec fn Plan.works(self, steps: [Step], today: Day) -> Bool {
  @faults.size == steps.size
    and are_faults(steps, @ceremony, @faults)
    and are_in_reach(steps, @faults, @earliest, today, @ceremony)
    and is_schedule(steps, @earliest, @ceremony)
    and is_schedule(steps, @latest, @ceremony)
    and every at in 0..steps.size { @earliest[at] <= @latest[at] }
}

// Whichever of its days a couple picks for a step, the new paper is valid at the ceremony and has
// done its waiting.
pub proof fn any_day_will_do(plan: Plan, steps: [Step], today: Day, at: Size, day: Day) {
  require plan.works(steps, today), at < steps.size
  require plan.faults[at] is not none, plan.earliest[at] <= day <= plan.latest[at]

  claim lasts(steps[at], day, plan.ceremony) and steps[at].exact_ready(day) <= plan.ceremony

  if steps[at].valid_for is some(period) {
    starting_later_never_ends_sooner(period, plan.earliest[at], day)
  }

  if steps[at].wait is some(period) {
    starting_later_never_ends_sooner(period, day, plan.latest[at])
  }
}

// Returns the plan for the first day, from `wanted` on, that leaves time for all that it needs, or
// none if the calendar has no such day.
pub fn first_plan(steps: Steps, today: Day, wanted: Day) -> Plan? {
  claim if result is some(plan) { plan.ceremony >= wanted and plan.works(steps, today) }
  claim terminates

  var ceremony = wanted
  loop {
    decreases end_of_calendar - ceremony

    faults = faults_on(steps, ceremony)
    earliest = try earliest_days(steps, faults, today, ceremony)
    ready = try Day.of(all_ready(steps, earliest, ceremony))
    if ready == ceremony {
      return Plan { ceremony, faults, latest: latest_days(steps, earliest, ceremony), earliest }
    }

    // A later ceremony needs as much redone, and no sooner, so none of the days between would do.
    // But more may have expired by then.
    ceremony = ready
  }
}

// Returns none if a step would have to wait beyond the calendar.
fn earliest_days(steps: Steps, faults: [Fault?], today: Day, ceremony: Day) -> List<Day>? {
  proved require faults.size == steps.size, are_faults(steps, ceremony, faults)

  claim if result is some(days) {
    days.size == steps.size
      and are_in_turn(steps, days)
      and are_in_reach(steps, faults, days, today, ceremony)
  }

  var days = List<Day>()
  for at, step in steps {
    invariant days.size == at and are_in_turn(steps, days)
    invariant are_in_reach(steps, faults, days, today, ceremony)

    if faults[at] is none and step.paper is some(paper) {
      days.push(paper.issued)
    } else {
      days.push(try Day.of(earliest_redo(steps, step, days, today, ceremony)))
    }
  }

  days
}

fn earliest_redo(steps: [Step], step: Step, days: [Day], today: Day, ceremony: Day) -> End {
  proved require days.size <= steps.size, every base in step.bases { base.step < days.size }

  claim result >= today
  claim if result < end_of_calendar { lasts(step, result, ceremony) }
  claim every base in step.bases {
    step.exact_opens(steps[base.step], days[base.step]) <= result
  }

  var day: End = today
  if step.valid_for is some(period) { day = max(day, period.last_start(ceremony) + 1) }
  for base in step.bases {
    day = max(day, step.opens(steps[base.step], days[base.step]))
  }

  day
}

// Returns the first day, from `ceremony` on, by which every wait is complete.
fn all_ready(steps: [Step], days: [Day], ceremony: Day) -> End {
  proved require days.size == steps.size

  claim result >= ceremony
  claim every at, step in steps { step.exact_ready(days[at]) <= result }

  var ready: End = ceremony
  for at, step in steps { ready = max(ready, step.ready(days[at])) }
  ready
}

// Works back from the ceremony, so each step's last day is settled before its bases' are.
fn latest_days(steps: Steps, earliest: [Day], ceremony: Day) -> List<Day> {
  proved require is_schedule(steps, earliest, ceremony)

  claim is_schedule(steps, result, ceremony)
  claim every at in 0..steps.size { earliest[at] <= result[at] }

  var days = steps.map(step => last_issue(step, ceremony))
  for at, step in reverse steps {
    invariant are_between(steps, earliest, days, ceremony) and are_settled(steps, days, at)

    for index, base in step.bases {
      invariant are_between(steps, earliest, days, ceremony) and are_settled(steps, days, at + 1)
      invariant every done in step.bases[..index] {
        step.exact_opens(steps[done.step], days[done.step]) <= days[at]
      }

      limit = if step.kind is :notice { last_issue(steps[base.step], days[at]) } else { days[at] }
      days[base.step] = min(days[base.step], limit)
    }
  }

  days
}

spec fn are_between(steps: [Step], earliest: [Day], days: [Day], ceremony: Day) -> Bool {
  earliest.size == steps.size and days.size == steps.size and every at, step in steps {
    earliest[at] <= days[at] and step.exact_ready(days[at]) <= ceremony
  }
}

// True if each step from `first` on comes in turn after its bases.
spec fn are_settled(steps: [Step], days: [Day], first: Size) -> Bool {
  days.size == steps.size and every at in first..steps.size {
    every base in steps[at].bases {
      base.step < at and steps[at].exact_opens(steps[base.step], days[base.step]) <= days[at]
    }
  }
}

// Returns the last day on which the step's paper can be issued and be done waiting by `deadline`.
fn last_issue(step: Step, deadline: Day) -> Day {
  claim every day: Day { (step.exact_ready(day) <= deadline) == (day <= result) }

  if step.wait is some(period) { period.last_start(deadline) } else { deadline }
}
