// The lemmas that show that no way of getting ready beats a plan.
part of plan

proof fn way_is_a_schedule(steps: Steps, today: Day, way: Way) {
  require way.works(steps, today)

  claim is_schedule(steps, way.days(), way.ceremony)
}

proof fn waits_end_no_sooner(steps: Steps, days: [Day], today: Day, way: Way) {
  require way.works(steps, today), days.size == steps.size, are_no_later(days, way.days())

  claim every at, step in steps { step.exact_ready(days[at]) <= way.ceremony }
}

// The step is the one after those that `days` has.
proof fn next_step_is_no_sooner(
  steps: Steps,
  faults: [Fault?],
  days: [Day],
  today: Day,
  ceremony: Day,
  way: Way,
) {
  require days.size < steps.size, faults.size == steps.size, are_faults(steps, ceremony, faults)
  require are_issued_by(steps, today)
  require way.works(steps, today), ceremony <= way.ceremony, are_no_later(days, way.days())

  spec at = days.size
  claim if faults[at] is none {
    steps[at].paper is some(paper) and paper.issued <= way.days()[at]
  } else {
    can_redo(steps, steps[at], days, today, ceremony, way.days()[at])
  }

  way_is_a_schedule(steps, today, way)
  fallen_step_is_redone(steps, faults, today, ceremony, way, at)
}

proof fn every_way_is_covered(plan: Plan, steps: Steps, today: Day) {
  require plan.faults.size == steps.size, are_faults(steps, plan.ceremony, plan.faults)
  require are_soonest(steps, plan.earliest, today, plan.ceremony)
  require are_latest(steps, plan.latest, plan.ceremony)

  claim every way: Way {
    if way.works(steps, today) and way.ceremony == plan.ceremony { plan.covers(steps, way) }
  } by {
    prove every at, fault in plan.faults { fault is none or not way.keeps(steps, at) } by {
      fallen_step_is_redone(steps, plan.faults, today, plan.ceremony, way, at)
    }
  }
}

// True if `blank` has the same steps, with nothing on file.
spec fn are_blank(blank: [Step], steps: [Step]) -> Bool {
  blank.size == steps.size and every at, step in blank {
    has_same_terms(steps[at], step)
      and step.paper is none
      and every base in step.bases { base.made_on is none }
  }
}

// Returns the step with a new paper, which is issued `shift` days after the one that it has.
spec fn put_off(step: Step, shift: Size) -> Step {
  Step {
    ..step,
    paper: Paper { serial: 0, issued: min(ways.day_issued(step) + shift, calendar.last_day) },
    bases: step.bases.map(base => Base { step: base.step, made_on: 0 }),
  }
}

proof fn way_can_be_put_off(steps: Steps, blank: Steps, today: Day, way: Way, later: Way) {
  require are_blank(blank, steps), way.works(steps, today)
  require way.ceremony <= later.ceremony, (later.ceremony - way.ceremony) % cycle == 0
  require identical(
    later.steps,
    way.steps.map(step => put_off(step, later.ceremony - way.ceremony)),
  )

  claim later.works(blank, first_day)

  spec shift = later.ceremony - way.ceremony
  way_is_a_schedule(steps, today, way)
  prove every at, step in way.steps {
    step.exact_ready(later.days()[at]) == step.exact_ready(way.days()[at]) + shift
      and lasts(step, later.days()[at], later.ceremony)
  } by {
    if step.wait is some(period) { periods_repeat(period, way.days()[at], later.days()[at]) }
    if step.valid_for is some(period) { periods_repeat(period, way.days()[at], later.days()[at]) }
  }
}

proof fn hopeless_in_last_cycle(steps: Steps, blank: Steps, today: Day, wanted: Day) {
  require are_blank(blank, steps), is_hopeless(blank, first_day, end_of_calendar - cycle)

  claim is_hopeless(steps, today, wanted)

  prove every way: Way { not way.works(steps, today) } by {
    spec shift = (calendar.last_day - way.ceremony) / cycle * cycle
    spec later = Way {
      steps: way.steps.map(step => put_off(step, shift)),
      ceremony: way.ceremony + shift,
    }

    if way.works(steps, today) { way_can_be_put_off(steps, blank, today, way, later) }
  }
}
