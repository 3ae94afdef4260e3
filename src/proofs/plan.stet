// The lemmas that show that no way of getting ready beats a plan.
part of plan

spec fn attempt_of(way: Way) -> Attempt { Attempt { days: way.days(), ceremony: way.ceremony } }

proof fn way_fits(
  steps: Steps,
  faults: [Fault?],
  timetable: Timetable,
  today: Day,
  day: Day,
  way: Way,
) {
  require faults.size == steps.size,
    are_faults(steps, day, faults),
    are_issued_by(steps, today),
    are_applied_by(steps, today)
  require way.works(steps, timetable, today), day <= way.ceremony

  claim attempt_of(way).fits(steps, faults, timetable, today)

  prove every at, fault in faults {
    if fault is not none {
      timetable.open.has(way.days()[at])
        and can_redo(steps, steps[at], way.days(), today, way.ceremony, way.days()[at])
    }
  } by {
    fallen_step_is_redone(steps, faults, timetable, today, day, way, at)
    redone_step_is_in_reach(steps, timetable, today, way, at)
  }
}

proof fn redone_step_is_in_reach(
  steps: Steps,
  timetable: Timetable,
  today: Day,
  way: Way,
  at: Size,
) {
  require are_issued_by(steps, today),
    are_applied_by(steps, today),
    way.works(steps, timetable, today)
  require at < steps.size, not way.keeps(steps, at)

  claim timetable.open.has(way.days()[at])
  claim can_redo(steps, steps[at], way.days(), today, way.ceremony, way.days()[at])
}

proof fn ways_fit(steps: Steps, faults: [Fault?], timetable: Timetable, today: Day, day: Day) {
  require faults.size == steps.size,
    are_faults(steps, day, faults),
    are_issued_by(steps, today),
    are_applied_by(steps, today)

  claim every way: Way {
    if way.works(steps, timetable, today) and day <= way.ceremony {
      attempt_of(way).fits(steps, faults, timetable, today)
    }
  } by {
    way_fits(steps, faults, timetable, today, day, way)
  }
}

proof fn fallen_step_stays_fallen(steps: Steps, faults: [Fault?], day: Day, plan: Plan, at: Size) {
  require faults.size == steps.size, are_faults(steps, day, faults), at < steps.size
  require plan.faults.size == steps.size, are_faults(steps, plan.ceremony, plan.faults)
  require day <= plan.ceremony
  decreases at

  claim if plan.faults[at] is none { faults[at] is none }

  if plan.faults[at] is none {
    prove every base in steps[at].bases { faults[base.step] is none } by {
      fallen_step_stays_fallen(steps, faults, day, plan, base.step)
    }
  }
}

proof fn plans_fit(steps: Steps, faults: [Fault?], timetable: Timetable, today: Day, day: Day) {
  require faults.size == steps.size, are_faults(steps, day, faults), are_issued_by(steps, today)

  claim every plan: Plan {
    if plan.works(steps, timetable, today) and day <= plan.ceremony {
      Attempt { days: plan.earliest, ceremony: plan.ceremony }.fits(steps, faults, timetable, today)
    }
  } by {
    prove every at, fault in plan.faults { fault is not none or faults[at] is none } by {
      fallen_step_stays_fallen(steps, faults, day, plan, at)
    }
  }
}

// The step is the one after those that `days` has.
proof fn next_step_is_no_sooner(
  steps: Steps,
  faults: [Fault?],
  timetable: Timetable,
  days: [Day],
  today: Day,
  ceremony: Day,
  attempt: Attempt,
) {
  require days.size < steps.size, attempt.fits(steps, faults, timetable, today)
  require ceremony <= attempt.ceremony, are_no_later(days, attempt.days)

  spec at = days.size
  claim if faults[at] is none {
    steps[at].paper is some(paper) and paper.issued <= attempt.days[at]
  } else {
    timetable.open.has(attempt.days[at])
      and can_redo(steps, steps[at], days, today, ceremony, attempt.days[at])
  }

  if faults[at] is not none {
    later_ceremony_saves_no_time(steps[at], today, ceremony, attempt.ceremony, attempt.days[at])
    prove every base in steps[at].bases {
      steps[at].exact_reopens(steps[base.step], days[base.step]) <= attempt.days[at]
    } by {
      sooner_base_reopens_no_later(
        steps[at],
        steps[base.step],
        days[base.step],
        attempt.days[base.step],
      )
    }
  }
}

proof fn sooner_base_reopens_no_later(step: Step, base: Step, sooner: Day, later: Day) {
  require sooner <= later

  claim step.exact_reopens(base, sooner) <= step.exact_reopens(base, later)
}

// An order that's set aside only for the later ceremony was due before any paper that lasts.
proof fn later_ceremony_saves_no_time(step: Step, today: Day, ceremony: Day, later: Day, day: Day) {
  require ceremony <= later, step.exact_soonest(today, later) <= day, step.lasts(day, later)

  claim step.exact_soonest(today, ceremony) <= day
}

proof fn sooner_base_unsettles_nothing(
  steps: Steps,
  faults: [Fault?],
  open: Days,
  days: [Day],
  first: Size,
  moved: Size,
  day: Day,
) {
  require are_settled(steps, faults, open, days, first),
    moved < first,
    moved < days.size,
    day <= days[moved]

  claim are_settled(steps, faults, open, days.with_item_at(moved, day), first)

  prove every step in steps {
    step.exact_reopens(steps[moved], day) <= step.exact_reopens(steps[moved], days[moved])
  } by {
    if step.takes is some(period) { starting_later_never_ends_sooner(period, day, days[moved]) }
  }
}

proof fn every_way_is_covered(plan: Plan, steps: Steps, timetable: Timetable, today: Day) {
  require plan.faults.size == steps.size, are_faults(steps, plan.ceremony, plan.faults)
  require are_issued_by(steps, today), are_applied_by(steps, today)
  require are_soonest(steps, plan.faults, timetable, plan.earliest, today, plan.ceremony)
  require are_latest(steps, plan.faults, timetable.open, plan.latest, plan.ceremony)

  claim every way: Way {
    if way.works(steps, timetable, today) and way.ceremony == plan.ceremony {
      plan.covers(steps, way)
    }
  } by {
    way_fits(steps, plan.faults, timetable, today, plan.ceremony, way)
    prove every at, fault in plan.faults { fault is none or not way.keeps(steps, at) } by {
      fallen_step_is_redone(steps, plan.faults, timetable, today, plan.ceremony, way, at)
    }
  }
}

spec fn put_off(attempt: Attempt, shift: Size) -> Attempt {
  Attempt {
    days: attempt.days.map(day => min(day + shift, calendar.last_day)),
    ceremony: min(attempt.ceremony + shift, calendar.last_day),
  }
}

proof fn step_repeats(step: Step, day: Day, later: Day) {
  require day <= later, (later - day) % cycle == 0

  spec shift = later - day
  claim step.exact_ready(later) == min(step.exact_ready(day) + shift, end_of_calendar)
  claim step.exact_arrives(later) == min(step.exact_arrives(day) + shift, end_of_calendar)
  claim every ceremony: Day {
    if ceremony + shift < end_of_calendar and step.lasts(day, ceremony) {
      step.lasts(later, ceremony + shift)
    }
  }

  claim weekday_of(later) == weekday_of(day)

  if step.wait is some(period) { periods_repeat(period, day, later) }
  if step.takes is some(period) { periods_repeat(period, day, later) }
  if step.valid_for is some(period) { periods_repeat(period, day, later) }
}

proof fn attempt_can_be_put_off(
  steps: Steps,
  faults: [Fault?],
  timetable: Timetable,
  weekly: Timetable,
  today: Day,
  attempt: Attempt,
  shift: Size,
) {
  require attempt.fits(steps, faults, timetable, today), identical(weekly, timetable.never_closed())
  require attempt.ceremony + shift < end_of_calendar, shift % cycle == 0

  claim put_off(attempt, shift).fits(steps, faults, weekly, first_day)

  spec later = put_off(attempt, shift)
  prove every at in 0..steps.size { later.days[at] == attempt.days[at] + shift }
  prove every at, step in steps {
    step.exact_ready(later.days[at]) <= later.ceremony
      and (faults[at] is none
        or weekly.open.has(later.days[at]) and step.lasts(later.days[at], later.ceremony))
  } by {
    step_repeats(step, attempt.days[at], later.days[at])
  }

  prove every at, step in steps {
    every base in step.bases {
      faults[at] is none
        or step.exact_reopens(steps[base.step], later.days[base.step]) <= later.days[at]
    }
  } by {
    step_repeats(step, attempt.days[base.step], later.days[base.step])
    step_repeats(steps[base.step], attempt.days[base.step], later.days[base.step])
  }
}

proof fn last_cycle_is_enough(
  steps: Steps,
  faults: [Fault?],
  timetable: Timetable,
  weekly: Timetable,
  today: Day,
) {
  require identical(weekly, timetable.never_closed())

  claim if fits_none(steps, faults, weekly, first_day, end_of_calendar - cycle) {
    every attempt: Attempt { not attempt.fits(steps, faults, timetable, today) }
  } by {
    prove every attempt: Attempt { not attempt.fits(steps, faults, timetable, today) } by {
      spec shift = (calendar.last_day - attempt.ceremony) / cycle * cycle
      if attempt.fits(steps, faults, timetable, today) {
        attempt_can_be_put_off(steps, faults, timetable, weekly, today, attempt, shift)
      }
    }
  }
}
