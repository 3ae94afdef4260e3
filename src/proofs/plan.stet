// The lemmas that show that no way of getting ready beats a plan.
part of plan

proof fn way_is_a_schedule(steps: Steps, today: Day, way: Way) {
  require way.works(steps, today)

  claim is_schedule(steps, way.days(), way.ceremony)
}

// The step is the one after those that `days` has.
proof fn next_step_is_no_sooner(
  steps: Steps,
  faults: [Fault?],
  days: [Day],
  today: Day,
  ceremony: Day,
  way: Way,
) {
  require days.size < steps.size, faults.size == steps.size, are_faults(steps, ceremony, faults)
  require are_issued_by(steps, today)
  require way.works(steps, today), ceremony <= way.ceremony, are_no_later(days, way.days())

  spec at = days.size
  claim if faults[at] is none {
    steps[at].paper is some(paper) and paper.issued <= way.days()[at]
  } else {
    can_redo(steps, steps[at], days, today, ceremony, way.days()[at])
  }

  way_is_a_schedule(steps, today, way)
  fallen_step_is_redone(steps, faults, today, ceremony, way, at)
}

proof fn every_way_is_covered(plan: Plan, steps: Steps, today: Day) {
  require plan.faults.size == steps.size, are_faults(steps, plan.ceremony, plan.faults)
  require are_soonest(steps, plan.earliest, today, plan.ceremony)
  require are_latest(steps, plan.latest, plan.ceremony)

  claim every way: Way {
    if way.works(steps, today) and way.ceremony == plan.ceremony { plan.covers(steps, way) }
  } by {
    prove every at, fault in plan.faults { fault is none or not way.keeps(steps, at) } by {
      fallen_step_is_redone(steps, plan.faults, today, plan.ceremony, way, at)
    }
  }
}
