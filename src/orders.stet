// What a couple's applications must never cost them. It compares their steps with the same steps
// with nothing on order, and none of it runs.
import ./calendar { Day, starting_later_never_ends_sooner }
import ./dates { is_in_order }
import ./plan { Plan, first_plan }
import ./steps { Step, Steps, are_applied_by, are_issued_by, is_sound, stands }
import ./timetable { Timetable }

// True if `bare` is `steps`, but with nothing on order.
pub spec fn are_without_orders(bare: [Step], steps: [Step]) -> Bool {
  bare.size == steps.size
    and every at, step in steps { identical(bare[at], Step { ..step, order: none }) }
}

// Rule 8, for one step.
pub proof fn orders_fell_no_step(steps: Steps, bare: Steps, at: Size, day: Day) {
  require are_without_orders(bare, steps), at < steps.size
  decreases at

  claim stands(steps, at, day) == stands(bare, at, day)

  prove every base in steps[at].bases {
    stands(steps, base.step, day) == stands(bare, base.step, day)
  } by {
    orders_fell_no_step(steps, bare, base.step, day)
  }
}

// Rule 8, for the possible dates.
pub proof fn orders_change_no_date(steps: Steps, bare: Steps, day: Day) {
  require are_without_orders(bare, steps)

  claim is_in_order(steps, day) == is_in_order(bare, day)
}

// Rule 8, for the planned day.
pub proof fn orders_never_delay(
  steps: Steps,
  bare: Steps,
  timetable: Timetable,
  today: Day,
  wanted: Day,
) {
  require are_without_orders(bare, steps), are_issued_by(steps, today), are_applied_by(steps, today)

  claim if first_plan(bare, timetable, today, wanted) returns some(without)
      and first_plan(steps, timetable, today, wanted) returns found {
    found is some(plan) and plan.ceremony <= without.ceremony
  }

  prove every plan: Plan {
    if plan.works(bare, timetable, today) { plan.works(steps, timetable, today) }
  } by {
    plan_works_with_orders(steps, bare, timetable, today, plan)
  }
}

proof fn orders_keep_steps_sound(steps: Steps, bare: Steps, day: Day) {
  require are_without_orders(bare, steps)

  claim every at, step in steps { is_sound(steps, step, day) == is_sound(bare, bare[at], day) }
}

proof fn plan_works_with_orders(
  steps: Steps,
  bare: Steps,
  timetable: Timetable,
  today: Day,
  plan: Plan,
) {
  require are_without_orders(bare, steps), are_applied_by(steps, today)
  require plan.works(bare, timetable, today)

  claim plan.works(steps, timetable, today)

  orders_keep_steps_sound(steps, bare, plan.ceremony)
  prove every at, step in steps {
    step.exact_soonest(today, plan.ceremony) <= bare[at].exact_soonest(today, plan.ceremony)
  } by {
    if (step.takes, step.order?.applied) is (some(takes), some(day)) {
      starting_later_never_ends_sooner(takes, day, today)
    }
  }
}
