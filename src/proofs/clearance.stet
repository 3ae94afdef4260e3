// The lemmas that carry what's proved of a plan over to the list that's made from it.
part of clearance

// True if the task says what the plan does of this step.
spec fn is_task(task: Task, steps: [Step], plan: Plan, at: Size) -> Bool {
  at < steps.size
    and plan.faults.size == steps.size
    and plan.earliest.size == steps.size
    and plan.latest.size == steps.size
    and plan.faults[at] is not none
    and task.step.is_of(steps[at])
    and task.kind == steps[at].kind
    and task.takes == steps[at].takes
    and task.has_its_apply_by()
    and task.shows_order(steps[at], task.after.size == 0, plan.ceremony)
    and task.wait == steps[at].wait
    and time.epoch_day(task.from) == plan.earliest[at]
    and time.epoch_day(task.by) == plan.latest[at]
    and are_redone_bases(task.after, steps, plan, steps[at].bases)
}

spec fn are_redone_bases(names: [StepName], steps: [Step], plan: Plan, bases: [Base]) -> Bool {
  plan.faults.size == steps.size
    and (every base in bases {
      base.step < steps.size
        and if plan.faults[base.step] is not none {
          any name in names { name.is_of(steps[base.step]) }
        }
    })
    and every name in names {
      any base in bases {
        plan.faults[base.step] is not none and name.is_of(steps[base.step])
      }
    }
}

spec fn is_list_of(to_do: [Task], steps: [Step], plan: Plan) -> Bool {
  (every task in to_do {
    any at in 0..steps.size { is_task(task, steps, plan, at) }
  })
    and every at, fault in plan.faults {
      if fault is not none {
        any task in to_do { is_task(task, steps, plan, at) }
      }
    }
}

// True if `sequence` has the steps that are to be redone, by their first days and then as they
// come.
spec fn is_redo_sequence(sequence: [Size], plan: Plan) -> Bool {
  plan.earliest.size == plan.faults.size
    and (every at in sequence { at < plan.faults.size and plan.faults[at] is not none })
    and (every at, fault in plan.faults { fault is none or sequence.has(at) })
    and every later in 0..sequence.size {
      every earlier in 0..later { starts_before(plan, sequence[earlier], sequence[later]) }
    }
}

spec fn starts_before(plan: Plan, a: Size, b: Size) -> Bool {
  a < plan.earliest.size
    and b < plan.earliest.size
    and (plan.earliest[a] < plan.earliest[b] or plan.earliest[a] == plan.earliest[b] and a < b)
}

proof fn tasks_are_in_turn(
  to_do: [Task],
  steps: Steps,
  timetable: Timetable,
  plan: Plan,
  sequence: [Size],
) {
  require are_distinct(steps),
    is_schedule(steps, plan.faults, timetable.open, plan.earliest, plan.ceremony)
  require is_redo_sequence(sequence, plan), to_do.size == sequence.size
  require every index, task in to_do { is_task(task, steps, plan, sequence[index]) }

  claim is_in_turn(to_do)
}

proof fn list_has_just_the_fallen(to_do: [Task], steps: Steps, plan: Plan) {
  require are_distinct(steps), is_list_of(to_do, steps, plan)
  require plan.faults.size == steps.size, are_faults(steps, plan.ceremony, plan.faults)

  claim has_just_the_fallen(to_do, steps, plan.ceremony)

  prove every at in 0..steps.size {
    (plan.faults[at] is none) == stands(steps, at, plan.ceremony)
  }
}

spec fn is_list_for(
  to_do: [Task],
  steps: [Step],
  timetable: Timetable,
  plan: Plan,
  today: Day,
) -> Bool {
  are_distinct(steps)
    and are_applied_by(steps, today)
    and plan.works(steps, timetable, today)
    and is_list_of(to_do, steps, plan)
}

proof fn list_is_enough(to_do: [Task], steps: Steps, timetable: Timetable, plan: Plan, today: Day) {
  require is_list_for(to_do, steps, timetable, plan, today)

  claim is_enough(to_do, steps, plan.ceremony)

  prove every way: Way {
    if way.ceremony == plan.ceremony and follows(way, to_do, steps) {
      is_in_order(way.steps, plan.ceremony)
    }
  } by {
    prove every at, step in way.steps {
      is_sound(way.steps, step, plan.ceremony) and has_waited(step, plan.ceremony)
    } by {
      followed_step_is_in_order(steps, timetable, plan, today, way, at)
    }
  }
}

spec fn follows_plan(way: Way, steps: [Step], plan: Plan) -> Bool {
  way.steps.size == steps.size and every at, fault in plan.faults {
    if fault is none {
      way.keeps(steps, at)
    } else {
      any task: Task {
        is_task(task, steps, plan, at) and is_done(task, way, steps, at)
      }
    }
  }
}

proof fn followed_step_is_in_order(
  steps: Steps,
  timetable: Timetable,
  plan: Plan,
  today: Day,
  way: Way,
  at: Size,
) {
  require plan.works(steps, timetable, today),
    way.ceremony == plan.ceremony,
    follows_plan(way, steps, plan),
    at < steps.size

  claim is_sound(way.steps, way.steps[at], plan.ceremony)
    and has_waited(way.steps[at], plan.ceremony)

  if plan.faults[at] is not none {
    any_day_will_do(plan, steps, timetable, today, at, way.days()[at])
  }
}

proof fn list_can_be_followed(
  to_do: [Task],
  steps: Steps,
  timetable: Timetable,
  plan: Plan,
  today: Day,
) {
  require is_list_for(to_do, steps, timetable, plan, today)

  claim can_be_followed(to_do, steps, today)

  prove every task in to_do {
    every at, step in steps {
      if task.step.is_of(step) { is_task(task, steps, plan, at) }
    }
  }

  prove every task in to_do {
    every before in to_do {
      if task.after.has(before.step) { leaves_room(steps, before, task) }
    }
  } by {
    prove every at in 0..steps.size {
      every base_at in 0..steps.size {
        if task.after.has(before.step)
            and task.step.is_of(steps[at])
            and before.step.is_of(steps[base_at]) {
          steps[at].exact_opens(steps[base_at], before.from.day_number())
              <= time.epoch_day(task.from)
            and steps[at].exact_opens(steps[base_at], before.by.day_number())
              <= time.epoch_day(task.by)
        }
      }
    } by {
      task_follows_its_base(steps, timetable.open, plan, before, base_at, task, at)
    }
  }
}

proof fn task_follows_its_base(
  steps: Steps,
  open: Days,
  plan: Plan,
  before: Task,
  base_at: Size,
  task: Task,
  at: Size,
) {
  require are_distinct(steps), task.after.has(before.step)
  require is_task(before, steps, plan, base_at), is_task(task, steps, plan, at)
  require is_schedule(steps, plan.faults, open, plan.earliest, plan.ceremony)
  require is_schedule(steps, plan.faults, open, plan.latest, plan.ceremony)

  claim steps[at].exact_opens(steps[base_at], before.from.day_number()) <= time.epoch_day(task.from)
  claim steps[at].exact_opens(steps[base_at], before.by.day_number()) <= time.epoch_day(task.by)
}

proof fn list_says_when_to_apply(
  to_do: [Task],
  steps: Steps,
  timetable: Timetable,
  plan: Plan,
  today: Day,
) {
  require is_list_for(to_do, steps, timetable, plan, today)

  claim says_when_to_apply(to_do, today)

  prove every task in to_do {
    every at in 0..steps.size {
      if is_task(task, steps, plan, at) and task.takes is some(takes) and task.applied is none {
        takes.exact_end(today) <= plan.earliest[at]
      }
    }
  } by {
    if steps[at].order is not none {
      new_copy_starts_afresh(steps, timetable, plan, today, task, at)
    }
  }
}

// A certification whose paper is redone has time for a new application, whatever is on order.
proof fn new_copy_starts_afresh(
  steps: Steps,
  timetable: Timetable,
  plan: Plan,
  today: Day,
  task: Task,
  at: Size,
) {
  require plan.works(steps, timetable, today), is_task(task, steps, plan, at)
  require task.kind is not :notice, task.after.size > 0

  claim steps[at].exact_arrives(today) <= plan.earliest[at]

  prove task.after.has(task.after[0])
  prove every base in steps[at].bases {
    if plan.faults[base.step] is not none { steps[at].exact_arrives(today) <= plan.earliest[at] }
  } by {
    if task.takes is some(takes) {
      starting_later_never_ends_sooner(takes, today, plan.earliest[base.step])
    }
  }
}

proof fn list_says_what_is_on_order(
  to_do: [Task],
  steps: Steps,
  timetable: Timetable,
  plan: Plan,
  today: Day,
) {
  require is_list_for(to_do, steps, timetable, plan, today)

  claim says_what_is_on_order(to_do, steps, plan.ceremony)

  prove every at in 0..steps.size {
    (plan.faults[at] is none) == stands(steps, at, plan.ceremony)
  }
}

proof fn listed_papers_will_do(
  to_do: [Task],
  steps: Steps,
  timetable: Timetable,
  plan: Plan,
  today: Day,
) {
  require is_list_for(to_do, steps, timetable, plan, today), says_when_to_apply(to_do, today)
  require says_how_soon_to_apply(to_do, steps, today, plan.ceremony)

  claim will_all_do(to_do, steps, today, plan.ceremony)

  prove every task in to_do {
    every at, step in steps {
      if task.step.is_of(step) {
        (if task.due is some(due) {
          will_do(step, time.epoch_day(due), plan.ceremony)
        } else {
          true
        }) and task.gives_good_days(step, today, plan.ceremony)
      }
    }
  } by {
    if task.step.is_of(step) {
      prove is_task(task, steps, plan, at)
      any_day_will_do(plan, steps, timetable, today, at, plan.latest[at])
      if step.order is some(order) {
        due_paper_will_do(step, order.applied, plan.latest[at], plan.ceremony)
      }

      days_to_apply_are_good(task, step, today, plan.ceremony)
    }
  }
}

proof fn due_paper_will_do(step: Step, applied: Day, last: Day, ceremony: Day) {
  require step.exact_ready(last) <= ceremony

  spec due = step.exact_arrives(applied)
  claim if due <= last {
    will_do(step, due, ceremony) == not step.exact_runs_out(applied, ceremony)
  }
}

// A paper that takes days or weeks can be due on any day, so it always has a good day to apply.
proof fn days_to_apply_are_good(task: Task, step: Step, today: Day, ceremony: Day) {
  spec deadline = task.by.day_number()

  require task.takes == step.takes,
    step.exact_ready(deadline) <= ceremony,
    step.lasts(deadline, ceremony)
  require task.has_its_apply_by(), task.has_its_apply_from(step, today, ceremony)
  require if task.apply_by is some(last) { today <= time.epoch_day(last) }

  claim task.gives_good_days(step, today, ceremony)

  prove every day: Day {
    if step.exact_arrives(day) <= deadline {
      will_do(step, step.exact_arrives(day), ceremony) == not step.exact_runs_out(day, ceremony)
    }
  } by {
    due_paper_will_do(step, day, deadline, ceremony)
  }

  prove every day: Day {
    every later: Day {
      if day <= later and step.exact_runs_out(later, ceremony) {
        step.exact_runs_out(day, ceremony)
      }
    }
  } by {
    if day <= later { sooner_runs_out_too(step, day, later, ceremony) }
  }
}

proof fn sooner_runs_out_too(step: Step, sooner: Day, later: Day, ceremony: Day) {
  require sooner <= later

  claim if step.exact_runs_out(later, ceremony) { step.exact_runs_out(sooner, ceremony) }

  if step.exact_runs_out(later, ceremony) and step.valid_for is some(period) {
    starting_later_never_ends_sooner(period, step.exact_arrives(sooner), step.exact_arrives(later))
  }
}

spec fn counts_on_no_outdated_order(to_do: [Task], steps: [Step]) -> Bool {
  every task in to_do {
    task.applied is none or any step in steps {
      task.step.is_of(step) and step.order is some(order) and not order.is_outdated
    }
  }
}

proof fn counted_orders_are_current(to_do: [Task], steps: [Step], facts: Facts) {
  require facts.are_steps(steps), counts_on_no_outdated_order(to_do, steps)

  claim counts_on_no_old_detail(to_do, facts)

  prove every step in steps {
    if step.order is some(order) and not order.is_outdated {
      facts.slot_for(step) is some(slot)
        and facts.application(slot) is some(serial)
        and are_current(facts, slot, serial)
    }
  } by {
    if (facts.slot_for(step), step.order) is (some(slot), some(order)) {
      order_is_current(facts, slot, order)
    }
  }
}

proof fn list_has_no_needless_wait(
  to_do: [Task],
  steps: Steps,
  timetable: Timetable,
  plan: Plan,
  today: Day,
) {
  require is_list_for(to_do, steps, timetable, plan, today)

  claim has_no_needless_wait(to_do, steps, timetable, today, plan.ceremony)
}

proof fn list_is_right(
  to_do: [Task],
  steps: Steps,
  timetable: Timetable,
  plan: Plan,
  today: Day,
  wanted: Day,
) {
  require is_list_for(to_do, steps, timetable, plan, today), is_in_turn(to_do)
  require wanted <= plan.ceremony, plan.is_best(steps, timetable, today, wanted)
  require says_how_soon_to_apply(to_do, steps, today, plan.ceremony)

  claim is_right_list(to_do, steps, timetable, today, wanted, plan.ceremony)

  list_has_just_the_fallen(to_do, steps, plan)
  list_can_be_followed(to_do, steps, timetable, plan, today)
  list_says_when_to_apply(to_do, steps, timetable, plan, today)
  list_says_what_is_on_order(to_do, steps, timetable, plan, today)
  listed_papers_will_do(to_do, steps, timetable, plan, today)
  list_is_enough(to_do, steps, timetable, plan, today)
  list_has_no_needless_wait(to_do, steps, timetable, plan, today)
}

// Doing nothing is one way to marry on a day that's already in order, so no plan asks for more.
proof fn nothing_to_do_in_order(
  steps: Steps,
  timetable: Timetable,
  today: Day,
  wanted: Day,
  day: Day,
  plan: Plan?,
) {
  require wanted <= day, timetable.ceremonies.has(day), is_in_order(steps, day)
  require if plan is some(found) {
    found.works(steps, timetable, today) and found.is_best(steps, timetable, today, wanted)
  } else {
    is_hopeless(steps, timetable, today, wanted)
  }

  claim plan is some(found)
    and found.ceremony <= day
    and every fault in found.faults { fault is none }

  way = Way { steps, ceremony: day }
  if plan is some(found) {
    prove every at, fault in found.faults { fault is none } by {
      fallen_step_is_redone(steps, found.faults, timetable, today, found.ceremony, way, at)
    }
  }
}

proof fn faultless_plan_is_in_order(steps: Steps, timetable: Timetable, plan: Plan, today: Day) {
  require plan.works(steps, timetable, today)

  claim if every fault in plan.faults { fault is none } { is_in_order(steps, plan.ceremony) }
}
