// Turns a plan into the list of tasks that a couple are given.
part of clearance

// How a task's paper is to be had. Each case fills in its own fields of the Task, and no others.
type Supply =
  | at_once
  | on_order(applied: Day, due: Day)
  | to_apply(apply_from: Day?, apply_by: Day, set_aside: Day?)

fn tasks(steps: Steps, timetable: ProofOnly<Timetable>, plan: Plan, today: Day) -> List<Task> {
  proved require are_distinct(steps),
    plan.faults.size == steps.size,
    are_faults(steps, plan.ceremony, plan.faults)
  proved require is_schedule(steps, plan.faults, timetable.open, plan.earliest, plan.ceremony),
    plan.latest.size == steps.size

  claim is_list_of(result, steps, plan) and is_in_turn(result)
  claim says_how_soon_to_apply(result, steps, today, plan.ceremony)

  sequence = redo_sequence(plan)
  all = sequence.map(at => task_of(steps, plan, today, at))
  proof tasks_are_in_turn(all, steps, timetable, plan, sequence)
  all
}

// The tasks are in the order in which they can be started. A step can't be started before its
// bases, which come first among the steps, so a stable sort keeps it after them.
fn redo_sequence(plan: Plan) -> List<Size> {
  proved require plan.earliest.size == plan.faults.size

  claim is_redo_sequence(result, plan)

  var sequence = List<Size>()
  for at, fault in plan.faults {
    invariant every later in 0..sequence.size {
      every earlier in 0..later { sequence[earlier] < sequence[later] }
    }

    if fault is not none { sequence.push(at) }
  }

  sequence.sort_by_int(at => plan.earliest[at])
  sequence
}

fn task_of(steps: Steps, plan: Plan, today: Day, at: Size) -> Task {
  proved require plan.faults.size == steps.size,
    plan.earliest.size == steps.size,
    plan.latest.size == steps.size

  claim is_task(result, steps, plan, at)
  claim result.has_its_apply_from(steps[at], today, plan.ceremony)

  step = steps[at]
  fault = plan.faults[at] else panic("only a step with a fault is redone")
  redone_bases = step.bases.filter(base => plan.faults[base.step] is not none)
  var task = Task {
    step: name_of(step),
    kind: step.kind,
    problem: problem_of(steps, fault),
    from: Date.from_day_number(plan.earliest[at]),
    by: Date.from_day_number(plan.latest[at]),
    after: redone_bases.map(base => name_of(steps[base.step])),
    takes: step.takes,
    wait: step.wait,
  }

  match supply_of(step, redone_bases.is_empty(), today, plan.latest[at], plan.ceremony) {
    :at_once => {}
    :on_order(applied, due) => {
      task.applied = Date.from_day_number(applied)
      task.due = Date.from_day_number(due)
    }
    :to_apply(apply_from, apply_by, set_aside) => {
      task.apply_from = apply_from.map(day => Date.from_day_number(day))
      task.apply_by = Date.from_day_number(apply_by)
      task.set_aside = set_aside.map(day => Date.from_day_number(day))
    }
  }

  task
}

// `deadline` is the task's last day.
fn supply_of(step: Step, keeps_bases: Bool, today: Day, deadline: Day, ceremony: Day) -> Supply {
  if step.takes is none { return :at_once }

  // A certification that's on order is of the copy on file. If that's redone, the order is neither
  // counted on nor set aside.
  ordered = if keeps_bases { step.order?.applied } else { none }
  if ordered is some(applied) and step.counted_on(ceremony) is not none {
    return :on_order(applied, step.arrives(applied))
  }

  // Months skip some days, so the last day to apply may itself be too soon.
  first = step.first_application(ceremony)
  last = step.last_application(deadline)
  :to_apply(if today < first { min(first, last) } else { none }, last, ordered)
}
