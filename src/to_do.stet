// Turns a plan into the list of tasks that a couple are given.
part of clearance

fn tasks(steps: Steps, timetable: ProofOnly<Timetable>, plan: Plan, today: Day) -> List<Task> {
  proved require are_distinct(steps),
    plan.faults.size == steps.size,
    are_faults(steps, plan.ceremony, plan.faults)
  proved require is_schedule(steps, plan.faults, timetable.open, plan.earliest, plan.ceremony),
    plan.latest.size == steps.size

  claim is_list_of(result, steps, plan) and is_in_turn(result)
  claim says_how_soon_to_apply(result, steps, today, plan.ceremony)

  sequence = redo_sequence(plan)
  all = sequence.map(at => task_of(steps, plan, today, at))
  proof tasks_are_in_turn(all, steps, timetable, plan, sequence)
  all
}

// The tasks are in the order in which they can be started. A step can't be started before its
// bases, which come first among the steps, so a stable sort keeps it after them.
fn redo_sequence(plan: Plan) -> List<Size> {
  proved require plan.earliest.size == plan.faults.size

  claim is_redo_sequence(result, plan)

  var sequence = List<Size>()
  for at, fault in plan.faults {
    invariant every later in 0..sequence.size {
      every earlier in 0..later { sequence[earlier] < sequence[later] }
    }

    if fault is not none { sequence.push(at) }
  }

  sequence.sort_by_int(at => plan.earliest[at])
  sequence
}

fn task_of(steps: Steps, plan: Plan, today: Day, at: Size) -> Task {
  proved require plan.faults.size == steps.size,
    plan.earliest.size == steps.size,
    plan.latest.size == steps.size

  claim is_task(result, steps, plan, at)
  claim result.has_its_apply_from(steps[at], today, plan.ceremony)

  step = steps[at]
  fault = plan.faults[at] else panic("only a step with a fault is redone")
  redone_bases = step.bases.filter(base => plan.faults[base.step] is not none)
  var task = Task {
    step: name_of(step),
    kind: step.kind,
    problem: problem_of(steps, fault),
    from: Date.from_day_number(plan.earliest[at]),
    by: Date.from_day_number(plan.latest[at]),
    after: redone_bases.map(base => name_of(steps[base.step])),
    takes: step.takes,
    wait: step.wait,
  }

  takes = step.takes else return task

  // A certification that's on order is of the copy on file, so it won't do if that's redone.
  if step.order?.applied is some(day) and redone_bases.is_empty() {
    if step.counted_on(plan.ceremony) is not none {
      task.applied = Date.from_day_number(day)
      task.due = Date.from_day_number(takes.end(day))
      return task
    }

    task.set_aside = Date.from_day_number(day)
  }

  // Months skip some days, so the last day to apply may itself be too soon.
  first = step.first_application(plan.ceremony)
  last = step.last_application(plan.latest[at])
  if today < first { task.apply_from = Date.from_day_number(min(first, last)) }
  task.apply_by = Date.from_day_number(last)
  task
}
