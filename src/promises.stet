// What an assessment promises about a couple's steps and their list. None of it runs.
part of clearance

spec fn StepName.is_of(self, step: Step) -> Bool { @name == step.name and @partner == step.partner }

// True if each step is listed, with a problem just if it doesn't stand, and otherwise its own
// dates.
spec fn are_standings(all: [Standing], steps: [Step], today: Day) -> Bool {
  all.size <= steps.size and every at, standing in all {
    standing.step.is_of(steps[at])
      and (standing.problem is none) == stands(steps, at, today)
      and if standing.problem is none and steps[at].paper is some(paper) {
        standing.has_dates(steps[at], paper, today)
      } else {
        standing.waits_until is none and standing.valid_through is none
      }
  }
}

spec fn Standing.has_dates(self, step: Step, paper: Paper, today: Day) -> Bool {
  ready = step.exact_ready(paper.issued)
  (if @waits_until is some(date) {
    today < ready and time.epoch_day(date) == ready
  } else {
    ready <= today or ready == end_of_calendar
  })
    and every day: Day {
      step.is_in_date(paper, day)
        == not (@valid_through is some(last) and day > time.epoch_day(last))
    }
}

// True if the list has a task for just those steps that don't stand at the ceremony (rule 7).
spec fn has_just_the_fallen(to_do: [Task], steps: [Step], ceremony: Day) -> Bool {
  (every task in to_do {
    any step in steps { task.step.is_of(step) and task.kind == step.kind }
  })
    and every at, step in steps {
      (any task in to_do { task.step.is_of(step) }) == not stands(steps, at, ceremony)
    }
}

// True if no task is repeated, and they go by their first days, each after those that it names.
spec fn is_in_turn(to_do: [Task]) -> Bool {
  every at, task in to_do {
    (every before in 0..at {
      to_do[before].step != task.step
        and time.epoch_day(to_do[before].from) <= time.epoch_day(task.from)
    })
      and every name in task.after {
        any before in 0..at { to_do[before].step == name }
      }
  }
}
