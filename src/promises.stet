// What an assessment promises about a couple's dates, their steps and their list. The claims of
// `assess` are written in these terms, which never mention a Plan. None of it runs.
part of clearance

spec fn may_marry(
  steps: [Step],
  timetable: Timetable,
  couple: Couple,
  today: Date,
  day: Day,
) -> Bool {
  time.epoch_day(today) <= day
    and timetable.ceremonies.has(day)
    and is_in_order(steps, day)
    and not is_blocked(couple.history)
}

// True if the dates are just those on which the couple may marry (rules 1 and 3), and the verdict
// agrees with them.
spec fn Assessment.is_right(
  self,
  steps: [Step],
  timetable: Timetable,
  couple: Couple,
  today: Date,
  wanted: Date?,
) -> Bool {
  (every day: Day {
    (@dates is some(open) and open.has_day(day)) == may_marry(steps, timetable, couple, today, day)
  })
    and (if @dates is some(open) { open.has_its_ends() } else { true })
    and (@verdict is :blocked) == is_blocked(couple.history)
    and (@verdict is :no_ceremony)
      == (not is_blocked(couple.history)
        and wanted is some(date)
        and not timetable.ceremonies.has(date.day_number()))
    and (@verdict is :clear)
      == if wanted is some(date) {
        may_marry(steps, timetable, couple, today, time.epoch_day(date))
      } else {
        @dates is some(open)
          and may_marry(steps, timetable, couple, today, time.epoch_day(open.first))
      }
}

spec fn Assessment.has_right_lists(
  self,
  steps: [Step],
  timetable: Timetable,
  today: Day,
  wanted: Day,
) -> Bool {
  @steps.size == steps.size
    and are_standings(@steps, steps, today)
    and is_right_plan(@planned, @to_do, steps, timetable, today, wanted)
}

spec fn is_right_plan(
  planned: Date?,
  to_do: [Task],
  steps: [Step],
  timetable: Timetable,
  today: Day,
  wanted: Day,
) -> Bool {
  opaque

  if planned is some(date) {
    is_right_list(to_do, steps, timetable, today, wanted, date.day_number())
  } else {
    to_do.size == 0 and is_hopeless(steps, timetable, today, wanted)
  }
}

// All that's promised of a list for this ceremony. Each part is defined below.
spec fn is_right_list(
  to_do: [Task],
  steps: [Step],
  timetable: Timetable,
  today: Day,
  wanted: Day,
  ceremony: Day,
) -> Bool {
  wanted <= ceremony
    and timetable.ceremonies.has(ceremony)
    and has_just_the_fallen(to_do, steps, ceremony)
    and is_in_turn(to_do)
    and can_be_followed(to_do, steps, today)
    and says_when_to_apply(to_do, today)
    and says_how_soon_to_apply(to_do, steps, today, ceremony)
    and says_what_is_on_order(to_do, steps, ceremony)
    and will_all_do(to_do, steps, today, ceremony)
    and is_enough(to_do, steps, ceremony)
    and is_needed(to_do, steps, timetable, today, wanted, ceremony)
    and has_no_needless_wait(to_do, steps, timetable, today, ceremony)
}

// True if a couple whom only their papers hold back are told to work just when that would do, and a
// couple who are clear have nothing to do.
spec fn Assessment.has_right_advice(self, wanted: Date?) -> Bool {
  is_reachable = @planned is some(planned) and planned == (wanted else planned)
  match @verdict {
    :blocked | :no_ceremony => true
    :clear => is_reachable and @to_do.size == 0
    :work_needed => is_reachable and @to_do.size > 0
    :too_soon => not is_reachable
  }
}

spec fn StepName.is_of(self, step: Step) -> Bool { @name == step.name and @partner == step.partner }

// True if each step is listed, with a problem just if it doesn't stand, and otherwise its own
// dates.
spec fn are_standings(all: [Standing], steps: [Step], today: Day) -> Bool {
  opaque

  all.size <= steps.size and every at, standing in all {
    standing.step.is_of(steps[at])
      and (standing.problem is none) == stands(steps, at, today)
      and if standing.problem is none and steps[at].paper is some(paper) {
        standing.has_dates(steps[at], paper, today)
      } else {
        standing.waits_until is none and standing.valid_through is none
      }
  }
}

spec fn Standing.has_dates(self, step: Step, paper: Paper, today: Day) -> Bool {
  ready = step.exact_ready(paper.issued)
  (if @waits_until is some(date) {
    today < ready and time.epoch_day(date) == ready
  } else {
    ready <= today or ready == end_of_calendar
  })
    and every day: Day {
      step.is_in_date(paper, day)
        == not (@valid_through is some(last) and day > time.epoch_day(last))
    }
}

// True if the list has a task for just those steps that don't stand at the ceremony (rule 5), and
// each shows its step's kind, `takes` and wait (rule 4).
spec fn has_just_the_fallen(to_do: [Task], steps: [Step], ceremony: Day) -> Bool {
  (every task in to_do {
    any step in steps {
      task.step.is_of(step)
        and task.kind == step.kind
        and task.takes == step.takes
        and task.wait == step.wait
    }
  })
    and every at, step in steps {
      (any task in to_do { task.step.is_of(step) }) == not stands(steps, at, ceremony)
    }
}

// True if no task is repeated, and they go by their first days, each after those that it names.
spec fn is_in_turn(to_do: [Task]) -> Bool {
  every at, task in to_do {
    (every before in 0..at {
      to_do[before].step != task.step
        and time.epoch_day(to_do[before].from) <= time.epoch_day(task.from)
    })
      and every name in task.after {
        any before in 0..at { to_do[before].step == name }
      }
  }
}

// True if the couple do what the list says, and leave their other steps alone.
spec fn follows(way: Way, to_do: [Task], steps: [Step]) -> Bool {
  way.steps.size == steps.size and every at, step in steps {
    if any task in to_do { task.step.is_of(step) } {
      every task in to_do {
        if task.step.is_of(step) { is_done(task, way, steps, at) }
      }
    } else {
      way.keeps(steps, at)
    }
  }
}

// True if the step gets a new paper within the task's dates, made on the copies that are then on
// file, and after the tasks in `after`. For a notice, that's after their waits too. The paper has
// the current details, and no printed expiry before the ceremony.
spec fn is_done(task: Task, way: Way, steps: [Step], at: Size) -> Bool {
  steps.get(at) is some(step)
    and way.steps.get(at) is some(later)
    and has_same_terms(step, later)
    and later.paper is some(paper)
    and time.epoch_day(task.from) <= paper.issued <= time.epoch_day(task.by)
    and paper.changed_detail is none
    and way.ceremony <= (paper.expires else way.ceremony)
    and every base in later.bases {
      if steps.get(base.step) is some(other) and way.steps.get(base.step)?.paper is some(current) {
        base.made_on == current.serial
          and if any name in task.after { name.is_of(other) } {
            step.exact_opens(other, current.issued) <= paper.issued
          }
      }
    }
}

// True if following the list puts everything in order for the ceremony (rule 4).
spec fn is_enough(to_do: [Task], steps: [Step], ceremony: Day) -> Bool {
  every way: Way {
    if way.ceremony == ceremony and follows(way, to_do, steps) { is_in_order(way.steps, ceremony) }
  }
}

// True if each task has days from today on, and no choice of a day leaves another task without one.
spec fn can_be_followed(to_do: [Task], steps: [Step], today: Day) -> Bool {
  every task in to_do {
    today <= time.epoch_day(task.from) <= time.epoch_day(task.by) and every before in to_do {
      if task.after.has(before.step) { leaves_room(steps, before, task) }
    }
  }
}

spec fn are_on_open_days(to_do: [Task], open: Days) -> Bool {
  every task in to_do {
    open.has(task.from.day_number()) and open.has(task.by.day_number())
  }
}

// True if each paper that takes time, and has no order to count on, can be had by its task's first
// day, and by its last just if it's applied for by `apply_by`. That day hasn't passed, and a
// certification's paper is due by then.
spec fn says_when_to_apply(to_do: [Task], today: Day) -> Bool {
  every task in to_do {
    task.has_its_apply_by()
      and if (task.takes, task.apply_by) is (some(takes), some(last)) {
        today <= time.epoch_day(last)
          and takes.exact_end(today) <= time.epoch_day(task.from)
          and every before in to_do {
            if task.kind is not :notice and task.after.has(before.step) {
              time.epoch_day(before.by) <= time.epoch_day(last)
                and takes.exact_end(before.from.day_number()) <= time.epoch_day(task.from)
            }
          }
      }
  }
}

spec fn Task.has_its_apply_by(self) -> Bool {
  (some(takes), none) = (@takes, @applied) else return @apply_by is none
  @apply_by is some(last) and every day: Day {
    (takes.exact_end(day) <= time.epoch_day(@by)) == (day <= time.epoch_day(last))
  }
}

// True if a task has `apply_from` just when it has `apply_by` and today is too soon to apply. It's
// the first day that isn't too soon, or `apply_by` if that comes first.
spec fn says_how_soon_to_apply(to_do: [Task], steps: [Step], today: Day, ceremony: Day) -> Bool {
  every task in to_do {
    every step in steps {
      if task.step.is_of(step) { task.has_its_apply_from(step, today, ceremony) }
    }
  }
}

spec fn Task.has_its_apply_from(self, step: Step, today: Day, ceremony: Day) -> Bool {
  last = @apply_by else return @apply_from is none
  first = @apply_from else return not step.exact_runs_out(today, ceremony)
  step.exact_runs_out(today, ceremony)
    and time.epoch_day(first) <= time.epoch_day(last)
    and (first == last or not step.exact_runs_out(first.day_number(), ceremony))
    and every day: Day {
      if day < time.epoch_day(first) { step.exact_runs_out(day, ceremony) }
    }
}

// True if a task shows an application just when its paper takes time and is on order, and isn't a
// certification of a copy that has to be replaced (rule 2). It's set aside just if it can't be
// counted on, and otherwise the task doesn't begin before it's due.
spec fn says_what_is_on_order(to_do: [Task], steps: [Step], ceremony: Day) -> Bool {
  every task in to_do {
    (if task.due is some(due) { time.epoch_day(due) <= time.epoch_day(task.from) } else { true })
      and every step in steps {
        if task.step.is_of(step) {
          keeps_bases = every base in step.bases { stands(steps, base.step, ceremony) }
          task.shows_order(step, keeps_bases, ceremony)
        }
      }
  }
}

spec fn Task.shows_order(self, step: Step, keeps_bases: Bool, ceremony: Day) -> Bool {
  (true, some(takes), some(day)) = (keeps_bases, step.takes, step.order?.applied)
    else return (@applied, @due, @set_aside) is (none, none, none)
  if step.exact_counted_on(ceremony) is none {
    (@applied, @due, @set_aside) is (none, none, some(applied)) and time.epoch_day(applied) == day
  } else {
    (@applied, @due, @set_aside) is (some(applied), some(due), none)
      and time.epoch_day(applied) == day
      and time.epoch_day(due) == takes.exact_end(day)
  }
}

// True if each paper that the list counts on, or that's applied for on a day that it gives, will do
// if it's issued when it's due (rule 4).
spec fn will_all_do(to_do: [Task], steps: [Step], today: Day, ceremony: Day) -> Bool {
  every task in to_do {
    every step in steps {
      if task.step.is_of(step) {
        (if task.due is some(due) { will_do(step, time.epoch_day(due), ceremony) } else { true })
          and task.gives_good_days(step, today, ceremony)
      }
    }
  }
}

// True if each of the task's days to apply will do, unless it takes months and no day would.
spec fn Task.gives_good_days(self, step: Step, today: Day, ceremony: Day) -> Bool {
  (some(takes), some(last)) = (@takes, @apply_by) else return true
  first = if @apply_from is some(date) { time.epoch_day(date) } else { today }
  today <= first <= time.epoch_day(last)
    and ((every day: Day {
      if first <= day <= time.epoch_day(last) { will_do(step, takes.exact_end(day), ceremony) }
    })
      or takes.unit is :month | :year and every day: Day {
        due = takes.exact_end(day)
        due > time.epoch_day(@by) or not will_do(step, due, ceremony)
      })
}

// True if a paper that's issued on this day is done waiting at the ceremony, and still in date.
spec fn will_do(step: Step, issued: Int, ceremony: Day) -> Bool {
  first_day <= issued <= ceremony
    and step.exact_ready(issued) <= ceremony
    and step.lasts(issued, ceremony)
}

// True if each paper that the list counts on was applied for with its owners' details as they are
// now, and have been ever since (rule 4). It goes by the events, and not by the steps.
spec fn counts_on_no_old_detail(to_do: [Task], facts: Facts) -> Bool {
  every task in to_do {
    if task.applied is not none {
      facts.slot_named(task.step.name, task.step.partner) is some(slot)
        and facts.application(slot) is some(serial)
        and are_current(facts, slot, serial)
    }
  }
}

// True if `task` can follow `before`, both on their first days and on their last.
spec fn leaves_room(steps: [Step], before: Task, task: Task) -> Bool {
  every step in steps {
    every base in steps {
      if task.step.is_of(step) and before.step.is_of(base) {
        step.exact_opens(base, before.from.day_number()) <= time.epoch_day(task.from)
          and step.exact_opens(base, before.by.day_number()) <= time.epoch_day(task.by)
      }
    }
  }
}

// True if there's no way to marry sooner, from `wanted` on, and any way to marry on that day does
// every task, within its dates. So no date is later, and no deadline earlier, than it has to be.
spec fn is_needed(
  to_do: [Task],
  steps: [Step],
  timetable: Timetable,
  today: Day,
  wanted: Day,
  ceremony: Day,
) -> Bool {
  every way: Way {
    if way.works(steps, timetable, today) and wanted <= way.ceremony {
      ceremony < way.ceremony or ceremony == way.ceremony and does_every_task(way, to_do, steps)
    }
  }
}

spec fn does_every_task(way: Way, to_do: [Task], steps: [Step]) -> Bool {
  way.steps.size == steps.size and every task in to_do {
    every at, step in steps {
      if task.step.is_of(step) {
        not way.keeps(steps, at)
          and time.epoch_day(task.from) <= way.days()[at] <= time.epoch_day(task.by)
      }
    }
  }
}

// True if there's no way to marry on that day that cuts short a wait which the list shows (rule 5).
spec fn has_no_needless_wait(
  to_do: [Task],
  steps: [Step],
  timetable: Timetable,
  today: Day,
  ceremony: Day,
) -> Bool {
  every way: Way {
    if way.works(steps, timetable, today) and way.ceremony == ceremony {
      leaves_every_wait(way, to_do, steps)
    }
  }
}

// True if each task's wait is over by the ceremony, and each task comes after those that it names.
// For a notice, that's after the waits that they show.
spec fn leaves_every_wait(way: Way, to_do: [Task], steps: [Step]) -> Bool {
  way.steps.size == steps.size and every task in to_do {
    every at, step in steps {
      if task.step.is_of(step) {
        task.wait_ends(way.days()[at]) <= way.ceremony and every before in to_do {
          every base_at, base in steps {
            if task.after.has(before.step) and before.step.is_of(base) {
              done = way.days()[base_at]
              (if task.kind is :notice { before.wait_ends(done) } else { done }) <= way.days()[at]
            }
          }
        }
      }
    }
  }
}

spec fn Task.wait_ends(self, done: Day) -> Int {
  if @wait is some(period) { period.exact_end(done) } else { done }
}
