// A couple who do what the printed list says.
import time { Date }
import ./histories { Span, max_span }
import ./offices { max_steps }
import ./printed { Printed }
import ./world { Need, World, day_after }

// How soon the couple do their tasks. With `mixed`, each task has a Span that says how far through
// its days they leave it, from 0 for the first to `max_span` for the last.
pub type Pace = first_days | last_days | mixed([Span; max_steps])

// Chooses one of the days for the task at this position.
fn Pace.day(self, at: Size, days: [Date]) -> Date {
  match self {
    :first_days => days[0]
    :last_days => days[days.size - 1]
    :mixed(parts) => days[(days.size - 1) * parts[at] / max_span]
  }
}

// True if the paper takes months, and whenever it's applied for, is due too soon or too late.
fn has_no_day_to_apply(world: World, task: Printed, ceremony: Date) -> Bool {
  takes = world.requirement(task.need).takes
  takes?.unit == :month and world.today.through(task.by).all(day => {
    due = day_after(takes, day)
    due > task.by or world.has_run_out(task.need, due, ceremony)
  })
}

// When a paper that takes time is issued.
pub type Issue = when_filed | when_due

// Does the tasks, going by nothing but what's printed of them and whether the office is open.
pub fn follow(edit world: World, tasks: [Printed], ceremony: Date, pace: Pace, issue: Issue) {
  var days = Map<Need, Date>(), dues = Map<Need, Date>()
  for at, task in tasks {
    var first = world.today
    for (base, wait) in task.after {
      done = days.get(base) else panic("a task is listed after those that it waits for")
      first = max(first, day_after(wait, done))
    }

    if task.order is some((applied, due)) {
      expect task.application is none and task.after.is_empty()
      expect world.order(task.need)?.applied == applied
      expect due == day_after(world.requirement(task.need).takes, applied)
      first = max(first, due)
      dues[task.need] = due
    } else if task.application is some(application) {
      first = max(first, application.first else first)
      expect first <= application.last
      applied = pace.day(at, first.through(application.last))
      first = day_after(application.takes, applied)
      expect first == day_after(world.requirement(task.need).takes, applied)
      if not has_no_day_to_apply(world, task, ceremony) { dues[task.need] = first }
    } else {
      expect world.requirement(task.need).takes is none
    }

    first = max(first, task.from)
    expect first <= task.by
    days[task.need] = pace.day(at, first.through(task.by).filter(day => world.is_open(day)))
  }

  for task in tasks.sorted_by(task => days[task.need]) {
    world.today = days[task.need]
    issued = if issue is :when_due and dues.get(task.need) is some(due) { due } else { world.today }
    order = if task.order is none { none } else { world.order(task.need) }
    world.complete(task.need, time.days_between(issued, world.today), order?.old_details else [])
  }
}
