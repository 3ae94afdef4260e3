// Compares the library with the slow model in model/, on generated offices and histories. All the
// calls of the library are in this file.
import time { Date }
import ./calendar { Period }
import ./clearance { Assessment, assess }
import ./history { Change, Couple, Partner }
import ./model/following { Issue, Pace, follow }
import ./model/histories { Actions, Setup, SetupWithOrders, Span, act }
import ./model/offices { Habits, Terms }
import ./model/printed { printed_list }
import ./model/world { Who, World, day_after, first_details, later }
import ./office { Name, Office, PolicyError }
import ./report { report }
import ./timetable { Weekday }

// Returns none if the office is refused, for a paper that can't outlast its waits.
fn assessed(world: World, wanted: Date? = none) -> Assessment? {
  office = Office(world.policy) catch PolicyError { problem: :expires_while_waiting(_), .. } {
    return none
  }

  partners = [
    Partner { id: "ana", details: first_details },
    Partner { id: "ben", details: first_details },
  ]

  // The days are listed backwards, to show that only the order within a day matters.
  events = world.history.sorted_by(event => -event.date().day_number())
  assess(office, Couple { partners, history: events }, world.today, wanted)
}

// Returns the world after the actions, and its assessment for a wanted date so many days ahead.
fn Setup.assessed(self, actions: Actions, days_ahead: Int? = none) -> (World, Assessment)? {
  world = @after(actions)
  assessment = try assessed(world, days_ahead.map(days => later(world.today, days)))
  (world, assessment)
}

// If there's no planned date, the model mustn't be able to get ready either, on any day of the
// week. Half a year is longer than all the waits of these offices, and a year allows for their
// papers too.
fn expect_no_date(world: World, assessment: Assessment) {
  for days in [183, 365] {
    start = later(assessment.wanted else world.today, days)
    for day in start.through(later(start, 6)) { expect not world.can_be_ready(day) }
  }

  expect assessment.to_do == []
  expect assessment.verdict == (world.obstacle(assessment.wanted) else :too_soon)
}

fn expect_clear_after_following(take world: World, ahead: Span, pace: Pace, issue: Issue) {
  assessment = assessed(world, later(world.today, ahead * 2)) else return
  planned = assessment.planned else return expect_no_date(world, assessment)

  follow(edit world, printed_list(world, report(assessment)), planned, pace, issue)
  expect world.is_in_order(planned)
  expect assessed(world, planned)?.verdict
    == if world.blocking.has(true) { :blocked } else { :clear }
}

test "the steps and the dates are the model's" (setup: Setup, actions: Actions) {
  (world, assessment) = setup.assessed(actions) else return
  expect assessment.steps.map(standing => (standing.step, standing.problem is none))
    == world.needs().map(need => (world.name(need), world.stands(need, world.today)))
  for day in later(world.today, -1).through(later(world.today, 125)) {
    expect (assessment.dates is some(dates) and dates.has(day)) == world.may_marry(day)
  }

  dates = assessment.dates else return
  expect world.may_marry(dates.first) and world.may_marry(dates.last else dates.first)

  weekdays = Weekday.all.filter(weekday => world.policy.ceremonies.has(weekday))
  expect dates.weekdays == if weekdays.size == 7 { none } else { some(weekdays) }

  var closed = world.policy.closed.filter(day => {
    dates.first <= day <= (dates.last else day) and weekdays.has(Weekday.all[day.weekday() - 1])
  })

  closed.sort()
  closed.dedup()
  expect dates.except == if closed.is_empty() { none } else { some(closed) }
}

test "a change without a partner is refused just if their values differ by then" (
  terms: Terms,
  actions: Actions,
  is_name: Bool,
  is_first_value: Bool,
) {
  var world = Setup { terms }.after(actions)
  if assessed(world) is none { return }

  (detail, other): (Name, Text) = if is_name { ("name", "new") } else { ("status", "divorced") }
  to = if is_first_value { first_details[detail] } else { other }
  world.history.push(:changed(Change { date: world.today, detail, to }))
  if world.differ_in(detail) {
    expect assessed(world) fails history.CaseError { .. }
  } else {
    expect assessed(world) is not none
  }
}

test "a step that stands says when its wait is over, and its last valid day" (
  setup: Setup,
  actions: Actions,
) {
  (world, assessment) = setup.assessed(actions) else return
  for standing in assessment.steps {
    need = world.need_named(standing.step)
    if standing.problem is not none {
      expect standing.waits_until is none and standing.valid_through is none
      continue
    }

    for day in world.today.through(later(world.today, 125)) {
      expect world.has_waited(need, day) == (day >= (standing.waits_until else day))
      expect world.is_in_date(need, day) == (day <= (standing.valid_through else day))
    }
  }
}

test "each reason that's given is true" (setup: Setup, actions: Actions, ahead: Span) {
  (world, assessment) = setup.assessed(actions, ahead * 2) else return
  for standing in assessment.steps {
    problem = standing.problem else continue
    expect world.has_problem(world.need_named(standing.step), problem, world.today)
  }

  planned = assessment.planned else return expect_no_date(world, assessment)
  for task in assessment.to_do {
    expect world.has_problem(world.need_named(task.step), task.problem, planned)
  }
}

// The other tests pass over an office that's refused, so this one keeps refusals honest.
test "an office is only refused if a couple who need all its papers could never marry" (
  terms: Terms,
  ahead: Span,
) {
  var policy = terms.policy()
  if assessed(World(policy)) is not none { return }

  for edit requirement in policy.requirements {
    requirement.when.clear()
    requirement.unless.clear()
  }

  world = World(policy)
  expect not world.can_be_ready(later(world.today, ahead * 6))
}

test "an office's days, and how long its papers take, never change whether it's refused" (
  terms: Terms,
  habits: Habits,
) {
  var world = World(terms.policy())
  is_refused = assessed(world) is none
  habits.apply(edit world.policy, world.today)
  expect (assessed(world) is none) == is_refused
}

// Few drawn offices are refused, so each paper in turn is made to last just ten days.
test "an office is only refused for a paper if no couple who need that paper could marry" (
  terms: Terms,
  actions: Actions,
  ahead: Span,
) {
  for short in 0..terms.policy().requirements.size {
    var policy = terms.policy()
    policy.requirements[short].valid_for = Period { count: 10, unit: :day }
    _ = Office(policy) catch refusal {
      var world = World(policy)
      for action in actions { act(edit world, action) }
      if world.needs().any(need => world.requirement(need).name == refusal.requirement) {
        expect not world.can_be_ready(later(world.today, ahead * 6))
      }
    }
  }
}

test "the list has just what has to be redone, for the first date that can be reached" (
  setup: Setup,
  actions: Actions,
  ahead: Span,
) {
  (world, assessment) = setup.assessed(actions, ahead * 2) else return
  wanted = later(world.today, ahead * 2)
  planned = assessment.planned else return expect_no_date(world, assessment)

  var prepared = copy world
  done = prepared.prepare(planned)
  expect prepared.is_in_order(planned) and world.marries_on(planned)
  expect assessment.to_do.map(task => (task.step, task.from))
    == done.map(((need, day)) => (world.name(need), day))

  halfway = later(wanted, time.days_between(wanted, planned) / 2)
  for sooner in later(planned, -7).through(planned) + [wanted, halfway] {
    if wanted <= sooner < planned { expect not world.can_be_ready(sooner) }
  }

  expect assessment.verdict
    == if world.obstacle(wanted) is some(verdict) {
      verdict
    } else if world.may_marry(wanted) {
      :clear
    } else if planned == wanted {
      :work_needed
    } else {
      :too_soon
    }
}

test "a task can be put off until its last day and no longer, and comes after what's redone for it" (
  setup: Setup,
  actions: Actions,
  ahead: Span,
) {
  (world, assessment) = setup.assessed(actions, ahead * 2) else return
  planned = assessment.planned else return expect_no_date(world, assessment)
  for task in assessment.to_do {
    need = world.need_named(task.step)
    expect world.is_open(task.from) and world.is_open(task.by)
    expect world.can_be_ready(planned, :doing(need, task.by))
    expect not world.can_be_ready(planned, :doing(need, later(task.by, 1)))

    expect task.takes == world.requirement(need).takes
    redone = world.needed_bases(need).filter(base => not world.stands(base, planned))
    ordered = if task.takes is not none and redone.is_empty() {
      world.order(need)?.applied
    } else {
      none
    }

    applied = if ordered is none { none } else { world.counted_on(need, planned) }
    expect task.set_aside == if applied is none { ordered } else { none }
    expect task.applied == applied and task.due == applied.map(day => day_after(task.takes, day))
    expect (task.apply_by is none) == (task.takes is none or applied is not none)
    if task.apply_by is some(last) {
      expect last >= world.today and world.can_be_ready(planned, :applying(need, last))
      expect not world.can_be_ready(planned, :applying(need, later(last, 1)))

      days = world.today.through(last)
      too_soon = days.filter(day => world.has_run_out(need, day_after(task.takes, day), planned))
      expect task.apply_from == too_soon.last().map(day => min(later(day, 1), last))
    } else {
      expect task.apply_from is none
    }

    expect task.after == redone.map(base => world.name(base))
    expect task.kind == world.requirement(need).kind
    expect task.wait == world.requirement(need).wait
  }
}

test "applications change no step and no possible date, and never put off the planned day" (
  setup: SetupWithOrders,
  actions: Actions,
  ahead: Span,
) {
  var world = setup.after(actions)
  wanted = later(world.today, ahead * 2)
  var assessment = assessed(world, wanted) else return
  for edit task in assessment.to_do { task.set_aside = none }

  world.history.retain(event => event is not :applied(_))
  without = assessed(world, wanted) else panic("it's the same office")
  expect assessment.steps == without.steps and assessment.dates == without.dates
  if without.planned is some(last) { expect assessment.planned is some(day) and day <= last }
  if assessment.to_do.all(task => task.applied is none) { expect assessment == without }
}

test "a couple who follow the list, on any days that it allows, are clear on the planned date" (
  setup: Setup,
  actions: Actions,
  ahead: Span,
  pace: Pace,
) {
  expect_clear_after_following(setup.after(actions), ahead, pace, :when_filed)
}

test "a couple who follow the list are clear if each paper is issued when it's due" (
  setup: SetupWithOrders,
  actions: Actions,
  renamed: Who?,
  ahead: Span,
  pace: Pace,
) {
  var world = setup.after(actions)
  if renamed is some(who) { act(edit world, :rename(who, false)) }
  expect_clear_after_following(world, ahead, pace, :when_due)
}

test "each wait that the list shows is just as long as the couple have to leave" (
  setup: Setup,
  actions: Actions,
  ahead: Span,
) {
  var (world, assessment) = setup.assessed(actions, ahead * 2) else return
  tasks = printed_list(world, report(assessment))

  start = world.today
  for task in tasks { world.complete(task.need) }
  for task in tasks {
    ready = day_after(task.wait, start)
    expect world.has_waited(task.need, ready)
    expect ready == start or not world.has_waited(task.need, later(ready, -1))
    for (base, wait) in task.after {
      turn = day_after(wait, start)
      expect world.is_turn(task.need, base, turn)
      expect not world.is_turn(task.need, base, later(turn, -1))
    }
  }
}

test "no paper that a couple hold for a task can beat the plan, unless the report says so" (
  setup: Setup,
  actions: Actions,
  ahead: Span,
) {
  var (world, assessment) = setup.assessed(actions, ahead / 2) else return
  planned = assessment.planned else return expect_no_date(world, assessment)
  headline = report(assessment).lines()[0]

  // A paper from home can't be handed in until the office opens.
  while not world.is_open(world.today) { act(edit world, :pass(1)) }

  var supposes_new_papers = false
  for task in printed_list(world, report(assessment)) {
    requirement = copy world.requirement(task.need)
    if requirement.kind is :notice { continue }
    expect task.mentions_earlier_issue == (requirement.wait is not none)
    if task.mentions_earlier_issue or requirement.takes is not none { supposes_new_papers = true }

    // They turn out to have had one at home for five weeks, which is longer than any wait.
    world.complete(task.need, age: 35)
  }

  is_qualified = headline.contains("with newly issued papers")
  expect is_qualified == (assessment.verdict is :too_soon and supposes_new_papers)
  if assessment.verdict is :too_soon and not is_qualified {
    expect planned <= world.today or not world.can_be_ready(later(planned, -1))
  }
}

test "a report of no date says that it supposes new papers, if papers from home would give one" (
  terms: Terms,
  habits: Habits,
  actions: Actions,
  age: Span,
) {
  var world = Setup { terms, habits }.after(actions)
  assessment = assessed(world) else return
  if assessment.verdict is not :too_soon { return }

  for need in world.needs() {
    if world.requirement(need).kind is not :notice { world.complete(need, age: age % 8) }
  }

  if world.today.through(later(world.today, 45)).any(day => world.can_be_ready(day)) {
    expect report(assessment).lines()[0].contains("with newly issued papers")
  }
}
