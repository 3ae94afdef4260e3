// Compares the library with the slow model in model/, on generated offices and histories.
import time { Date }
import ./calendar { Period }
import ./clearance { Assessment, StepName, assess }
import ./helpers { date, period }
import ./history { Change, Couple, Decision, Objection, Partner }
import ./model/offices { Habits, Pick, Terms }
import ./model/world { Need, Sheet, Who, World, day_after, first_details, later }
import ./office { Name, Office }
import ./report { report }
import ./timetable { Weekday }

fn picked<T: Copy>(items: [T], pick: Pick) -> T? {
  if items.is_empty() { none } else { items[pick % items.size] }
}

type Days = Int where 0 <= it <= 70

type Action =
  | pass(Days)
  | prepare(Days)
  | complete(Pick)
  | apply_for(pick: Pick, count: Pick, then_pass: Days)
  | file_any(pick: Pick, is_english: Bool, age: Days, life: Days?)
  | certify_any(pick: Pick, is_english: Bool, age: Days, life: Days?)
  | rename(who: Who?, is_back: Bool)
  | set_status(who: Who?, is_divorced: Bool)
  | object
  | decide(u8, history.Outcome)

fn World.act(edit self, action: Action) {
  match action {
    :pass(days) => @today = later(@today, days)
    :prepare(days) => _ = @prepare(later(@today, days))
    :complete(pick) => if picked(@bases.keys(), pick) is some(need) { @complete(need) }
    :apply_for(pick, count, then_pass) => {
      papers = @orderable()
      for next in 0..=count % 12 {
        if picked(papers, (pick + next) % 60) is some((need, of)) { @apply_for(need, of) }
      }

      @today = later(@today, then_pass / 2)
    }
    :file_any(pick, is_english, age, life) => {
      documents = @bases.keys().filter(need => @requirement(need).kind is :document)
      need = picked(documents, pick) else return
      issued = later(@today, -age)
      @hand_in(Sheet { need, issued, is_english, expires: life.map(days => later(issued, days)) })
    }
    :certify_any(pick, is_english, age, life) => {
      (need, of) = picked(@certifiable(), pick) else return
      issued = later(@today, -age)
      @hand_in(Sheet {
        need,
        issued,
        is_english,
        made_on: [of],
        expires: life.map(days => later(issued, days)),
      })
    }
    :rename(who, is_back) => @change(who, "name", if is_back { "given" } else { "{@history.size}" })
    :set_status(who, is_divorced) =>
      @change(who, "status", if is_divorced { "divorced" } else { "single" })
    :object => {
      @history.push(:objected(Objection { date: @today, id: "{@blocking.size}" }))
      @blocking.push(true)
    }
    :decide(pick, outcome) => if not @blocking.is_empty() {
      objection = Int(pick) % @blocking.size
      @history.push(:decided(Decision { date: @today, objection: "{objection}", outcome }))
      @blocking[objection] = outcome is :upheld
    }
  }
}

// Returns each certification that could be made, with the sheet that it would be of.
fn World.certifiable(self) -> List<(Need, Size)> {
  var all = List<(Need, Size)>()
  for of, sheet in @sheets {
    for need, bases in @bases {
      if @requirement(need).kind is :certification and bases.has(sheet.need) {
        all.push((need, of))
      }
    }
  }

  all
}

fn World.orderable(self) -> List<(Need, Size?)> {
  var all = List<(Need, Size?)>()
  for need, _ in @bases {
    if @requirement(need).kind is :document { all.push((need, none)) }
  }

  for (need, of) in @certifiable() { all.push((need, of)) }

  all
}

type Actions = List<Action> where it.size <= 12

// Many histories begin with everything in order, since few would get there by chance. The habits
// come last, so the history may have done what no list could ask for.
fn world_after(terms: Terms, habits: Habits?, starts_ready: Bool, actions: Actions) -> World {
  var world = World(terms.policy())
  if starts_ready { world.act(:prepare(35)) }
  for action in actions { world.act(action) }
  if habits is some(kept) { kept.apply(edit world.policy, world.today) }
  world
}

// Returns none if the office is refused, for a paper that can't outlast its waits.
fn World.assessed(self, wanted: Date?) -> Assessment? {
  office = Office(@policy) catch office.PolicyError { problem: :expires_while_waiting(_), .. } {
    return none
  }

  partners = [
    Partner { id: "ana", details: first_details },
    Partner { id: "ben", details: first_details },
  ]

  // The days are listed backwards, to show that only the order within a day matters.
  events = @history.sorted_by(event => -event.date().day_number())
  assess(office, Couple { partners, history: events }, @today, wanted)
}

// If there's no planned date, the model mustn't be able to get ready either, on any day of the
// week. Half a year is longer than all the waits of these offices, and a year allows for their
// papers too.
fn World.planned(self, assessment: Assessment) -> Date? {
  if assessment.planned is none {
    for days in [183, 365] {
      start = later(assessment.wanted else @today, days)
      for day in start.through(later(start, 6)) { expect not @can_be_ready(day) }
    }

    expect assessment.to_do == []
    expect assessment.verdict == (@obstacle(assessment.wanted) else :too_soon)
  }

  assessment.planned
}

test "the steps and the dates are the model's" (
  terms: Terms,
  habits: Habits?,
  starts_ready: Bool,
  actions: Actions,
) {
  world = world_after(terms, habits, starts_ready, actions)
  assessment = world.assessed(none) else return
  expect assessment.steps.map(standing => (standing.step, standing.problem is none))
    == world.needs().map(need => (world.name(need), world.stands(need, world.today)))
  for day in later(world.today, -1).through(later(world.today, 125)) {
    expect (assessment.dates is some(dates) and dates.has(day)) == world.may_marry(day)
  }

  dates = assessment.dates else return
  expect world.may_marry(dates.first) and world.may_marry(dates.last else dates.first)

  weekdays = Weekday.all.filter(weekday => world.policy.ceremonies.has(weekday))
  expect dates.weekdays == if weekdays.size == 7 { none } else { some(weekdays) }

  var closed = world.policy.closed.filter(day => {
    dates.first <= day <= (dates.last else day) and weekdays.has(Weekday.all[day.weekday() - 1])
  })

  closed.sort()
  closed.dedup()
  expect dates.except == if closed.is_empty() { none } else { some(closed) }
}

test "a change without a partner is refused just if their values differ by then" (
  terms: Terms,
  actions: Actions,
  is_name: Bool,
  is_first_value: Bool,
) {
  var world = world_after(terms, none, false, actions)
  if world.assessed(none) is none { return }

  (detail, other): (Name, Text) = if is_name { ("name", "new") } else { ("status", "divorced") }
  to = if is_first_value { first_details[detail] } else { other }
  world.history.push(:changed(Change { date: world.today, detail, to }))
  if world.differ_in(detail) {
    expect world.assessed(none) fails history.CaseError { .. }
  } else {
    expect world.assessed(none) is not none
  }
}

test "a step that stands says when its wait is over, and its last valid day" (
  terms: Terms,
  habits: Habits?,
  starts_ready: Bool,
  actions: Actions,
) {
  world = world_after(terms, habits, starts_ready, actions)
  assessment = world.assessed(none) else return
  for standing in assessment.steps {
    need = world.need_named(standing.step)
    if standing.problem is not none {
      expect standing.waits_until is none and standing.valid_through is none
      continue
    }

    for day in world.today.through(later(world.today, 125)) {
      expect world.has_waited(need, day) == (day >= (standing.waits_until else day))
      expect world.is_in_date(need, day) == (day <= (standing.valid_through else day))
    }
  }
}

test "each reason that's given is true" (
  terms: Terms,
  habits: Habits?,
  starts_ready: Bool,
  actions: Actions,
  ahead: Days,
) {
  world = world_after(terms, habits, starts_ready, actions)
  assessment = world.assessed(later(world.today, ahead * 2)) else return
  for standing in assessment.steps {
    problem = standing.problem else continue
    expect world.has_problem(world.need_named(standing.step), problem, world.today)
  }

  planned = world.planned(assessment) else return
  for task in assessment.to_do {
    expect world.has_problem(world.need_named(task.step), task.problem, planned)
  }
}

// The other tests pass over an office that's refused, so this one keeps refusals honest.
test "an office is only refused if a couple who need all its papers could never marry" (
  terms: Terms,
  ahead: Days,
) {
  var policy = terms.policy()
  if World(policy).assessed(none) is not none { return }

  for edit requirement in policy.requirements {
    requirement.when.clear()
    requirement.unless.clear()
  }

  world = World(policy)
  expect not world.can_be_ready(later(world.today, ahead * 6))
}

test "an office's days, and how long its papers take, never change whether it's refused" (
  terms: Terms,
  habits: Habits,
) {
  var world = World(terms.policy())
  is_refused = world.assessed(none) is none
  habits.apply(edit world.policy, world.today)
  expect (world.assessed(none) is none) == is_refused
}

// Few drawn offices are refused, so each paper in turn is made to last just ten days.
test "an office is only refused for a paper if no couple who need that paper could marry" (
  terms: Terms,
  actions: Actions,
  ahead: Days,
) {
  for short in 0..terms.policy().requirements.size {
    var policy = terms.policy()
    policy.requirements[short].valid_for = Period { count: 10, unit: :day }
    _ = Office(policy) catch refusal {
      var world = World(policy)
      for action in actions { world.act(action) }
      if world.needs().any(need => world.requirement(need).name == refusal.requirement) {
        expect not world.can_be_ready(later(world.today, ahead * 6))
      }
    }
  }
}

test "the list has just what has to be redone, for the first date that can be reached" (
  terms: Terms,
  habits: Habits?,
  starts_ready: Bool,
  actions: Actions,
  ahead: Days,
) {
  world = world_after(terms, habits, starts_ready, actions)
  wanted = later(world.today, ahead * 2)
  assessment = world.assessed(wanted) else return
  planned = world.planned(assessment) else return

  var prepared = copy world
  done = prepared.prepare(planned)
  expect prepared.is_in_order(planned) and world.marries_on(planned)
  expect assessment.to_do.map(task => (task.step, task.from))
    == done.map(((need, day)) => (world.name(need), day))

  halfway = later(wanted, time.days_between(wanted, planned) / 2)
  for sooner in later(planned, -7).through(planned) + [wanted, halfway] {
    if wanted <= sooner < planned { expect not world.can_be_ready(sooner) }
  }

  expect assessment.verdict
    == if world.obstacle(wanted) is some(verdict) {
      verdict
    } else if world.may_marry(wanted) {
      :clear
    } else if planned == wanted {
      :work_needed
    } else {
      :too_soon
    }
}

test "a task can be put off until its last day and no longer, and comes after what's redone for it" (
  terms: Terms,
  habits: Habits?,
  starts_ready: Bool,
  actions: Actions,
  ahead: Days,
) {
  world = world_after(terms, habits, starts_ready, actions)
  assessment = world.assessed(later(world.today, ahead * 2)) else return
  planned = world.planned(assessment) else return
  for task in assessment.to_do {
    need = world.need_named(task.step)
    expect world.is_open(task.from) and world.is_open(task.by)
    expect world.can_be_ready(planned, :doing(need, task.by))
    expect not world.can_be_ready(planned, :doing(need, later(task.by, 1)))

    expect task.takes == world.requirement(need).takes
    redone = world.needed_bases(need).filter(base => not world.stands(base, planned))
    ordered = if task.takes is not none and redone.is_empty() {
      world.order(need)?.applied
    } else {
      none
    }

    applied = if ordered is none { none } else { world.counted_on(need, planned) }
    expect task.set_aside == if applied is none { ordered } else { none }
    expect task.applied == applied and task.due == applied.map(day => day_after(task.takes, day))
    expect (task.apply_by is none) == (task.takes is none or applied is not none)
    if task.apply_by is some(last) {
      expect last >= world.today and world.can_be_ready(planned, :applying(need, last))
      expect not world.can_be_ready(planned, :applying(need, later(last, 1)))

      days = world.today.through(last)
      too_soon = days.filter(day => world.has_run_out(need, day_after(task.takes, day), planned))
      expect task.apply_from == too_soon.last().map(day => min(later(day, 1), last))
    } else {
      expect task.apply_from is none
    }

    expect task.after == redone.map(base => world.name(base))
    expect task.kind == world.requirement(need).kind
    expect task.wait == world.requirement(need).wait
  }
}

test "applications change no step and no possible date, and never put off the planned day" (
  terms: Terms,
  habits: Habits,
  starts_ready: Bool,
  actions: Actions,
  pick: Pick,
  count: Pick,
  since: Days,
  ahead: Days,
) {
  var world = world_after(terms, habits, starts_ready, actions)
  world.act(:apply_for(pick, count, since))
  wanted = later(world.today, ahead * 2)
  var assessment = world.assessed(wanted) else return
  for edit task in assessment.to_do { task.set_aside = none }

  world.history.retain(event => event is not :applied(_))
  without = world.assessed(wanted) else panic("it's the same office")
  expect assessment.steps == without.steps and assessment.dates == without.dates
  if without.planned is some(last) { expect assessment.planned is some(day) and day <= last }
  if assessment.to_do.all(task => task.applied is none) { expect assessment == without }
}

type Pace = first_days | last_days | mixed([Days; 12])

// Chooses one of the days for the task at this position.
fn Pace.day(self, at: Size, days: [Date]) -> Date {
  match self {
    :first_days => days[0]
    :last_days => days[days.size - 1]
    :mixed(parts) => days[(days.size - 1) * parts[at] / 70]
  }
}

// A task as the couple read it in the report.
data Printed {
  need: Need,
  from: Date,
  by: Date,
  after: List<(Need, Period?)> = [],  // Each comes with the wait to leave after it.
  application: Applying? = none,
  order: (Date, Date)? = none,  // When its paper was applied for, and when that's due.
  wait: Period? = none,
  mentions_earlier_issue: Bool = false,
}

// The days on which to apply for a paper, and how long it then takes.
data Applying { first: Date?, last: Date, takes: Period }

fn printed_application(line: Str) -> Applying {
  (days, some(takes)) = line.cut_text(", as it takes ") else panic("it gives a reason")
  (first, last): (Str?, Str) = match days.words().list() {
    ["by", day] => (none, day)
    ["on", day] => (day, day)
    ["between", from, "and", by] if from != by => (from, by)
    else => panic("\"{days}\" aren't days to apply")
  }

  Applying { first: first.map(day => date(day)), last: date(last), takes: period(takes) }
}

fn World.need_printed_as(self, text: Str) -> Need {
  name = match text.cut_text(" (") {
    (step, some(partner)) => StepName { name: step, partner: partner.trim_suffix(")") }
    (step, none) => StepName { name: step, partner: none }
  }

  @needs().first_where(need => @name(need) == name) else panic("\"{text}\" isn't a step")
}

// Reads a line such as "Give banns on 2027-01-09", from after its number.
fn World.printed_task(self, line: Str) -> Printed {
  task = line.trim_prefix("Get and file ").trim_prefix("Give ").replace(" between ", " on ")
  (name, some(days)) = task.cut_text(" on ") else panic("a task has its days")
  (from, by) = days.cut_text(" and ")
  Printed { need: @need_printed_as(name), from: date(from), by: date(by else from) }
}

fn World.printed_list(self, assessment: Assessment) -> List<Printed> {
  var tasks = List<Printed>()
  for line in report(assessment).lines() {
    if line.strip_prefix("  {tasks.size + 1}. ") is some(task) {
      tasks.push(@printed_task(task))
    } else if line.strip_prefix("     After: ") is some(after) {
      for item in after.split_text(", ") {
        (name, wait) = item.cut_text(" plus ")
        tasks[tasks.size - 1].after.push((@need_printed_as(name), wait.map(text => period(text))))
      }
    } else if line.replace(" again:", ":").strip_prefix("     Apply: ") is some(application) {
      tasks[tasks.size - 1].application = printed_application(application)
    } else if line.strip_prefix("     Applied: on ") is some(order) {
      (applied, some(due)) = order.cut_text(", due ") else panic("it says when the paper is due")
      tasks[tasks.size - 1].order = (date(applied), date(due))
    } else if line.strip_prefix("     Wait: ") is some(wait) {
      edit task = tasks[tasks.size - 1]
      task.wait = period(wait.cut_text(" from ").0)
      task.mentions_earlier_issue = wait.contains("One issued earlier")
    }
  }

  tasks
}

// True if the paper takes months, and whenever it's applied for, is due too soon or too late.
fn World.has_no_day_to_apply(self, task: Printed, ceremony: Date) -> Bool {
  takes = @requirement(task.need).takes
  takes?.unit == :month and @today.through(task.by).all(day => {
    due = day_after(takes, day)
    due > task.by or @has_run_out(task.need, due, ceremony)
  })
}

// When a paper that takes time is issued.
type Issue = when_filed | when_due

// Does the tasks, going by nothing but what's printed of them and whether the office is open.
fn World.follow(edit self, tasks: [Printed], ceremony: Date, pace: Pace, issue: Issue) {
  var days = Map<Need, Date>(), dues = Map<Need, Date>()
  for at, task in tasks {
    var first = @today
    for (base, wait) in task.after {
      done = days.get(base) else panic("a task is listed after those that it waits for")
      first = max(first, day_after(wait, done))
    }

    if task.order is some((applied, due)) {
      expect task.application is none and task.after.is_empty()
      expect @order(task.need)?.applied == applied
      expect due == day_after(@requirement(task.need).takes, applied)
      first = max(first, due)
      dues[task.need] = due
    } else if task.application is some(application) {
      first = max(first, application.first else first)
      expect first <= application.last
      applied = pace.day(at, first.through(application.last))
      first = day_after(application.takes, applied)
      expect first == day_after(@requirement(task.need).takes, applied)
      if not @has_no_day_to_apply(task, ceremony) { dues[task.need] = first }
    } else {
      expect @requirement(task.need).takes is none
    }

    first = max(first, task.from)
    expect first <= task.by
    days[task.need] = pace.day(at, first.through(task.by).filter(day => @is_open(day)))
  }

  for task in tasks.sorted_by(task => days[task.need]) {
    @today = days[task.need]
    issued = if issue is :when_due and dues.get(task.need) is some(due) { due } else { @today }
    order = if task.order is none { none } else { @order(task.need) }
    @complete(task.need, time.days_between(issued, @today), order?.old_details else [])
  }
}

test "a couple who follow the list, on any days that it allows, are clear on the planned date" (
  terms: Terms,
  habits: Habits?,
  starts_ready: Bool,
  actions: Actions,
  ahead: Days,
  pace: Pace,
) {
  var world = world_after(terms, habits, starts_ready, actions)
  assessment = world.assessed(later(world.today, ahead * 2)) else return
  planned = world.planned(assessment) else return

  world.follow(world.printed_list(assessment), planned, pace, :when_filed)
  expect world.is_in_order(planned)
  expect world.assessed(planned)?.verdict
    == if world.blocking.has(true) { :blocked } else { :clear }
}

test "so are a couple whose papers are issued when they're due, whether on order or yet to be" (
  terms: Terms,
  habits: Habits,
  starts_ready: Bool,
  actions: Actions,
  pick: Pick,
  count: Pick,
  since: Days,
  renamed: Who?,
  ahead: Days,
  pace: Pace,
) {
  var world = world_after(terms, habits, starts_ready, actions)
  world.act(:apply_for(pick, count, since))
  if renamed is some(who) { world.act(:rename(who, false)) }
  assessment = world.assessed(later(world.today, ahead * 2)) else return
  planned = world.planned(assessment) else return

  world.follow(world.printed_list(assessment), planned, pace, :when_due)
  expect world.is_in_order(planned)
  expect world.assessed(planned)?.verdict
    == if world.blocking.has(true) { :blocked } else { :clear }
}

test "each wait that the list shows is just as long as the couple have to leave" (
  terms: Terms,
  habits: Habits?,
  starts_ready: Bool,
  actions: Actions,
  ahead: Days,
) {
  var world = world_after(terms, habits, starts_ready, actions)
  assessment = world.assessed(later(world.today, ahead * 2)) else return
  tasks = world.printed_list(assessment)

  start = world.today
  for task in tasks { world.complete(task.need) }
  for task in tasks {
    ready = day_after(task.wait, start)
    expect world.has_waited(task.need, ready)
    expect ready == start or not world.has_waited(task.need, later(ready, -1))
    for (base, wait) in task.after {
      turn = day_after(wait, start)
      expect world.is_turn(task.need, base, turn)
      expect not world.is_turn(task.need, base, later(turn, -1))
    }
  }
}

test "no paper that a couple hold for a task can beat the plan, unless the report says so" (
  terms: Terms,
  habits: Habits?,
  starts_ready: Bool,
  actions: Actions,
  ahead: Days,
) {
  var world = world_after(terms, habits, starts_ready, actions)
  assessment = world.assessed(later(world.today, ahead / 2)) else return
  planned = world.planned(assessment) else return
  headline = report(assessment).lines()[0]

  // A paper from home can't be handed in until the office opens.
  while not world.is_open(world.today) { world.act(:pass(1)) }

  var supposes_new_papers = false
  for task in world.printed_list(assessment) {
    requirement = copy world.requirement(task.need)
    if requirement.kind is :notice { continue }
    expect task.mentions_earlier_issue == (requirement.wait is not none)
    if task.mentions_earlier_issue or requirement.takes is not none { supposes_new_papers = true }

    // They turn out to have had one at home for five weeks, which is longer than any wait.
    world.complete(task.need, age: 35)
  }

  is_qualified = headline.contains("with newly issued papers")
  expect is_qualified == (assessment.verdict is :too_soon and supposes_new_papers)
  if assessment.verdict is :too_soon and not is_qualified {
    expect planned <= world.today or not world.can_be_ready(later(planned, -1))
  }
}

test "nor can papers that they hold lead to a date, when the report says flatly that none will do" (
  terms: Terms,
  habits: Habits,
  actions: Actions,
  age: Days,
) {
  var world = world_after(terms, habits, false, actions)
  assessment = world.assessed(none) else return
  if assessment.verdict is not :too_soon { return }

  for need in world.needs() {
    if world.requirement(need).kind is not :notice { world.complete(need, age: age % 8) }
  }

  if world.today.through(later(world.today, 45)).any(day => world.can_be_ready(day)) {
    expect report(assessment).lines()[0].contains("with newly issued papers")
  }
}
