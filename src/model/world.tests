// A slow model of the rules, which goes through the days one by one. It uses the library's types,
// but calls none of its functions.
import time { Date }
import ../calendar { Period }
import ../clearance { Problem, StepName, Verdict }
import ../history { Application, Certifying, Change, Event, Filing, Notice }
import ../office { Name, Policy, Requirement }
import ../timetable { Weekday }

pub type Who = ana | ben
pub data Need { rule: Size, who: Who? }

fn Need.holders(self) -> List<Who> { Who.all.filter(who => who == (@who else who)) }
fn Need.partner(self) -> Name? { @who.map(who => Name(who.name)) }

fn is_over(period: Period, start: Date, day: Date) -> Bool {
  if period.unit is :day { return time.days_between(start, day) >= period.count }
  months = (day.year - start.year) * 12 + day.month - start.month
  is_month_end = day.day == time.days_in_month(day.year, day.month)
  months > period.count or months == period.count and (day.day >= start.day or is_month_end)
}

pub fn later(date: Date, days: Int) -> Date {
  date.plus_days(days) else panic("the tests stay in range")
}

pub fn day_after(wait: Period?, start: Date) -> Date {
  var day = start
  while wait is some(length) and not is_over(length, start, day) { day = later(day, 1) }
  day
}

pub data Sheet {
  need: Need,
  issued: Date,
  expires: Date? = none,
  is_english: Bool = false,
  made_on: List<Size> = [],
  old_details: List<Text> = [],  // What it shows that has changed since.
}

// Its paper shows the details of the day it was applied for.
pub data Order { applied: Date, old_details: List<Text> = [] }

// The model, which also writes down each event for the library to replay.
pub data World {
  policy: Policy,
  bases: Map<Need, List<Need>> = Map(),  // It has every need that any couple could have.
  today: Date = Date { year: 2027, month: 1, day: 20 },
  sheets: List<Sheet> = [],
  on_file: Map<Need, Size> = Map(),
  on_order: Map<(Need, Size?), Order> = Map(),  // A certification has the sheet that it's of.
  details: Map<(Who, Text), Text> = Map(),
  changed: Map<(Who, Text), Date> = Map(),
  blocking: List<Bool> = [],
  history: List<Event> = [],
}

pub const first_details: Map<Text, Text> = Map.of_pairs([("name", "given"), ("status", "single")])

pub fn World.new(policy: Policy) -> World {
  var world = World { policy }
  for who in Who.all {
    for detail, value in first_details { world.details[(who, detail)] = value }
  }

  for rule, requirement in policy.requirements {
    lineage = world.lineage(requirement.name)
    names = if requirement.of is some(of) {
      List.filled(1, copy of)
    } else {
      requirement.relies_on.flat_map(name => world.lineage(name))
    }

    is_joint = policy.requirements.any(other => other.is_joint and lineage.has(other.name))
    owners: List<Who?> = if is_joint { [none] } else { [:ana, :ben] }
    for who in owners {
      need = Need { rule, who }
      bases = world.bases.keys().filter(base => {
        names.has(world.requirement(base).name)
          and base.holders().any(one => need.holders().has(one))
      })

      world.bases[need] = bases
    }
  }

  world
}

// Returns the name, then what that certifies, and so on down to a document.
fn World.lineage(self, name: Name) -> List<Name> {
  names: List<Name> = [name]
  of = @policy.requirements.first_where(requirement => requirement.name == name)?.of
  if of is some(base) { names + @lineage(base) } else { names }
}

pub fn World.requirement(self, need: Need) -> read Requirement { @policy.requirements[need.rule] }
fn World.sheet(self, need: Need) -> read Sheet? { @sheets[try @on_file.get(need)] }

pub fn World.name(self, need: Need) -> StepName {
  StepName { name: @requirement(need).name, partner: need.who.map(who => "{who.name}") }
}

pub fn World.need_named(self, name: StepName) -> Need {
  @needs().first_where(need => @name(need) == name) else panic("only needed steps are listed")
}

fn World.is_needed(self, need: Need) -> Bool {
  requirement = @requirement(need)
  applies = need.holders().any(who => {
    requirement.when.all((detail, values) => values.has(@details[(who, detail)]))
      and requirement.unless.all((detail, values) => not values.has(@details[(who, detail)]))
  })

  if requirement.kind is not :certification { return applies }
  base = @bases[need][0]
  is_exempt = requirement.unless_in.has("en") and @sheet(base)?.is_english == true
  applies and @is_needed(base) and not is_exempt
}

pub fn World.needs(self) -> List<Need> { @bases.keys().filter(need => @is_needed(need)) }

pub fn World.needed_bases(self, need: Need) -> List<Need> {
  @bases[need].filter(base => @is_needed(base))
}

pub fn World.has_waited(self, need: Need, day: Date) -> Bool {
  sheet = @sheet(need) else return false
  if @requirement(need).wait is some(wait) { is_over(wait, sheet.issued, day) } else { true }
}

pub fn World.has_run_out(self, need: Need, issued: Date, day: Date) -> Bool {
  @requirement(need).valid_for is some(period) and is_over(period, issued, day)
}

// True if the base's paper had been issued by `day`, and for a notice, was done waiting.
pub fn World.is_turn(self, need: Need, base: Need, day: Date) -> Bool {
  @sheet(base) is some(sheet)
    and sheet.issued <= day
    and (@requirement(need).kind is not :notice or @has_waited(base, day))
}

pub fn World.is_in_date(self, need: Need, day: Date) -> Bool {
  sheet = @sheet(need) else return false
  day <= (sheet.expires else day) and not @has_run_out(need, sheet.issued, day)
}

pub fn World.stands(self, need: Need, day: Date) -> Bool {
  sheet = @sheet(need) else return false
  if not sheet.old_details.is_empty() or not @is_in_date(need, day) { return false }

  @needed_bases(need).all(base => {
    @stands(base, day) and sheet.made_on.has(@on_file[base]) and @is_turn(need, base, sheet.issued)
  })
}

// True if this is so of the step on `day`. A step may have several problems.
pub fn World.has_problem(self, need: Need, problem: Problem, day: Date) -> Bool {
  sheet = @sheet(need) else return problem is :missing
  match problem {
    :missing => false
    :expired(from) =>
      from <= day and @is_in_date(need, later(from, -1)) and not @is_in_date(need, from)
    :detail_changed(detail) => sheet.old_details.has(detail)
    :replaced(name) => @base_named(need, name) is some(base)
      and sheet.made_on.any(at => @sheets[at].need == base and @on_file[base] != at)
    :done_before(name) => @base_named(need, name) is some(base)
      and if sheet.made_on.first_where(at => @sheets[at].need == base) is some(at) {
        @on_file[base] == at and not @is_turn(need, base, sheet.issued)
      } else {
        true
      }
    :depends_on(name) => @base_named(need, name) is some(base) and not @stands(base, day)
  }
}

fn World.base_named(self, need: Need, name: StepName) -> Need? {
  try @needed_bases(need).first_where(base => @name(base) == name)
}

pub fn World.is_in_order(self, day: Date) -> Bool {
  @needs().all(need => @stands(need, day) and @has_waited(need, day))
}

fn World.falls_on(self, weekdays: [Weekday], day: Date) -> Bool {
  weekdays.any(weekday => Int(weekday) + 1 == day.weekday()) and not @policy.closed.has(day)
}

pub fn World.is_open(self, day: Date) -> Bool { @falls_on(@policy.open, day) }
pub fn World.marries_on(self, day: Date) -> Bool { @falls_on(@policy.ceremonies, day) }

pub fn World.may_marry(self, day: Date) -> Bool {
  day >= @today and @marries_on(day) and not @blocking.has(true) and @is_in_order(day)
}

// Applies for a document, or for a certification of any copy that was ever filed.
pub fn World.apply_for(edit self, need: Need, of: Size?) {
  name = copy @requirement(need).name
  @history.push(
    :applied(
      if of is some(sheet) {
        Application { date: @today, certification: name, of: "{sheet}" }
      } else {
        Application { date: @today, document: name, partner: need.partner() }
      }
    )
  )

  @on_order[(need, of)] = Order { applied: @today }
}

// Returns the order that would bring this step's paper, going by what's on file.
pub fn World.order(self, need: Need) -> Order? {
  if @requirement(need).kind is not :certification { return try @on_order.get((need, none)) }
  of: Size = try @on_file.get(@bases[need][0])
  try @on_order.get((need, of))
}

// Returns the day of that order, unless its paper would show an old detail, or be out of date at
// the ceremony were it issued when it's due.
pub fn World.counted_on(self, need: Need, ceremony: Date) -> Date? {
  order = try @order(need)
  due = day_after(@requirement(need).takes, order.applied)
  if order.old_details.is_empty() and not @has_run_out(need, due, ceremony) {
    order.applied
  } else {
    none
  }
}

// Hands in a paper of any kind. A certification may be of any copy that was ever filed.
pub fn World.hand_in(edit self, take sheet: Sheet) {
  need = sheet.need
  requirement = copy @requirement(need)
  if requirement.has_expiry and sheet.expires is none { sheet.expires = later(@today, 3650) }
  for detail in requirement.shows {
    if need.holders().any(who => @changed.get((who, detail)) is some(day) and sheet.issued < day) {
      sheet.old_details.push(detail)
    }
  }

  language: Name = if sheet.is_english { "en" } else { "pt" }
  @history.push(match requirement.kind {
    :document => :filed(Filing {
      date: @today,
      document: requirement.name,
      partner: need.partner(),
      id: "{@sheets.size}",
      issued: sheet.issued,
      expires: sheet.expires,
      language,
    })
    :certification => :certified(Certifying {
      date: @today,
      certification: requirement.name,
      of: "{sheet.made_on[0]}",
      id: "{@sheets.size}",
      issued: sheet.issued,
      expires: sheet.expires,
      language,
    })
    :notice =>
      :notice_given(Notice { date: @today, notice: requirement.name, partner: need.partner() })
  })

  of: Size? = if requirement.kind is :certification { sheet.made_on[0] } else { none }
  _ = @on_order.swap_remove((need, of))

  is_late = requirement.kind is :certification and @on_file[@bases[need][0]] != sheet.made_on[0]
  if not (is_late and @on_file.has(need)) { @on_file[need] = @sheets.size }
  @sheets.push(sheet)
}

// Does a step today, on the papers that are on file, with a paper that's `age` days old. A new copy
// is in the old one's language.
pub fn World.complete(edit self, need: Need, age: Size = 0, old_details: [Text] = []) {
  made_on = @bases[need].filter_map(base => @on_file.get(base).map(at => at))
  if @requirement(need).kind is :certification and made_on.is_empty() { return }
  is_english = @sheet(need)?.is_english else false
  @hand_in(Sheet { need, issued: later(@today, -age), is_english, made_on, old_details })
}

pub fn World.differ_in(self, detail: Text) -> Bool {
  @details[(:ana, detail)] != @details[(:ben, detail)]
}

// With nobody named, the detail changes for both. That takes an event for each if they differ in
// it.
pub fn World.change(edit self, named: Who?, detail: Name, to: Text) {
  if named is none and @differ_in(detail) {
    for who in Who.all { @change(who, detail, to) }
    return
  }

  partner = named.map(who => Name(who.name))
  @history.push(:changed(Change { date: @today, partner, detail, to }))
  for who in Who.all {
    if who != (named else who) or @details[(who, detail)] == to { continue }
    @details[(who, detail)] = to
    @changed[(who, detail)] = @today
    for edit sheet in @sheets {
      if sheet.need.holders().has(who) and @policy.requirements[sheet.need.rule].shows.has(detail) {
        sheet.old_details.push(detail)
      }
    }

    for (need, _), edit order in @on_order {
      if need.holders().has(who) and @policy.requirements[need.rule].shows.has(detail) {
        order.old_details.push(detail)
      }
    }
  }
}

// Holds back the doing of a step, or the application for its paper, until a day.
pub type Delay = doing(Need, Date) | applying(Need, Date)

// Goes through the days up to the ceremony. It applies for each paper that has no order to count on
// as soon as it may, and does each step on the first open day from which it would stand then.
// Returns the steps in the order they were done.
pub fn World.prepare(edit self, ceremony: Date, put_off: Delay? = none) -> List<(Need, Date)> {
  var done = List<(Need, Date)>()
  var applied = Map<Need, Date>()
  var missing = @needs().filter(need => not @stands(need, ceremony))
  for day in @today.through(ceremony) {
    for need in copy missing {
      if put_off is some(:applying(late, until)) and need == late and day < until { continue }
      if @needed_bases(need).any(base => missing.has(base) or not @is_turn(need, base, day)) {
        continue
      }

      since = applied.get_or_insert_by(need, () => @counted_on(need, ceremony) else day)
      if @requirement(need).takes is some(takes) and not is_over(takes, since, day) { continue }
      if put_off is some(:doing(late, until)) and need == late and day < until { continue }
      if not @is_open(day) or @has_run_out(need, day, ceremony) { continue }

      @today = day
      @complete(need)
      done.push((need, day))
      missing.retain(other => other != need)
    }
  }

  done
}

pub fn World.can_be_ready(self, ceremony: Date, put_off: Delay? = none) -> Bool {
  if not @marries_on(ceremony) { return false }
  var trial = copy self
  _ = trial.prepare(ceremony, put_off)
  trial.is_in_order(ceremony)
}

// Returns the verdict that no paper could change, if there is one.
pub fn World.obstacle(self, wanted: Date?) -> Verdict? {
  if @blocking.has(true) { return :blocked }
  if wanted is some(day) and not @marries_on(day) { :no_ceremony } else { none }
}
