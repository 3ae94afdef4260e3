// Compares the library with a slow model of one office, whose periods are generated. The model goes
// through the days one by one, and calls nothing of the library's.
import time { Date }
import ./calendar { Period }
import ./clearance { Assessment, StepName, assess }
import ./history { Certifying, Change, Couple, Decision, Event, Filing, Notice, Objection, Partner }
import ./office { Name, Office, Policy, Requirement }

type Who = ana | ben
type Sort = birth | translation | seal | decree | notice | licence
data Need { sort: Sort, who: Who? }

type Validity = forever | ten_days | forty_five_days | four_months
type Wait = no_wait | two_days | one_week | one_month

data Terms {
  birth: Validity,
  translation: Validity,
  notice: Validity,
  licence: Validity,
  decree_wait: Wait,
  notice_wait: Wait,
  licence_wait: Wait,
}

fn Terms.validity(self, sort: Sort) -> Period? {
  validity: Validity = match sort {
    :birth => @birth
    :translation => @translation
    :notice => @notice
    :licence => @licence
    :seal | :decree => :forever
  }

  match validity {
    :forever => none
    :ten_days => Period { count: 10, unit: :day }
    :forty_five_days => Period { count: 45, unit: :day }
    :four_months => Period { count: 4, unit: :month }
  }
}

fn Terms.wait(self, sort: Sort) -> Period? {
  wait: Wait = match sort {
    :decree => @decree_wait
    :notice => @notice_wait
    :licence => @licence_wait
    :birth | :translation | :seal => :no_wait
  }

  match wait {
    :no_wait => none
    :two_days => Period { count: 2, unit: :day }
    :one_week => Period { count: 7, unit: :day }
    :one_month => Period { count: 1, unit: :month }
  }
}

fn Terms.policy(self) -> Policy {
  divorced: List<Text> = ["divorced"]
  var requirements: List<Requirement> = [
    Requirement { kind: :document, name: "birth", shows: ["name"] },
    Requirement { kind: :certification, name: "translation", of: "birth", unless_in: ["en"] },
    Requirement { kind: :certification, name: "seal", of: "translation" },
    Requirement { kind: :document, name: "decree", when: Map.of_pairs([("status", divorced)]) },
    Requirement { kind: :notice, name: "notice", relies_on: ["translation", "decree"] },
    Requirement {
      kind: :notice,
      name: "licence",
      is_joint: true,
      shows: ["name"],
      relies_on: ["notice"],
    },
  ]
  for at, sort in Sort.all {
    requirements[at].valid_for = @validity(sort)
    requirements[at].wait = @wait(sort)
  }

  var details = Map<Text, List<Text>>()
  details["name"] = []
  details["status"] = ["single", "divorced"]
  Policy { details, requirements }
}

fn is_over(period: Period, start: Date, day: Date) -> Bool {
  if period.unit is :day { return time.days_between(start, day) >= period.count }
  months = (day.year - start.year) * 12 + day.month - start.month
  is_month_end = day.day == time.days_in_month(day.year, day.month)
  months > period.count or months == period.count and (day.day >= start.day or is_month_end)
}

fn later(date: Date, days: Int) -> Date {
  date.plus_days(days) else panic("the tests stay in range")
}

data Sheet {
  need: Need,
  issued: Date,
  expires: Date? = none,
  is_english: Bool = false,
  made_on: List<Size> = [],
  is_outdated: Bool = false,
}

// The model, which also writes down each event for the library to replay.
data World {
  terms: Terms,
  today: Date = Date { year: 2027, month: 1, day: 20 },
  sheets: List<Sheet> = [],
  on_file: Map<Need, Size> = Map(),
  divorced: Set<Who> = Set(),
  renamed: Map<Who, Date> = Map(),
  blocking: List<Bool> = [],
  history: List<Event> = [],
}

fn needs_of(sort: Sort) -> List<Need> {
  if sort is :licence { [Need { sort, who: none }] } else { Who.all.map(who => Need { sort, who }) }
}

fn bases(need: Need) -> List<Need> {
  sorts: List<Sort> = match need.sort {
    :birth | :decree => []
    :translation => [:birth]
    :seal => [:translation]
    :notice => [:birth, :translation, :decree]
    :licence => return needs_of(:notice)
  }

  sorts.map(sort => Need { sort, who: need.who })
}

fn World.sheet(self, need: Need) -> Sheet? { @sheets[try @on_file.get(need)] }

fn World.is_needed(self, need: Need) -> Bool {
  match need.sort {
    :translation | :seal => @sheet(Need { ..need, sort: :birth })?.is_english != true
    :decree => need.who is some(who) and @divorced.has(who)
    :birth | :notice | :licence => true
  }
}

fn World.needs(self) -> List<Need> {
  Sort.all.flat_map(sort => needs_of(sort)).filter(need => @is_needed(need))
}

fn World.has_waited(self, need: Need, day: Date) -> Bool {
  sheet = @sheet(need) else return false
  if @terms.wait(need.sort) is some(wait) { is_over(wait, sheet.issued, day) } else { true }
}

fn World.stands(self, need: Need, day: Date) -> Bool {
  sheet = @sheet(need) else return false
  if sheet.is_outdated or day > (sheet.expires else day) { return false }
  if @terms.validity(need.sort) is some(period) and is_over(period, sheet.issued, day) {
    return false
  }

  bases(need).filter(base => @is_needed(base)).all(base => {
    @stands(base, day) and sheet.made_on.has(@on_file[base]) and @has_waited(base, sheet.issued)
  })
}

fn World.is_in_order(self, day: Date) -> Bool {
  @needs().all(need => @stands(need, day) and @has_waited(need, day))
}

fn World.may_marry(self, day: Date) -> Bool {
  day >= @today and not @blocking.has(true) and @is_in_order(day)
}

fn World.keep(edit self, sheet: Sheet) {
  @on_file[sheet.need] = @sheets.size
  @sheets.push(sheet)
}

fn World.file(edit self, take sheet: Sheet) {
  @history.push(:filed(Filing {
    date: @today,
    document: sheet.need.sort.name,
    partner: sheet.need.who.map(who => Name(who.name)),
    id: "{@sheets.size}",
    issued: sheet.issued,
    expires: sheet.expires,
    language: if sheet.is_english { "en" } else { "pt" },
  }))

  if sheet.need.sort is :birth and sheet.need.who is some(who) and @renamed.get(who) is some(day) {
    sheet.is_outdated = sheet.issued < day
  }

  @keep(sheet)
}

// Certifies any birth certificate or translation that was ever filed.
fn World.certify(edit self, of: Size) {
  base = @sheets[of].need
  need = Need { ..base, sort: if base.sort is :birth { :translation } else { :seal } }
  @history.push(:certified(Certifying {
    date: @today,
    certification: need.sort.name,
    of: "{of}",
    id: "{@sheets.size}",
    issued: @today,
  }))

  sheet = Sheet { need, issued: @today, made_on: [of] }
  if @on_file[base] == of or not @on_file.has(need) { @keep(sheet) } else { @sheets.push(sheet) }
}

// Does a step today, on the papers that are on file. A new copy is in the old one's language.
fn World.complete(edit self, need: Need) {
  made_on = bases(need).filter_map(base => @on_file.get(base).map(at => at))
  match need.sort {
    :birth | :decree =>
      @file(Sheet { need, issued: @today, is_english: @sheet(need)?.is_english else false })
    :translation | :seal => for of in made_on { @certify(of) }
    :notice | :licence => {
      partner = need.who.map(who => Name(who.name))
      @history.push(:notice_given(Notice { date: @today, notice: need.sort.name, partner }))
      @keep(Sheet { need, issued: @today, made_on })
    }
  }
}

// Goes through the days up to the ceremony, and does each step on the first day from which it would
// stand then. Returns the steps in the order they were done.
fn World.prepare(edit self, ceremony: Date) -> List<(Need, Date)> {
  var done = List<(Need, Date)>()
  for day in @today.through(ceremony) {
    missing = @needs().filter(need => not @stands(need, ceremony))
    for need in missing {
      if bases(need).any(base => @is_needed(base) and not @stands(base, ceremony)) { continue }
      var trial = copy self
      trial.today = day
      trial.complete(need)
      if trial.stands(need, ceremony) {
        self = trial
        done.push((need, day))
      }
    }
  }

  done
}

type Days = Int where 0 <= it <= 70

type Action =
  | pass(Days)
  | prepare(Days)
  | complete(Sort, Who)
  | file_birth(who: Who, is_english: Bool, age: Days, life: Days?)
  | certify_any(u8)
  | rename(Who)
  | divorce(Who)
  | object
  | decide(u8, history.Outcome)

fn World.act(edit self, action: Action) {
  match action {
    :pass(days) => @today = later(@today, days)
    :prepare(days) => _ = @prepare(later(@today, days))
    :complete(sort, who) => @complete(Need { sort, who: if sort is :licence { none } else { who } })
    :file_birth(who, is_english, age, life) => {
      issued = later(@today, -age)
      @file(Sheet {
        need: Need { sort: :birth, who },
        issued,
        is_english,
        expires: life.map(days => later(issued, days)),
      })
    }
    :certify_any(pick) => if not @sheets.is_empty() {
      of = Int(pick) % @sheets.size
      if @sheets[of].need.sort is :birth | :translation { @certify(of) }
    }
    :rename(who) => {
      @history.push(:changed(Change {
        date: @today,
        partner: who.name,
        detail: "name",
        to: "{@history.size}",
      }))

      @renamed[who] = @today
      for edit sheet in @sheets {
        if sheet.need.sort is :licence or sheet.need == Need { sort: :birth, who } {
          sheet.is_outdated = true
        }
      }
    }
    :divorce(who) => {
      @history.push(:changed(Change {
        date: @today,
        partner: who.name,
        detail: "status",
        to: "divorced",
      }))

      @divorced.add(who)
    }
    :object => {
      @history.push(:objected(Objection { date: @today, id: "{@blocking.size}" }))
      @blocking.push(true)
    }
    :decide(pick, outcome) => if not @blocking.is_empty() {
      objection = Int(pick) % @blocking.size
      @history.push(:decided(Decision { date: @today, objection: "{objection}", outcome }))
      @blocking[objection] = outcome is :upheld
    }
  }
}

type Actions = List<Action> where it.size <= 12

// Many histories begin with everything in order, since few would get there by chance.
fn world_after(terms: Terms, starts_ready: Bool, actions: Actions) -> World {
  var world = World { terms }
  if starts_ready { world.act(:prepare(35)) }
  for action in actions { world.act(action) }
  world
}

// Returns none if the office is refused, for a paper that can't outlast its waits.
fn World.assessed(self, wanted: Date?) -> Assessment? {
  office = Office(@terms.policy()) catch office.PolicyError {
    problem: :expires_while_waiting(_),
    ..,
  } {
    return none
  }

  details: Map<Text, Text> = Map.of_pairs([("name", "given"), ("status", "single")])
  partners = [Partner { id: "ana", details }, Partner { id: "ben", details }]

  // The days are listed backwards, to show that only the order within a day matters.
  events = @history.sorted_by(event => -event.date().day_number())
  assess(office, Couple { partners, history: events }, @today, wanted)
}

fn Need.name(self) -> StepName {
  StepName { name: @sort.name, partner: @who.map(who => "{who.name}") }
}

test "the steps and the dates are the model's" (
  terms: Terms,
  starts_ready: Bool,
  actions: Actions,
) {
  world = world_after(terms, starts_ready, actions)
  assessment = world.assessed(none) else return
  expect assessment.steps.map(standing => (standing.step, standing.problem is none))
    == world.needs().map(need => (need.name(), world.stands(need, world.today)))
  for day in later(world.today, -1).through(later(world.today, 125)) {
    expect (assessment.dates is some(dates) and dates.has(day)) == world.may_marry(day)
  }
}

test "the list has just what has to be redone, for the first date that can be reached" (
  terms: Terms,
  starts_ready: Bool,
  actions: Actions,
  ahead: Days,
) {
  world = world_after(terms, starts_ready, actions)
  wanted = later(world.today, ahead * 2)
  assessment = world.assessed(wanted) else return
  planned = assessment.planned else panic("these offices' waits can all be met")

  var prepared = copy world
  done = prepared.prepare(planned)
  expect prepared.is_in_order(planned)
  expect assessment.to_do.map(task => (task.step, task.from))
    == done.map(((need, day)) => (need.name(), day))

  for sooner in [
    wanted,
    later(wanted, time.days_between(wanted, planned) / 2),
    later(planned, -1),
  ] {
    if not wanted <= sooner < planned { continue }
    var hurried = copy world
    _ = hurried.prepare(sooner)
    expect not hurried.is_in_order(sooner)
  }

  expect assessment.verdict
    == if world.blocking.has(true) {
      :blocked
    } else if world.may_marry(wanted) {
      :clear
    } else if planned == wanted {
      :work_needed
    } else {
      :too_soon
    }
}

test "a couple who follow the list, on its first days or its last, are clear on the planned date" (
  terms: Terms,
  starts_ready: Bool,
  actions: Actions,
  ahead: Days,
  is_last_minute: Bool,
) {
  var world = world_after(terms, starts_ready, actions)
  assessment = world.assessed(later(world.today, ahead * 2)) else return
  planned = assessment.planned else panic("these offices' waits can all be met")
  for task in assessment.to_do.sorted_by(task => if is_last_minute { task.by } else { task.from }) {
    world.today = if is_last_minute { task.by } else { task.from }
    need = world.needs().first_where(need => need.name() == task.step)
      else panic("a task is for a needed step")
    world.complete(need)
  }

  expect world.is_in_order(planned)
  expect world.assessed(planned)?.verdict
    == if world.blocking.has(true) { :blocked } else { :clear }
}
