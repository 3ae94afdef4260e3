// The steps that a couple has to complete, and whether each one stands on a given day.
//
// A method `exact_x` is the definition that `x` is proved to agree with. It's a spec function, so
// it never runs, and claims are written with it. The two may look alike, but they're kept apart, so
// that one slip can't change both.
import ./calendar { Day, End, Period, end_of_calendar, first_day }

// A translation is one kind of certification.
pub type Kind = document | certification | notice

// One of the office's requirements, for one partner or for the couple.
pub data Step {
  name: Text,
  partner: Text? = none,
  kind: Kind,
  valid_for: Period? = none,
  takes: Period? = none,
  wait: Period? = none,
  bases: List<Base> = [],
  paper: Paper? = none,  // What's on file for it.
  order: Order? = none,  // A certification's is of the copy on file.
}

// Tells a paper from every other in the couple's history.
pub type Serial = Size

pub data Paper {
  serial: Serial,
  issued: Day,
  expires: Day? = none,          // The last valid day, if one is printed on it.
  changed_detail: Text? = none,  // A detail that it shows, and that has changed since.
}

// A paper that has been applied for, and not yet handed in.
pub data Order {
  applied: Day,
  is_outdated: Bool = false,  // A detail that it shows has changed since.
}

// A step that another depends on. `made_on` is the copy that the dependent paper was made on, and
// is none if there was no copy at the time.
pub data Base { step: Size, made_on: Serial? = none }

pub type Steps = List<Step> where bases_come_first(it)

pub fn bases_come_first(steps: [Step]) -> Bool {
  claim result == every at, step in steps {
    every base in step.bases { base.step < at }
  }

  for at, step in steps {
    if step.bases.any(base => base.step >= at) { return false }
  }

  true
}

// True if a step's name and partner tell it from every other.
pub spec fn are_distinct(steps: [Step]) -> Bool {
  every at, step in steps {
    every other in 0..at {
      steps[other].name != step.name or steps[other].partner != step.partner
    }
  }
}

pub spec fn are_issued_by(steps: [Step], today: Int) -> Bool {
  every step in steps {
    if step.paper is some(paper) { paper.issued <= today }
  }
}

// True if no notice is on order, and each paper that is was applied for by today, and not before
// the copy that it's of.
pub spec fn are_applied_by(steps: [Step], today: Int) -> Bool {
  every step in steps {
    if step.order?.applied is some(day) {
      step.kind is not :notice and day <= today and every base in step.bases {
        steps.get(base.step)?.paper is some(paper) and paper.issued <= day
      }
    }
  }
}

// Why a step doesn't stand. The last three hold the position of the base that's at fault.
pub type Fault =
  | missing
  | expired(Day)  // The first day on which it's out of date.
  | detail_changed(Text)
  | base_replaced(Size)
  | too_early(Size)
  | base_fallen(Size)

// Returns the first day on which the paper is out of date.
pub fn Step.lapses(self, paper: Paper) -> End {
  claim every day: Day { (day < result) == @is_in_date(paper, day) }

  by_period = if @valid_for is some(period) { period.end(paper.issued) } else { end_of_calendar }
  if paper.expires is some(last) { min(by_period, last + 1) } else { by_period }
}

pub spec fn Step.is_in_date(self, paper: Paper, day: Day) -> Bool {
  (if @valid_for is some(period) { day < period.exact_end(paper.issued) } else { true })
    and (if paper.expires is some(last) { day <= last } else { true })
}

// Returns the first day on which a paper that's issued on `issued` has no more waiting to do.
pub fn Step.ready(self, issued: Day) -> End {
  claim result == @exact_ready(issued)

  if @wait is some(period) { period.end(issued) } else { issued }
}

pub spec fn Step.exact_ready(self, issued: Day) -> Int {
  if @wait is some(period) { period.exact_end(issued) } else { issued }
}

// Returns the first day on which this step can be done, if its base's paper is issued on `issued`.
// A paper can be certified at once, but a notice has to let its waiting period run.
pub fn Step.opens(self, base: Step, issued: Day) -> End {
  claim result == @exact_opens(base, issued)

  if @kind is :notice { base.ready(issued) } else { issued }
}

pub spec fn Step.exact_opens(self, base: Step, issued: Day) -> Int {
  if @kind is :notice { base.exact_ready(issued) } else { issued }
}

// True if a new paper that's issued on this day is still in date at the ceremony.
pub spec fn Step.lasts(self, issued: Day, ceremony: Day) -> Bool {
  if @valid_for is some(period) { ceremony < period.exact_end(issued) } else { true }
}

// Returns the first day on which a new paper can be issued, and last until the ceremony.
pub fn Step.first_issue(self, ceremony: Day) -> Day {
  claim every day: Day { @lasts(day, ceremony) == (result <= day) }

  if @valid_for is some(period) { period.last_start(ceremony) + 1 } else { first_day }
}

// Returns the last day on which a new paper can be issued, and be done waiting by `deadline`.
pub fn Step.last_issue(self, deadline: Day) -> Day {
  claim every day: Day { (@exact_ready(day) <= deadline) == (day <= result) }

  if @wait is some(period) { period.last_start(deadline) } else { deadline }
}

// Returns the first day on which a new paper can be had, if it's applied for on `applied`.
pub fn Step.arrives(self, applied: Day) -> End {
  claim result == @exact_arrives(applied)

  if @takes is some(period) { period.end(applied) } else { applied }
}

pub spec fn Step.exact_arrives(self, applied: Day) -> Int {
  if @takes is some(period) { period.exact_end(applied) } else { applied }
}

// True if a paper that's applied for on this day, and issued when it's due, would be out of date at
// the ceremony.
pub fn Step.runs_out(self, applied: Day, ceremony: Day) -> Bool {
  claim result == @exact_runs_out(applied, ceremony)

  due = @arrives(applied)
  due < ceremony and @valid_for is some(period) and period.end(due) <= ceremony
}

pub spec fn Step.exact_runs_out(self, applied: Day, ceremony: Day) -> Bool {
  due = @exact_arrives(applied)
  due < end_of_calendar and @valid_for is some(period) and period.exact_end(due) <= ceremony
}

// Returns the first day on which a new paper can be applied for, and not run out by the ceremony.
pub fn Step.first_application(self, ceremony: Day) -> Day {
  claim every day: Day { @exact_runs_out(day, ceremony) == (day < result) }

  last_stale = Day.of(@first_issue(ceremony) - 1) else return first_day
  @last_application(last_stale) + 1
}

// Returns the last day on which a new paper can be applied for, and be had by `deadline`, or the
// day before the calendar if there's none.
pub fn Step.last_application(self, deadline: Day) -> Int {
  claim first_day - 1 <= result <= deadline
  claim every day: Day { (@exact_arrives(day) <= deadline) == (day <= result) }

  if @takes is some(period) { period.last_start(deadline) } else { deadline }
}

// Returns the day of the application that can be counted on for this ceremony, or none if there's
// no order or it has to be set aside.
pub fn Step.counted_on(self, ceremony: Day) -> Day? {
  claim result == @exact_counted_on(ceremony)

  order = try @order
  if order.is_outdated or @runs_out(order.applied, ceremony) { none } else { order.applied }
}

pub spec fn Step.exact_counted_on(self, ceremony: Day) -> Day? {
  order = try @order
  if not order.is_outdated and not @exact_runs_out(order.applied, ceremony) {
    order.applied
  } else {
    none
  }
}

// Returns the first day, from today on, on which a new paper can be had. With no order to count on,
// it's applied for today, and one that's overdue is supposed to come today.
pub fn Step.soonest(self, today: Day, ceremony: Day) -> End {
  claim result == @exact_soonest(today, ceremony)

  max(today, @arrives(@counted_on(ceremony) else today))
}

pub spec fn Step.exact_soonest(self, today: Day, ceremony: Day) -> Int {
  if @exact_counted_on(ceremony) is some(day) {
    max(today, @exact_arrives(day))
  } else {
    @exact_arrives(today)
  }
}

// Returns the first day on which this step can be redone, if its base is done on `done`. Unlike
// `opens`, it allows for the time that a certification takes, so it's only for planning.
pub fn Step.reopens(self, base: Step, done: Day) -> End {
  claim result == @exact_reopens(base, done)

  if @kind is :notice { base.ready(done) } else { @arrives(done) }
}

pub spec fn Step.exact_reopens(self, base: Step, done: Day) -> Int {
  if @kind is :notice { base.exact_ready(done) } else { @exact_arrives(done) }
}

// True if the step's paper is on file, is in date, shows no old detail, and was made in due time on
// the very copies that are on file now. Whether those still stand is another matter.
pub spec fn is_sound(steps: [Step], step: Step, day: Day) -> Bool {
  step.paper is some(paper)
    and step.is_in_date(paper, day)
    and paper.changed_detail is none
    and every base in step.bases { is_made_on(steps, step, paper, base) }
}

pub spec fn is_made_on(steps: [Step], step: Step, paper: Paper, base: Base) -> Bool {
  steps.get(base.step) is some(other)
    and other.paper is some(current)
    and base.made_on == some(current.serial)
    and step.exact_opens(other, current.issued) <= paper.issued
}

// True if `faults` has a fault for just those steps that are unsound or depend on one with a fault.
pub spec fn are_faults(steps: [Step], day: Day, faults: [Fault?]) -> Bool {
  faults.size <= steps.size and every at, fault in faults {
    (fault is none)
      == (is_sound(steps, steps[at], day)
        and every base in steps[at].bases { base.step < at and faults[base.step] is none })
  }
}

// True if the step is sound, and so is all that it depends on.
pub spec fn stands(steps: [Step], at: Size, day: Day) -> Bool {
  decreases at

  at < steps.size
    and is_sound(steps, steps[at], day)
    and every base in steps[at].bases { base.step < at and stands(steps, base.step, day) }
}

pub proof fn faultless_step_stands(steps: Steps, faults: [Fault?], day: Day, at: Size) {
  require at < faults.size, are_faults(steps, day, faults)
  decreases at

  claim (faults[at] is none) == stands(steps, at, day)

  prove every base in steps[at].bases {
    (faults[base.step] is none) == stands(steps, base.step, day)
  } by {
    faultless_step_stands(steps, faults, day, base.step)
  }
}

// Returns each step's fault on `day`, or none for a step that stands. One that's only waiting
// stands.
pub fn faults_on(steps: Steps, day: Day) -> List<Fault?> {
  claim result.size == steps.size and are_faults(steps, day, result)
  claim result.all(fault => fault is none) == every step in steps { is_sound(steps, step, day) }

  var faults = List<Fault?>()
  for step in steps { faults.push(fault_of(steps, step, day, faults)) }

  faults
}

fn fault_of(steps: [Step], step: Step, day: Day, earlier: [Fault?]) -> Fault? {
  proved require earlier.size <= steps.size, every base in step.bases { base.step < earlier.size }

  claim (result is none)
    == (is_sound(steps, step, day) and every base in step.bases { earlier[base.step] is none })

  paper = step.paper else return :missing
  if paper.changed_detail is some(detail) { return :detail_changed(detail) }
  lapse = step.lapses(paper)
  if day >= lapse { return :expired(lapse) }

  for base in step.bases {
    other = steps[base.step]
    (some(made_on), some(current)) = (base.made_on, other.paper) else return :too_early(base.step)
    if made_on != current.serial { return :base_replaced(base.step) }
    if paper.issued < step.opens(other, current.issued) { return :too_early(base.step) }
    if earlier[base.step] is not none { return :base_fallen(base.step) }
  }

  none
}
