// Every way in which a couple could get ready for a ceremony, whether or not a plan suggests it.
// Plans are proved against this, and none of it runs.
import ./calendar { Day, first_day }
import ./dates { is_in_order }
import ./steps { Fault, Serial, Step, Steps, are_faults }
import ./timetable { Days, Timetable }

// How a couple's steps might be on the day of a ceremony.
pub spec data Way { steps: List<Step>, ceremony: Day }

// True if the couple can get there from `steps`, and would then have everything in order, on a day
// on which the office marries.
pub spec fn Way.works(self, steps: [Step], timetable: Timetable, today: Day) -> Bool {
  @steps.size == steps.size
    and (every at, step in steps {
      @keeps(steps, at)
        or is_redone(steps, step, @steps[at], today) and @can_get(steps, at, timetable.open, today)
    })
    and timetable.ceremonies.has(@ceremony)
    and is_in_order(@steps, @ceremony)
}

pub spec fn Way.keeps(self, steps: [Step], at: Size) -> Bool {
  at < steps.size and at < @steps.size and identical(@steps[at], steps[at])
}

// True if the step is done on an open day, and there's a day on which to apply for its paper in
// time. That's from today on, and not before the new paper that it's made on. An application that
// has been made will do too, but not for a certification of a copy that's then replaced.
pub spec fn Way.can_get(self, steps: [Step], at: Size, open: Days, today: Day) -> Bool {
  steps.get(at) is some(step)
    and @days().get(at) is some(done)
    and open.has(done)
    and (@has_come(steps, step, done) or any applied: Day {
      today <= applied and step.exact_arrives(applied) <= done and every base in step.bases {
        @keeps(steps, base.step) or @days().get(base.step) is some(before) and before <= applied
      }
    })
}

// True if the step has an order to count on, which is due by `done`, and is of no copy that's
// replaced.
pub spec fn Way.has_come(self, steps: [Step], step: Step, done: Day) -> Bool {
  step.exact_counted_on(@ceremony) is some(applied)
    and step.exact_arrives(applied) <= done
    and every base in step.bases { @keeps(steps, base.step) }
}

// Returns the day on which each step's paper is issued.
pub spec fn Way.days(self) -> [Day] { @steps.map(step => day_issued(step)) }

pub spec fn day_issued(step: Step) -> Day {
  if step.paper is some(paper) { paper.issued } else { first_day }
}

// True if `later` is the step with a new paper, which none of today's papers was made on.
pub spec fn is_redone(steps: [Step], step: Step, later: Step, today: Day) -> Bool {
  has_same_terms(step, later)
    and later.paper is some(paper)
    and today <= paper.issued
    and is_unused(steps, paper.serial)
}

pub spec fn is_unused(steps: [Step], serial: Serial) -> Bool {
  every step in steps {
    every base in step.bases { base.made_on != serial }
  }
}

pub spec fn has_same_terms(step: Step, later: Step) -> Bool {
  later.kind == step.kind
    and later.valid_for == step.valid_for
    and later.takes == step.takes
    and later.wait == step.wait
    and later.bases.size == step.bases.size
    and every at, base in step.bases { later.bases[at].step == base.step }
}

// There's no way to marry on `day`, or later, that keeps a step which has fallen by then.
pub proof fn fallen_step_is_redone(
  steps: Steps,
  faults: [Fault?],
  timetable: Timetable,
  today: Day,
  day: Day,
  way: Way,
  at: Size,
) {
  require at < steps.size, faults.size == steps.size, are_faults(steps, day, faults)
  require way.works(steps, timetable, today), day <= way.ceremony
  decreases at

  claim if way.keeps(steps, at) { faults[at] is none }

  if way.keeps(steps, at) {
    prove every base in steps[at].bases { faults[base.step] is none } by {
      fallen_step_is_redone(steps, faults, timetable, today, day, way, base.step)
    }
  }
}
