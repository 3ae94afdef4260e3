// The answer that `assess` gives. These types' fields are also the JSON that the command prints.
part of clearance

pub data Assessment {
  today: Date,
  wanted: Date?,
  verdict: Verdict,
  dates: Dates?,  // The possible ceremony dates, as things stand.
  objections: List<OpenObjection>,
  steps: List<Standing>,
  planned: Date?,  // The first date, from `wanted` or today on, that `to_do` can be done for.
  to_do: List<Task>,
}

pub Assessment is Json

// Whether the couple may marry on the wanted date, or on any if they didn't name one.
pub type Verdict =
  | clear
  | blocked      // An objection is unresolved.
  | no_ceremony  // The office doesn't marry on the wanted date.
  | work_needed  // They may once `to_do` is done.
  | too_soon     // There isn't time to get the papers and do the waiting.

pub data StepName { name: Text, partner: Text? }

// How a step stands today. It only has the dates if it has no problem.
pub data Standing {
  step: StepName,
  problem: Problem? = none,
  waits_until: Date? = none,  // The day on which its wait is complete, if that's still to come.
  valid_through: Date? = none,
}

// A step to do, or to do again, on a day from `from` through `by`, and after those in `after`. A
// notice also has to let their waiting periods run, so it may not be possible as soon as `from`
// if they're done late. Nor may a certification that takes time, which can't be applied for until
// they're done. If they're done by their own last days, it's always possible on `by`.
pub data Task {
  step: StepName,
  kind: Kind,
  problem: Problem,
  from: Date,
  by: Date,
  after: List<StepName>,
  // From applying for its paper to having it. Without this, the next five fields are all none.
  takes: Period? = none,

  // A paper that has to be applied for has `apply_by`, and may have either of the other two.
  apply_from: Date? = none,  // The first day to apply, if a paper applied for today wouldn't last.
  apply_by: Date? = none,    // The last day to apply that brings the paper by `by`.
  set_aside: Date? = none,   // The day of an application whose paper wouldn't do at the ceremony.

  // A paper with an order to count on has both of these instead.
  applied: Date? = none,
  due: Date? = none,  // It's `takes` after `applied`.

  wait: Period? = none,  // From the day on which its paper is issued, or its notice is given.
}

pub type Problem =
  | missing
  | expired(Date)  // It holds the first day on which the paper is out of date.
  | detail_changed(Text)
  | replaced(StepName)     // It was made on a copy of this that has since been replaced.
  | done_before(StepName)  // This wasn't on file yet, or was still waiting.
  | depends_on(StepName)   // This doesn't stand.

pub data PastDate { wanted: Date }

pub PastDate is Shown {
  fn text(self) -> Text { "{@wanted} is in the past" }
}
