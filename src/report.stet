// Puts an assessment into words.
import printf
import time { Date }
import unicode
import ./calendar { Period }
import ./clearance { Assessment, Problem, Standing, StepName, Task }
import ./dates { Dates }
import ./objections { OpenObjection }
import ./steps { Kind }

pub fn report(assessment: Assessment) -> Text {
  var lines: List<Text> = [headline(assessment), "Possible dates: {dates_text(assessment.dates)}"]
  if not assessment.objections.is_empty() {
    lines += ["", "Objections:"]
    for objection in assessment.objections { lines.push("  {objection_text(objection)}") }
  }

  if not assessment.steps.is_empty() {
    lines += ["", "Steps on {assessment.today}:"]
    rows = assessment.steps.map(standing => standing_row(standing))
    for row in unicode.format_table(rows, []).lines() { lines.push("  {row}") }
  }

  if assessment.planned is some(planned) and not assessment.to_do.is_empty() {
    lines += ["", "To do for a ceremony on {planned}, in this order:"]
    var waits = Map<StepName, Period>()  // Of the tasks so far, which include all in `after`.
    for at, task in assessment.to_do {
      lines.push("  {at + 1}. {task_text(task)}")
      lines.push("     Why: {problem_text(task.problem)}")
      if not task.after.is_empty() { lines.push("     After: {after_text(task, waits)}") }
      if (task.apply_by, task.takes) is (some(last), some(takes)) {
        again = if task.set_aside is none { "" } else { " again" }
        days = if task.apply_from is some(first) { days_text(first, last) } else { "by {last}" }
        lines.push("     Apply{again}: {days}, as it takes {takes}")
      }

      if (task.applied, task.due) is (some(applied), some(due)) {
        lines.push("     Applied: on {applied}, due {due}")
      }

      if task.wait is some(wait) {
        lines.push("     Wait: {wait_text(task.kind, wait)}")
        waits[task.step] = wait
      }
    }
  }

  // Names and grounds are other people's text, and mustn't be able to forge a line.
  lines.map(line => printf.replace_control_chars(line) + "\n").join("")
}

fn headline(assessment: Assessment) -> Text {
  on = if assessment.wanted is some(wanted) { " on {wanted}" } else { "" }
  match (assessment.verdict, assessment.planned) {
    (:clear, _) => "Clear to marry{on}."
    (:blocked, _) => "Not clear to marry{on}: an objection is unresolved."
    (:no_ceremony, _) => "Not clear to marry{on}: no ceremonies are held that day."
    (:work_needed, _) =>
      "Not clear to marry{on}: {assessment.to_do.size.with_noun("step", "steps")} to do."
    (:too_soon, some(planned)) => {
      caveat = if supposes_new_papers(assessment.to_do) { "with newly issued papers, " } else { "" }
      "Not clear to marry{on}: {caveat}the next date that can be reached is {planned}."
    }
    (:too_soon, none) =>
      "Not clear to marry{on}: with newly issued papers, no date leaves time for the waiting."
  }
}

// True if the list allows time that a paper which the couple hold at home might save.
fn supposes_new_papers(to_do: [Task]) -> Bool {
  to_do.any(task => task.takes is not none or task.kind is not :notice and task.wait is not none)
}

fn dates_text(dates: Dates?) -> Text {
  open = dates else return "none"
  var text = if open.last is some(last) {
    "{open.first} through {last}"
  } else {
    "from {open.first} on"
  }

  if open.weekdays is some(weekdays) {
    text += " ({weekdays.map(weekday => weekday.short_name).join(", ")})"
  }

  if open.except is some(closed) { text += ", except {closed.map(date => "{date}").join(", ")}" }
  text
}

fn objection_text(objection: OpenObjection) -> Text {
  state = if objection.is_upheld { "upheld" } else { "not decided" }
  grounds = if objection.grounds is some(text) { ": {text}" } else { "" }
  "{objection.id} of {objection.date}, {state}{grounds}"
}

fn standing_row(standing: Standing) -> List<Text> {
  if standing.problem is some(problem) { return [name_text(standing.step), problem_text(problem)] }

  state = if standing.waits_until is some(ready) { "waiting until {ready}" } else { "stands" }
  limit = if standing.valid_through is some(last) { ", valid through {last}" } else { "" }
  [name_text(standing.step), state + limit]
}

fn task_text(task: Task) -> Text {
  verb = match task.kind {
    :document | :certification => "Get and file"
    :notice => "Give"
  }

  "{verb} {name_text(task.step)} {days_text(task.from, task.by)}"
}

fn days_text(first: Date, last: Date) -> Text {
  if first == last { "on {first}" } else { "between {first} and {last}" }
}

// A certification needn't wait for its paper, so only a notice has to let these waits run.
fn after_text(task: Task, waits: Map<StepName, Period>) -> Text {
  items = task.after.map(base => {
    name = name_text(base)
    if task.kind is :notice and waits.get(base) is some(wait) { "{name} plus {wait}" } else { name }
  })

  items.join(", ")
}

fn wait_text(kind: Kind, wait: Period) -> Text {
  match kind {
    :document | :certification =>
      "{wait} from its issue. One issued earlier may have done its waiting, so file that first."
    :notice => "{wait} from the day it's given"
  }
}

fn problem_text(problem: Problem) -> Text {
  match problem {
    :missing => "not on file"
    :expired(date) => "out of date from {date}"
    :detail_changed(detail) => "shows the old {detail}"
    :replaced(base) => "made on an old copy of {name_text(base)}"
    :done_before(base) => "done before {name_text(base)} was ready"
    :depends_on(base) => "falls with {name_text(base)}"
  }
}

fn name_text(step: StepName) -> Text {
  if step.partner is some(partner) { "{step.name} ({partner})" } else { step.name }
}
