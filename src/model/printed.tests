// Reads the list back from the text of a report.
import time { Date }
import ../calendar { Period }
import ../clearance { StepName }
import ../helpers { date, period }
import ./world { Need, World }

// A task as the couple read it in the report.
pub data Printed {
  need: Need,
  from: Date,
  by: Date,
  after: List<(Need, Period?)> = [],  // Each comes with the wait to leave after it.
  application: Applying? = none,
  order: (Date, Date)? = none,  // When its paper was applied for, and when that's due.
  wait: Period? = none,
  mentions_earlier_issue: Bool = false,
}

// The days on which to apply for a paper, and how long it then takes.
pub data Applying { first: Date?, last: Date, takes: Period }

fn printed_application(line: Str) -> Applying {
  (days, some(takes)) = line.cut_text(", as it takes ") else panic("it gives a reason")
  (first, last): (Str?, Str) = match days.words().list() {
    ["by", day] => (none, day)
    ["on", day] => (day, day)
    ["between", from, "and", by] if from != by => (from, by)
    else => panic("\"{days}\" aren't days to apply")
  }

  Applying { first: first.map(day => date(day)), last: date(last), takes: period(takes) }
}

fn need_printed_as(world: World, text: Str) -> Need {
  name = match text.cut_text(" (") {
    (step, some(partner)) => StepName { name: step, partner: partner.trim_suffix(")") }
    (step, none) => StepName { name: step, partner: none }
  }

  world.needs().first_where(need => world.name(need) == name) else panic("\"{text}\" isn't a step")
}

// Reads a line such as "Give banns on 2027-01-09", from after its number.
fn printed_task(world: World, line: Str) -> Printed {
  task = line.trim_prefix("Get and file ").trim_prefix("Give ").replace(" between ", " on ")
  (name, some(days)) = task.cut_text(" on ") else panic("a task has its days")
  (from, by) = days.cut_text(" and ")
  Printed { need: need_printed_as(world, name), from: date(from), by: date(by else from) }
}

pub fn printed_list(world: World, report: Str) -> List<Printed> {
  var tasks = List<Printed>()
  for line in report.lines() {
    if line.strip_prefix("  {tasks.size + 1}. ") is some(task) {
      tasks.push(printed_task(world, task))
    } else if line.strip_prefix("     After: ") is some(after) {
      for item in after.split_text(", ") {
        (name, wait) = item.cut_text(" plus ")
        tasks[tasks.size - 1].after.push(
          (need_printed_as(world, name), wait.map(text => period(text)))
        )
      }
    } else if line.replace(" again:", ":").strip_prefix("     Apply: ") is some(application) {
      tasks[tasks.size - 1].application = printed_application(application)
    } else if line.strip_prefix("     Applied: on ") is some(order) {
      (applied, some(due)) = order.cut_text(", due ") else panic("it says when the paper is due")
      tasks[tasks.size - 1].order = (date(applied), date(due))
    } else if line.strip_prefix("     Wait: ") is some(wait) {
      edit task = tasks[tasks.size - 1]
      task.wait = period(wait.cut_text(" from ").0)
      task.mentions_earlier_issue = wait.contains("One issued earlier")
    }
  }

  tasks
}
