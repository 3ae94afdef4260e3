# Clear to Marry

Replays a couple's applications, filings, notices, objections and changed details against a marriage
office's requirements. It says which steps still stand, on which dates the marriage may be registered,
and what a postponement would require, in order and with the days on which to do it.

## The command

    stet build
    tmp/main examples/office.json examples/couple.json --today 2027-01-09
    tmp/main examples/office.json examples/couple.json --today 2027-01-09 --on 2027-05-15

The first run finds the couple clear to marry. The second asks about a later date, and prints, in part:

    Not clear to marry on 2027-05-15: 4 steps to do.
    Possible dates: 2027-02-02 through 2027-04-14
    ...
    To do for a ceremony on 2027-05-15, in this order:
      1. Get and file birth certificate (ana) between 2027-01-09 and 2027-04-17
         Why: out of date from 2027-04-15
      2. Get and file apostille (ana) between 2027-01-09 and 2027-04-17
         Why: falls with birth certificate (ana)
         After: birth certificate (ana)
    ...
      4. Give notice of marriage (ana) between 2027-01-09 and 2027-04-17
         Why: falls with birth certificate (ana)
         After: birth certificate (ana), apostille (ana)
         Wait: 28 days from the day it's given

An office can also give its days, and how long its papers take.
[examples/weekday_office.json](examples/weekday_office.json) is the same office with these fields:

    "open": ["Mon", "Tue", "Wed", "Thu", "Fri"],
    "ceremonies": ["Sat", "Fri"],
    "closed": ["2027-03-29", "2027-03-26", "2027-05-03", "2027-12-25"]

and with a `takes` on most papers, as in:

    {"type": "document", "name": "birth certificate", "valid_for": "6 months", "takes": "2 weeks"}

There, the same couple have to start five weeks sooner:

    tmp/main examples/weekday_office.json examples/couple.json --today 2027-01-09 --on 2027-05-15

    Not clear to marry on 2027-05-15: 4 steps to do.
    Possible dates: 2027-02-05 through 2027-04-10 (Fri, Sat), except 2027-03-26
    ...
      1. Get and file birth certificate (ana) between 2027-01-25 and 2027-03-25
         Why: out of date from 2027-04-15
         Apply: by 2027-03-11, as it takes 2 weeks
    ...
      3. Get and file apostille (ana) between 2027-02-15 and 2027-04-16
         Why: falls with birth certificate (ana)
         After: birth certificate (ana)
         Apply: by 2027-03-26, as it takes 3 weeks

Once they've applied, they add that to their history:

    {"type": "applied", "date": "2027-03-11", "document": "birth certificate", "partner": "ana"}

The paper's time is then counted from that day, so with `--today 2027-03-12` the date still holds:

      1. Get and file birth certificate (ana) on 2027-03-25
         Why: out of date from 2027-04-15
         Applied: on 2027-03-11, due 2027-03-25

If they then postpone to 2027-10-16, that certificate would be out of date, and so would one that they
applied for at once:

      1. Get and file birth certificate (ana) between 2027-04-19 and 2027-08-27
         Why: out of date from 2027-04-15
         Apply again: between 2027-04-03 and 2027-08-13, as it takes 2 weeks

Only ceremony days are offered or planned. The possible dates give their weekdays, unless that's all
seven, and any closed dates that fall on them (`weekdays` and `except` in JSON). If `--on` isn't a
ceremony day, the verdict is `no_ceremony`, unless an objection blocks.

The list is for the first ceremony day that can be reached, from `--on` or from today. To follow it:
- Do each task on an open day between its two days, which are both open. A new paper has to be both
  issued and filed between them, except that one with `takes` may be issued sooner, if that's when it's due.
- If it has an `Apply` line (`takes` and `apply_by` in JSON), apply for its paper by that day, whether
  or not the office is open. A certification can't be applied for until the task under `After` is done.
  Where a paper that's applied for today would be out of date at the ceremony, the line also has a first
  day to apply (`apply_from` in JSON), and says `between` or `on`.
- If the line says `Apply again` (`set_aside` in JSON, with the day of the earlier application), the paper
  that's on order won't do, and the plan is made without it. Either it would be out of date at the ceremony
  if it were issued when it's due, or a detail that it shows has changed since the application.
- If it has an `Applied` line instead (`takes`, `applied` and `due` in JSON), its paper is on order.
- Do it after the tasks under `After` (`after` in JSON). The same day will do, in that order,
  unless it has an `Apply` line.
- **Give a notice only once the waits in its `After` line are over.** Its first day supposes that
  those tasks are done on theirs. With `After: decree plus 14 days` and a decree that's issued on 10
  February, the notice doesn't count before the 24th, even though its dates may begin in January.
  A certification needn't wait for its paper.

A task that has a wait of its own ends with a `Wait` line (`wait` in JSON), and its dates leave time
for that. In JSON, `after` has only names, so a notice waits for the `wait` of each task that it names.

Whichever of those days is picked for one task, there's a day left for each of the others. Running
the command again after each task brings the dates up to date.

**The list supposes that a paper on order comes when it's due, and that an overdue paper comes today.**
It's due `takes` after its application, whether or not the office is open then. So while a paper is
overdue, each day's run may plan a later date. For any other paper, `takes` is counted from today at the
soonest.

**It also supposes that no paper is issued before it's due,** and that one without `takes` is issued within
its task's dates. One that's issued sooner runs out sooner too, and may not last until the ceremony.

**A `takes` in months or years may leave no good day to apply.** A month from 28 February is 28 March, and a
month from 1 March is 1 April. If a paper has to be issued on 29 or 30 March, the line gives the last day to
apply as its first too, as in `Apply: on 2027-02-28`. That paper is due a few days too soon to last, so it
has to be issued within its task's dates instead. Once that application is recorded, it's set aside.

**The input can't tell what a couple hold at home.** So the list, and a verdict that the wanted date
is too soon, suppose that each paper to be filed is newly issued. Where such a paper has a wait,
its `Wait` line says so. If it has a wait or takes time, so does that verdict's headline:

    Not clear to marry on 2027-03-06: with newly issued papers, the next date that can be reached is 2027-12-03.

If no date can be reached, the headline always says so:

    Not clear to marry on 2027-02-10: with newly issued papers, no date leaves time for the waiting.

One that was issued earlier may have done its waiting. File it first, and then run the command again,
since it may also run out sooner or show an old detail. A paper that isn't on the list waits from the
issue of the copy on file, and the report doesn't say that an older copy might do better.

`--json` prints the same as JSON, and `-` reads the couple from standard input. The exit code is 0 if
they're clear to marry (on the `--on` date, if there is one), 1 if they aren't, and 2 for bad input.

## The library

Add it to a project with `stet add DIR office/clear_to_marry`, where DIR is this folder.
[clear_to_marry.stet](clear_to_marry.stet) lists what it exports. `assess` is the one call to make,
and it uses no files and no clock. A `Policy` and a `Couple` are plain records, which can be built in
code or read from JSON.

```stet
import json
import time { Date }
import office/clear_to_marry { Couple, Office, Policy, assess }

pub fn print_postponement(policy: Str, couple: Str, today: Date, wanted: Date) {
  office = Office(json.decode_strict<Policy>(policy))
  assessment = assess(office, json.decode_strict<Couple>(couple), today, wanted)
  Console.print("{assessment.verdict}")  // clear, blocked, no_ceremony, work_needed or too_soon
  for task in assessment.to_do {
    Console.print("{task.step.name}: {task.from} to {task.by}")
    if task.set_aside is some(applied) { Console.print("  set aside the order of {applied}") }
    if task.apply_from is some(first) { Console.print("  apply from {first}") }
    if task.apply_by is some(last) { Console.print("  apply by {last}") }
    if task.due is some(due) { Console.print("  due {due}") }
    if task.wait is some(wait) { Console.print("  then wait {wait}") }
  }
}
```

## The office's file

See [examples/office.json](examples/office.json). `details` names what the office asks of each
partner, with the possible answers, or `[]` for any. `requirements` lists each requirement after
those that it depends on. The office's days are optional, and their order and repeats don't matter.

| Field | Meaning |
|-|-|
| `open` | The weekdays on which papers are filed and notices given, from `Mon` to `Sun`. It can't be empty, and is all seven if it's left out. |
| `ceremonies` | The weekdays on which it marries, whether or not they're in `open`. It's written in the same way. |
| `closed` | The dates that are neither open days nor ceremony days. |

A requirement has these fields.

| Field | Meaning |
|-|-|
| `type`, `name` | A `document`, a `certification` (which may be a translation) or a `notice`, and its name. |
| `joint` | If true, the couple needs one between them, and not one each. A certification follows its paper. |
| `valid_for` | How long it's valid from its issue, as in `28 days`, `2 weeks`, `6 months` or `1 year`. |
| `has_expiry` | If true, a filing has to give the expiry date that's printed on it. |
| `takes` | For a document or a certification, how long it is from applying for it to having it, counted as a wait is. |
| `wait` | How long after its issue the ceremony has to wait. A notice is issued on the day it's given. |
| `shows` | The details whose change voids it. |
| `when`, `unless` | It's needed if every detail in `when` has a listed value, and none in `unless` does. |
| `of` | The document or certification that a certification is of. |
| `unless_in` | The languages in which the paper that it's `of` doesn't need this certification. |
| `relies_on` | What has to be on file, valid and done waiting when a notice is given. The notice falls if one of them does, or is replaced. One that the couple doesn't need is passed over. Naming a certification names its paper too. |

## The couple's file

See [examples/couple.json](examples/couple.json). It has two `partners`, each with an `id` and the
`details` that they began with, and a `history` of events, each with a `type` and a `date`.

| `type` | Fields | Optional fields |
|-|-|-|
| `applied` | `document`, and `partner` unless it's joint. Or else `certification`, and `of` (the `id` of the copy) | |
| `filed` | `document`, `partner` unless it's joint, `id` for this copy, `issued` | `expires` (its last valid day), `language` |
| `certified` | `certification`, `of` (the `id` of the copy), `issued` | `expires`, `id`, `language` |
| `notice_given` | `notice`, `partner` unless it's joint | |
| `changed` | `detail`, `to` | `partner`, without which it changes for both |
| `objected` | `id` | `grounds` |
| `decided` | `objection` (its `id`), `outcome` (`dismissed`, `withdrawn` or `upheld`) | |

A paper that's `applied` for is on order until it's next filed. Applying again, as when one is lost in the
post, replaces the earlier application. A certification is on order for the copy that it names, so it has
to be applied for again if that copy is replaced, or is on the list to be. An application for a paper that
has no `takes`, or isn't on the list, changes nothing.

A change sets an order aside if it comes after the application, even before the paper is due, and for a
joint paper it may be either partner's. Changing back revives nothing, but a new application counts.

A change without `partner` is refused if the partners' values for that detail differ at that point in the
history. Give an event for each partner who changes.

[NOTES.md](NOTES.md) has the finer rules.

## What's proved, and what's only tested

These are proved of every assessment that `assess` returns, for any office and any history, within the
limits under "Where the proofs stop". The numbers are those of the rules in NOTES.md. A step is one
requirement, for one partner or for the couple, and a task is a step on the list to do.

**The steps**
- An office has every requirement of its policy. Each depends on just what it names, and a notice that
  names a certification depends on its paper too.
- A couple has one step for each paper that's required by their latest details and copies, and no
  other (1). Each has the paper that the history leaves on file, with its dates and the copies that
  it was made on (2). It counts as showing an old detail just if one that it shows has since changed (2).
- A step is on order just if its paper has been applied for and not handed in since, and then from the
  latest application. For a certification, only those that name the copy on file count (2). The order is
  outdated just if a later event changes a detail that its paper shows.
- In a history that's accepted, each change without `partner` finds both partners with the same value (9).
- A step is shown as standing just if its paper is on file, is in date, shows no old detail, and was made
  on the current copies once they were ready, and all that it depends on stands (2). The office's days,
  `takes` and applications play no part in that (7, 8).
- A standing step's last valid day and the end of its wait are right, up to the year 9999. That day is
  its own paper's, so it may fall sooner with one that it depends on.

**The dates**
- An office's open days and ceremony days are just those that fall on the policy's weekdays, and
  aren't closed.
- The verdict is `blocked` just while an objection is undecided or was last upheld, and then no date
  is offered (3). A decision from before an objection was made never lifts it.
- With no such objection, a date is offered if and only if it's a ceremony day, from today on, on
  which every step stands and is done waiting (1). The first and last dates are offered ones.
- A wanted date is `clear` just when it's offered. Unless an objection blocks, it's `no_ceremony` just
  when it isn't a ceremony day. With no wanted date, `clear` means that some date is offered, which
  needn't be today.
- A second proof goes by the events themselves. If a date is offered:
  - each document and notice that applies has a filing or a notice that's good on that day (1);
  - each required certification of a document has been made of the copy that was filed last (2);
  - no detail that a required paper shows has changed since it was filed, or after its day of issue (2).

**The list**
- The planned date is the first ceremony day, from the wanted date or today on, by which every step can
  be made to stand and be done waiting (1, 5). There's none only if no day before the year 10000 will do.
- The list has one task for each step that doesn't stand on that date, and no other (5).
- If each task's paper is issued within its dates, after the tasks that it names (and for a notice, after
  their waits), every step stands and is done waiting on that date (4).
- That can be done (4). Each task has days from today on, and is listed after the tasks that it names. It
  can follow them if all are done on their first days, or all on their last.
- No task's dates could be wider: every way to marry on that date has its paper issued within them. Its
  first and last days are open days (4, 5).
- Each task has just the `takes` and the `wait` that the office gave for it. No wait is needless: every
  way to marry on that date keeps the order and the waits that the list shows (5).
- A task shows an application just if it has `takes`, is on order, and certifies no paper that's on the
  list (2). That day is in `set_aside` just if the order is outdated, or its paper would be out of date on
  the planned date if it were issued when it's due. Otherwise it's in `applied`, `due` is `takes` after
  that, and the task doesn't begin before then (4).
- Any other task with `takes` has `apply_by`, the very last day to apply that brings the paper by the
  task's last day (5). That isn't before today, or before the last day of the task that it certifies.
  There's also time to get the paper by the task's first day (4).
- It has `apply_from` too just if a paper that's applied for today, and issued when it's due, would be out
  of date. That's the first day on which it wouldn't, or `apply_by` if that comes first.
- A paper that the list counts on, or that's applied for on any day that it gives, is in date and done
  waiting on the planned date if it's issued when it's due (4). The one exception is a `takes` in months or
  years, where no day at all would bring such a paper by the task's last day.
- Going by the events themselves, no detail that a paper shows has changed since an application that the
  list counts on (4).
- The same steps with nothing on order stand on the same days, allow the same dates (8), and are never
  planned for a sooner day (8).
- A couple who are `clear` have nothing to do, and `work_needed` means that there's a list and that
  it's for the wanted date, if there is one.

**Where the proofs stop**
- The list's proofs suppose that a paper can be issued on any open day, from today on, once its `takes` is
  over, and that it has no printed expiry before the ceremony. They also suppose that a paper shows the
  details of the day of its application, and that none changes after today.
- What rule 4 says of due days is proved of each paper by itself. That the whole list works when its papers are issued on their
  due days is only tested.
- The list's proofs are about steps, and suppose that the same steps stay required. A new copy in another
  language may need a translation that isn't listed. That recording the list's papers as events and
  assessing again gives `clear` is only tested.
- Rule 8 is proved by comparing steps. That taking the applications out of a history leaves
  the same steps, with nothing on order, is only tested.
- A couple may be able to marry sooner than planned, with a paper that they hold or have applied for
  without recording it, one that comes early, one that's set aside but turns out to do, or a copy in a
  language that needs no translation. A paper can also be filed after its task's last day, if it was issued
  by then and nothing has to follow it.
- The proofs begin at a `Policy` and a `Couple`, and end at an `Assessment`. That the report prints the
  list's waits, days to apply and due days, and says when it supposes a new paper (6), is only tested.
- They say nothing of a call that's refused or panics. That a good office and a good history are
  accepted is only tested.
- They hold the code to the definitions in their `spec fn`s, chiefly in src/facts.stet,
  src/steps.stet, src/timetable.stet, src/ways.stet, src/promises.stet, src/orders.stet and
  src/harms.stet. That those say what an office means is for a reader to judge.

**Only tested**
- Against a day-by-day model, on generated histories and offices of up to six requirements, with and
  without their own days and `takes`:
  - good input is accepted, and the reason for each problem is true;
  - a couple who go by the printed list alone, and have each paper issued within its task's dates or
    when it's due, are then `clear`;
  - a change without `partner` is refused just if the partners' values differ;
  - each printed wait is just as long as it has to be, and the report says when it supposes the wait of a
    paper on the list, or when papers from home would give a date where it finds none;
  - `weekdays` and `except` are in order and have nothing needless;
  - an office's days and `takes` never change whether it's refused (7), and if it's refused for a paper's
    waits, no couple who need that paper could marry;
  - a history without its applications has the same steps and dates, and no sooner planned day (8).

  The model also checks the steps, the dates and the list, `after` included, without using the proofs'
  definitions.
- On examples: reading JSON, the refusal of other bad input (such as a paper's id that's used twice),
  which objections are listed, the report's wording, the exit codes, that another project can use the
  library, and that it takes only seconds to find that no date will do.

**Checked at run time:** the rules on a requirement's and an application's fields, an office's weekdays
and the partners' ids, that each step comes after those that it depends on, and any index or sum that
the compiler couldn't prove safe.
