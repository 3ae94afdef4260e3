# Clear to Marry

A marriage office asks a couple for papers that each stay valid for a different length of time. Some need
a translation or a certification, and a notice of marriage has to wait. So moving a wedding by a month can
mean doing several things again, in the right order.

Clear to Marry reads the office's requirements and the couple's history. It says on which dates they may
marry as things stand, and for any other date, what they have to redo and when. It's a Stet library with a
small command.

## Running it

Run `stet build` in this folder, which writes the command to tmp/main. Give it the office's file, the
couple's file and today's date:

```console
$ tmp/main examples/office.json examples/couple.json --today 2027-01-09
Clear to marry.
Possible dates: 2027-02-02 through 2027-04-14

Steps on 2027-01-09:
  passport (ana)            stands, valid through 2031-05-09
  passport (ben)            stands, valid through 2029-07-31
  birth certificate (ana)   stands, valid through 2027-04-14
  birth certificate (ben)   stands, valid through 2027-06-19
  apostille (ana)           stands
  translation (ana)         stands
  notice of marriage (ana)  waiting until 2027-02-02, valid through 2028-01-04
  notice of marriage (ben)  waiting until 2027-02-02, valid through 2028-01-04
```

A *step* is one requirement, for one partner or for the couple. Ana's birth certificate is the first to run
out, so it sets the last date. To see what a later date would take, add `--on`. (Here and below, `...`
stands for lines that are left out.)

```console
$ tmp/main examples/office.json examples/couple.json --today 2027-01-09 --on 2027-05-15
Not clear to marry on 2027-05-15: 4 steps to do.
Possible dates: 2027-02-02 through 2027-04-14
...
To do for a ceremony on 2027-05-15, in this order:
  1. Get and file birth certificate (ana) between 2027-01-09 and 2027-04-17
     Why: out of date from 2027-04-15
  2. Get and file apostille (ana) between 2027-01-09 and 2027-04-17
     Why: falls with birth certificate (ana)
     After: birth certificate (ana)
  3. Get and file translation (ana) between 2027-01-09 and 2027-05-15
     Why: falls with birth certificate (ana)
     After: birth certificate (ana)
  4. Give notice of marriage (ana) between 2027-01-09 and 2027-04-17
     Why: falls with birth certificate (ana)
     After: birth certificate (ana), apostille (ana)
     Wait: 28 days from the day it's given
```

The exit code is 0 if the couple are clear to marry, 1 if they aren't, and 2 for bad input. `--json` prints
the answer as JSON, and `-` in place of the couple's file reads it from standard input.

### When papers take time

An office can also say on which days it's open and marries, and how long each paper takes to come. The list
then says when to apply. In this example, Ana has applied for a new birth certificate, and has recorded
that as the last event in [examples/applied_couple.json](examples/applied_couple.json):

```console
$ tmp/main examples/weekday_office.json examples/applied_couple.json --today 2027-03-12 --on 2027-05-15
Not clear to marry on 2027-05-15: 4 steps to do.
Possible dates: 2027-03-12 through 2027-04-10 (Fri, Sat), except 2027-03-26
...
To do for a ceremony on 2027-05-15, in this order:
  1. Get and file birth certificate (ana) on 2027-03-25
     Why: out of date from 2027-04-15
     Applied: on 2027-03-11, due 2027-03-25
  2. Get and file translation (ana) between 2027-03-30 and 2027-05-14
     Why: falls with birth certificate (ana)
     After: birth certificate (ana)
     Apply: by 2027-05-09, as it takes 5 days
...
```

If they put the wedding off until October, that certificate would be out of date, so she has to apply again:

```console
$ tmp/main examples/weekday_office.json examples/applied_couple.json --today 2027-03-12 --on 2027-10-16
...
  1. Get and file birth certificate (ana) between 2027-04-19 and 2027-08-27
     Why: out of date from 2027-04-15
     Apply again: between 2027-04-03 and 2027-08-13, as it takes 2 weeks
...
```

### Following the list

The list is for the first ceremony day that can be reached, from the `--on` date or from today. Each item
is a *task*. Do it on any open day between its two dates. Its paper has to be issued between them too,
though one that takes time may be issued sooner, if that's when it's due. Then record it in the history,
and run the command again to bring the dates up to date.

| Line | What it means | In JSON |
|-|-|-|
| `After` | Do those tasks first. **Give a notice only once their waits are over,** as in `decree plus 14 days`, even if its own dates begin sooner. A certification needn't let its paper's wait run, but can't be applied for until that paper's task is done. | `after` has the names, and each of those tasks has its `wait` |
| `Apply` | Apply for the paper by that day, whether or not the office is open. There's a first day too if a paper that's applied for today would be out of date at the ceremony. | `takes`, `apply_by`, `apply_from` |
| `Applied` | The paper is on order, and the list counts on it. | `takes`, `applied`, `due` |
| `Apply again` | The paper on order won't do, since it would be out of date at the ceremony or show an old detail. | As for `Apply`, with the old application's day in `set_aside` |
| `Wait` | The ceremony has to wait this long after the paper is issued or the notice is given. The task's dates leave time for that. | `wait` |

## Limits to know before you rely on it

- **"Clear to marry" needn't mean today.** With no `--on`, that headline and the exit code 0 mean that some
  date is offered. To check a day, give it as `--on`.
- **"Valid through" is the day of the step's own paper.** The step may fall sooner with a paper that it
  depends on, as Ana's notice does above, so go by the possible dates.
- **Filing something again can end the possible dates.** A new copy replaces the old one, and so does a
  paper or a notice that's recorded twice. What rested on the old one has to be redone, and a notice's wait
  starts over. The report doesn't warn of that beforehand.
- **"No date leaves time" is about the wanted date and later ones.** There may still be sooner dates.
  Finding out that no date will do can take seconds.
- **The list guesses at languages.** It supposes that a missing paper needs its translation, and that a new
  copy is in the old one's language.
- **It can't know what a couple hold at home.** It supposes that each paper to be filed is newly issued,
  and that no expiry date printed on it comes before the ceremony. A paper that was issued earlier may have
  done its waiting, but may also run out sooner or show an old detail. File it, and run the command again.
- **It supposes that papers come just when they're due,** and that an overdue one comes today. One that's
  issued early runs out early too. While one is overdue, each day's run may plan a later date.
- **A `takes` in months or years may leave no good day to apply.** A month from 28 February is 28 March, and
  a month from 1 March is 1 April. If a paper has to be issued on 30 March, the list says to apply on
  28 February, and the couple have to get it issued within the task's dates. Once they record that
  application, it's set aside.

## The office's file

[examples/weekday_office.json](examples/weekday_office.json) is one to start from. Its `details` name what
the office asks of each partner, with the possible answers, or `[]` for any. Its `requirements` are each
listed after those that they depend on. The office's days are optional, and their order and repeats don't
matter.

| Field | Meaning |
|-|-|
| `open` | The weekdays on which papers are filed and notices given, from `Mon` to `Sun`. It can't be empty, and is all seven if it's left out. |
| `ceremonies` | The weekdays on which it marries, whether or not they're in `open`. It's written in the same way. |
| `closed` | The dates that are neither open days nor ceremony days. |

A requirement has these fields.

| Field | Meaning |
|-|-|
| `type`, `name` | A `document`, a `certification` (which may be a translation) or a `notice`, and its name. |
| `joint` | If true, the couple needs one between them, and not one each. A certification follows its paper. |
| `valid_for` | How long it's valid from its issue, as in `28 days`, `2 weeks`, `6 months` or `1 year`. |
| `has_expiry` | If true, a filing has to give the expiry date that's printed on it. |
| `takes` | For a document or a certification, how long it is from applying for it to having it, counted as a wait is. Without it, the paper can be had at once. |
| `wait` | How long after its issue the ceremony has to wait. A notice is issued on the day it's given. |
| `shows` | The details whose change voids it. |
| `when`, `unless` | It's needed if every detail in `when` has a listed value, and none in `unless` does. |
| `of` | The document or certification that a certification is of. |
| `unless_in` | The languages in which the paper that it's `of` doesn't need this certification. |
| `relies_on` | What has to be on file, valid and done waiting when a notice is given. The notice falls if one of them does or is replaced, and renewing any other paper leaves it standing. One that the couple doesn't need is passed over. Naming a certification names its paper too. |

## The couple's file

[examples/couple.json](examples/couple.json) is one to start from. It has two `partners`, each with an `id`
and the `details` that they began with, and a `history` of events. Each event has a `type`, a `date` and
these fields, and is refused if it has any other.

| `type` | Fields | Optional fields |
|-|-|-|
| `applied` | `document`, and `partner` unless it's joint. Or else `certification`, and `of` (the `id` of the copy) | |
| `filed` | `document`, `partner` unless it's joint, `id` for this copy, `issued` | `expires` (its last valid day), `language` |
| `certified` | `certification`, `of` (the `id` of the copy), `issued` | `expires`, `id`, `language` |
| `notice_given` | `notice`, `partner` unless it's joint | |
| `changed` | `detail`, `to` | `partner`, without which it changes for both |
| `objected` | `id` | `grounds` |
| `decided` | `objection` (its `id`), `outcome` (`dismissed`, `withdrawn` or `upheld`) | |

A paper that's `applied` for is on order until it's next filed. Applying again, as when one is lost in the
post, replaces the earlier application. A change without `partner` is refused if the partners' values
differ at that point in the history, so give an event for each partner who changes.

[NOTES.md](NOTES.md) has the finer rules.

## Using the library

Add it to a project with `stet add DIR office/clear_to_marry`, where DIR is this folder.
[clear_to_marry.stet](clear_to_marry.stet) lists what it exports. `assess` is the one call to make, and it
uses no files and no clock. A `Policy` and a `Couple` are plain records, which can be built in code or read
from JSON. This program prints `work_needed`, and the days on which to give the banns.

```stet
import json
import time { Date }
import office/clear_to_marry { Couple, Office, Policy, assess }

pub fn print_postponement(policy: Str, couple: Str, today: Date, wanted: Date) {
  office = Office(json.decode_strict<Policy>(policy))
  assessment = assess(office, json.decode_strict<Couple>(couple), today, wanted)
  Console.print("{assessment.verdict}")  // clear, blocked, no_ceremony, work_needed or too_soon
  for task in assessment.to_do {
    Console.print("{task.step.name}: {task.from} to {task.by}")
    if task.set_aside is some(applied) { Console.print("  set aside the order of {applied}") }
    if task.apply_from is some(first) { Console.print("  apply from {first}") }
    if task.apply_by is some(last) { Console.print("  apply by {last}") }
    if task.due is some(due) { Console.print("  due {due}") }
    if task.wait is some(wait) { Console.print("  then wait {wait}") }
  }
}

fn main() {
  policy = `{"requirements": [{"type": "notice", "name": "banns", "joint": true, "wait": "3 weeks"}]}`
  couple = `{"partners": [{"id": "ana"}, {"id": "ben"}], "history": []}`
  today = Date { year: 2027, month: 1, day: 9 }
  print_postponement(policy, couple, today, Date { year: 2027, month: 5, day: 15 })
}
```

The verdict is `clear` if they may marry, `blocked` while an objection is unresolved, and otherwise
`no_ceremony` if the office doesn't marry on the wanted date. It's `work_needed` if doing the list would get
them there, and `too_soon` if there isn't time.

## What's proved, and what's only tested

`stet prove --thorough` checks the proofs, and `stet test --thorough --scripts` runs the tests. The numbers
below are those of the rules in NOTES.md.

### What's proved

These hold of every answer that `assess` returns, for any office and any history.

- **The steps are what the history says.** A couple have one step for each paper that their latest details
  and copies require, with the copy that's on file and any order for it.
- **A step is shown as standing just if it does** (2). Its paper is on file, is in date, shows no old
  detail, and was made on the current copies once they were ready, and all that it depends on stands too.
  Its last valid day and the end of its wait are right, up to the year 9999.
- **An unresolved objection blocks every date** (3), and nothing else gives the verdict `blocked`.
- **Otherwise a date is offered just if the couple may marry on it** (1). It's one of the office's ceremony
  days, from today on, and every step stands and is done waiting. A wanted date is `clear` just when it's
  offered. A second proof goes by the events themselves, and shows that no offered date rests on a missing
  or expired document or notice, a certification of a document's old copy, or an old detail.
- **The list can be followed, and following it is enough** (4). Its tasks begin and end on open days, from
  today on, and leave room for each other. If each paper is issued within its task's dates, after the tasks
  and waits that it names, every step stands and is done waiting on the planned date.
- **The list asks no more than it has to** (5). No sooner date would do, no paper could be issued outside
  its task's dates, no wait is needless, and only steps that would fall are on it. There's no planned date
  only if no day from the wanted one until the end of 9999 will do.
- **Its days to apply are right, and it only counts on an order that will do** (4). The last day to apply is
  the very last that brings the paper by its task's last day. A paper that's counted on, or applied for on a
  day that's given, is in date and done waiting if it's issued when it's due, but for the limit of months
  above. No order that's counted on shows an old detail, or is for a copy that has to be replaced (2).
- **The office's days and `takes` play no part in whether a step stands** (7). The same steps with nothing
  on order stand on the same days, allow the same dates, and are never planned for a sooner day (8).
- **No change without `partner` is accepted where the partners' values differ** (9).

The proofs of the list suppose that the same steps stay required, that no detail changes after today, and
that a new paper has no printed expiry before the ceremony. They also suppose that a paper can be issued on
any open day, from today on, once its `takes` is over, and that it shows the details of the day of its
application. So a couple may manage a sooner date than the planned one, with a paper that they hold at home,
one that comes early, one that's set aside but turns out to do, or a copy that needs no translation.

The claims are on `assess` in src/clearance.stet, on `Office.new` in src/office.stet, and in
src/orders.stet. They're written with the definitions in src/promises.stet and the files that it draws on,
chiefly facts.stet, steps.stet, timetable.stet, ways.stet and harms.stet. Whether those say what an office
means is for a reader to judge.

### What's only tested

The proofs begin at a `Policy` and a `Couple`, and end at an `Assessment`. They say nothing of a call that's
refused or panics. A slow model in src/model/ goes through the days one by one, on generated histories and
offices of up to six requirements. It checks the steps, the dates and the list a second time, and it also
tests these, which aren't proved:

- Good input is accepted, and the reason that's given for each problem is true.
- A couple who go by the printed list, record its papers and ask again are `clear`, whether the papers are
  issued within their tasks' dates or all on their due days (4).
- The report prints the right waits and days to apply, and says when it supposes new papers (6).
- `weekdays` and `except` are in order and have nothing needless.
- An office is only refused for a paper's waits if no couple who need that paper could marry, and its days
  and `takes` make no difference to that (7).
- Taking the applications out of a history leaves the same steps and dates, and no sooner planned day (8).

Tests on examples cover reading JSON, the refusal of other bad input, which objections are listed, the
report's wording and the exit codes. The scripts in test/ run this page's examples, a history of 200,000
events, and offices that no date suits.

A few things are checked on every call instead. They are the fields of a requirement and of an application,
the office's weekdays, the partners' ids, that each step comes after those that it depends on, and any index
or sum that the compiler couldn't prove safe.
