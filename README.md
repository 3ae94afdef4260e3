# Clear to Marry

Replays a couple's filings, notices, objections and changed details against a marriage office's
requirements. It says which steps still stand, on which dates the marriage may be registered, and
what a postponement would require, in order and with the days on which to do it.

## The command

    stet build
    tmp/main examples/office.json examples/couple.json --today 2027-01-09
    tmp/main examples/office.json examples/couple.json --today 2027-01-09 --on 2027-05-15

The first run finds the couple clear to marry. The second asks about a later date, and prints, in part:

    Not clear to marry on 2027-05-15: 4 steps to do.
    Possible dates: 2027-02-02 through 2027-04-14
    ...
    To do for a ceremony on 2027-05-15, in this order:
      1. Get and file birth certificate (ana) between 2027-01-09 and 2027-04-17
         Why: out of date from 2027-04-15
      2. Get and file apostille (ana) between 2027-01-09 and 2027-04-17
         Why: falls with birth certificate (ana)
         After: birth certificate (ana)
    ...

The list is for the first date that can be reached, from `--on` or from today. To follow it:
- Do each task between its two days. A new paper has to be both issued and filed between them.
- Do it after the tasks under `After` (`after` in JSON). The same day will do.
- **Give a notice only once the waiting periods of those tasks are over.** Its first day supposes
  that they're done on theirs. If a decree with a wait of 14 days is issued on 10 February, a notice
  that relies on it doesn't count before the 24th, even though its dates may begin in January.

Whichever of those days is picked for one task, there's a day left for each of the others. Running
the command again after each task brings the dates up to date.

`--json` prints the same as JSON, and `-` reads the couple from standard input. The exit code is 0 if
they're clear to marry (on the `--on` date, if there is one), 1 if they aren't, and 2 for bad input.

## The library

`assess` in src/clearance.stet is the one call to make, and it uses no files and no clock. A
`Policy` and a `Couple` are plain records, which can be built in code or read from JSON.

```stet
import json
import time { Date }
import ./clearance { assess }
import ./history { Couple }
import ./office { Office, Policy }

pub fn print_postponement(policy: Str, couple: Str, today: Date, wanted: Date) {
  office = Office(json.decode_strict<Policy>(policy))
  assessment = assess(office, json.decode_strict<Couple>(couple), today, wanted)
  Console.print("{assessment.verdict}")  // clear, blocked, work_needed or too_soon
  for task in assessment.to_do { Console.print("{task.step.name}: {task.from} to {task.by}") }
}
```

## The office's file

See [examples/office.json](examples/office.json). `details` names what the office asks of each
partner, with the possible answers, or `[]` for any. `requirements` lists each requirement after
those that it depends on.

| Field | Meaning |
|-|-|
| `type`, `name` | A `document`, a `certification` (which may be a translation) or a `notice`, and its name. |
| `joint` | If true, the couple needs one between them, and not one each. A certification follows its paper. |
| `valid_for` | How long it's valid from its issue, as in `28 days`, `2 weeks`, `6 months` or `1 year`. |
| `has_expiry` | If true, a filing has to give the expiry date that's printed on it. |
| `wait` | How long after its issue the ceremony has to wait. A notice is issued on the day it's given. |
| `shows` | The details whose change voids it. |
| `when`, `unless` | It's needed if every detail in `when` has a listed value, and none in `unless` does. |
| `of` | The document or certification that a certification is of. |
| `unless_in` | The languages in which a copy doesn't need this certification. |
| `relies_on` | What has to be on file, valid and done waiting when a notice is given. The notice falls if one of them does, or is replaced. Naming a certification names its paper too. |

## The couple's file

See [examples/couple.json](examples/couple.json). It has two `partners`, each with an `id` and the
`details` that they began with, and a `history` of events, each with a `type` and a `date`.

| `type` | Fields | Optional fields |
|-|-|-|
| `filed` | `document`, `partner` unless it's joint, `id` for this copy, `issued` | `expires` (its last valid day), `language` |
| `certified` | `certification`, `of` (the `id` of the copy), `issued` | `expires`, `id` |
| `notice_given` | `notice`, `partner` unless it's joint | |
| `changed` | `detail`, `to` | `partner`, without which it changes for both |
| `objected` | `id` | `grounds` |
| `decided` | `objection` (its `id`), `outcome` (`dismissed`, `withdrawn` or `upheld`) | |

[NOTES.md](NOTES.md) has the finer rules, and the questions that the spec left open.

## What's proved, and what's only tested

Proved of every assessment, straight from the history:
- No date is offered, and the verdict is `blocked`, while any objection is undecided or was last upheld.

The replay finds the steps that a couple needs, the copy that's on file for each, the copies that it
was made on, and whether a detail that it shows has changed. **The replay is only tested.** Given
what it finds, these are proved:
- With no such objection, a date is offered if and only if it's today or later, and on that day every
  paper is on file, in date, up with the details, made on the current copies and done waiting. So a
  certification of a replaced copy never counts. A wanted date is `clear` just when it's offered.
- A step falls if and only if its own paper fails those tests, waiting aside, or a step that it
  depends on falls. A plan redoes just the steps that have fallen by its ceremony.
- Whichever of its days a step is redone on, it's valid for the office's period and done waiting at
  the ceremony. Doing every step on its first day, or every one on its last, keeps them in turn.

Only tested, on examples and against a day-by-day model of generated histories: the replay; that a
plan is found, and for the first date that can be reached; turning the steps and the plan into the
assessment's lists, and their order; and that following the list gets the couple cleared. The reason
that's given for each fault, the refusal of bad input, the report and the exit codes are tested on
examples.
