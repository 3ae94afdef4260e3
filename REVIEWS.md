# Reviews

The owner has settled the ten gaps below. Numbers 1, 2, 3, 6 and 8 are mended, and the others stay as they
are.

## 2027-01-09, of 72b1926

I found no bug outside the gaps that README.md and NOTES.md name. Some of those can cost a couple their
date, and they're listed below for the owner.

### What I tried
- 6,000 generated offices and histories through the built command, with calendars, `takes`, chains of
  certifications and applications. Each list was followed on first, last or random days, with each paper
  issued on the day it was filed, and the command run again along the way. No planned date slipped, and
  every couple with one ended `clear`. Taking the applications out changed no step or possible date, and
  never gave a sooner plan.
- Files that are empty, cut short, doubled, not UTF-8 or have a key twice; odd dates and periods; 13 wrong
  applications; the years 0000 and 9999; names with line breaks and escapes; and a full disk.
- The library from another project, with records built in code, and again after a trip through JSON.
- 200,000 events, 200,000 closed dates and a chain of 2,000 certifications each took under a second.
  Finding that no date will do is slower: 7 s for 23 requirements and 34 s for 103, with a paper on file
  that expires in 2399.

### For the owner to decide, worst first
Cases 1 to 3 use examples/weekday_office.json, and add events to examples/couple.json.

**1. A paper on order is counted on even if it can't last until the ceremony.** This is the open question
in NOTES.md, and an ordinary postponement reaches it.

    {"type": "applied", "date": "2027-03-11", "document": "birth certificate", "partner": "ana"}

With `--today 2027-03-12 --on 2027-10-16`, the verdict is `work_needed`, and the list begins:

    1. Get and file birth certificate (ana) between 2027-04-19 and 2027-08-27
       Why: out of date from 2027-04-15
       Applied: on 2027-03-11, due 2027-03-25

A certificate that comes when it's due is out of date from 2027-09-25, so it can't do. Filed on the
task's last day, it gets "the next date that can be reached is 2027-10-29". Without the event, the list
says `Apply: by 2027-08-13`, which keeps the date. So recording the application hides the deadline that
matters, and the report gives no warning. Rule 6 doesn't hold here as it's worded, since the paper took
just as long as the office says. Should the list say to apply again?

**2. So is one that was due before a detail that it shows changed.**

    {"type": "applied", "date": "2027-01-09", "document": "passport", "partner": "ana"}
    {"type": "changed", "date": "2027-03-01", "partner": "ana", "detail": "name", "to": "Ana Cole"}

With `--today 2027-03-01 --on 2027-04-03`, it says "2 steps to do", and the passport's task has
`Applied: on 2027-01-09, due 2027-02-20`. A passport that was issued by then shows the old name. Filed on
2027-03-05, it gets "the next date that can be reached is 2027-05-14", which is what they'd have been
told at once without the application. Should such a change end the order, or bring a warning?

**3. `Apply` has no first day.** With no added event, and `--today 2027-03-12 --on 2027-10-16`, the list
says `Apply: by 2027-08-13`. A couple who apply that very day get their certificate on 2027-03-26, and it
runs out before the wedding. Recording that puts them in case 1. Should the line say how soon is too soon?

**4. A translation that may never be needed can make a date `too_soon`.** Take a joint document that takes
1 week, and its translation, with `"unless_in": ["en"]`, that takes 6 weeks. With nothing on file and
`--today 2027-01-09 --on 2027-02-01`, it says "with newly issued papers, the next date that can be reached
is 2027-02-27". With an English copy they could marry from 2027-01-16. Should the report say that it
supposes another language?

**5. "No date leaves time" can stand above dates that do.** Take a joint document that's valid for 6 weeks,
its certification that takes 3 weeks, and a joint notice that relies on that and waits 28 days. The
document is issued and filed on 2027-01-04, and the other two the next day. With
`--today 2027-01-09 --on 2027-03-01`:

    Not clear to marry on 2027-03-01: no date leaves time for the waiting.
    Possible dates: 2027-02-02 through 2027-02-14

It means no date from the wanted one on. Should it say so?

## 2027-01-09, a second review, of 0d8b4fc

I found no bug. I looked where the first review didn't, and tried the named gaps that it doesn't list.
Five of those could hurt a couple, and they're numbered on from its five.

### What I tried
- 20,000 generated cases through the built command, against a model of my own. They had changed details,
  `when` and `unless`, joint and personal papers together, notices that rely on notices, late
  certifications, objections and appeals, month ends, leap days and the year 2100. The printed steps,
  reasons, objections and 420 days of possible dates agreed with the model. Each list had just the fallen
  steps, with the right `After` and `Wait`, and the same dates as its JSON.
- Each of those histories shuffled, keeping each day's order. Only the order of the objections changed.
- 39 slips inside an event or a requirement, such as a misspelt, doubled or null field, a third partner
  and a time of day. Each was refused or read as it's written.
- Files reached by a link or a pipe, the two files swapped, and the command's JSON fed back to it.
- Names in Japanese, Persian, Sinhala and Hebrew. A mark of text direction is printed as U+FFFD.
- 200,000 objections, 200,000 changes, 20,000 requirements, and 500 notices that each rely on 500 papers.
  Each took under a second.

### For the owner to decide, worst first
"The example" is examples/office.json with examples/couple.json, unless another office is named.

**6. "No date leaves time" doesn't say that it supposes new papers.** Take this office, and no history:

    {"requirements": [
      {"type": "document", "name": "certificate", "joint": true, "valid_for": "6 weeks"},
      {"type": "certification", "name": "apostille", "of": "certificate", "takes": "3 weeks"},
      {"type": "notice", "name": "notice", "joint": true, "wait": "28 days", "relies_on": ["apostille"]}]}

With `--today 2027-01-09 --on 2027-02-10`, it gives no list, and says:

    Not clear to marry on 2027-02-10: no date leaves time for the waiting.

Say the couple hold a certificate of 2027-01-04, and its apostille of 2027-01-08. If they file both and
give notice today, they get "Clear to marry on 2027-02-10". So they might cancel for nothing. README.md
reads as if every `too_soon` headline says "with newly issued papers" where a paper takes time. I don't
count it as a bug, since NOTES.md gives this headline, and the ticket in dc30d39 says that the other
headlines stay. Should this one have those words too?

**7. Filing a paper can end the possible dates, and nothing warns of it.** With
examples/weekday_office.json and `--today 2027-01-09 --on 2027-05-15`, the example shows dates from
2027-02-05 through 2027-04-10, above the list. A couple who do just its first task lose them:

    {"type": "filed", "date": "2027-01-25", "partner": "ana", "document": "birth certificate",
     "id": "B3", "issued": "2027-01-25", "language": "pt"}

With `--today 2027-01-25 --on 2027-02-06`, that turns "Clear to marry" into "the next date that can be
reached is 2027-03-19". That's the rule, but a couple who are still choosing between two dates can't see
it coming. Should a task say that it gives up the dates above?

Recording the same paper or notice a second time does it too. Add Ana's notice again, or her apostille
with the same `of` and `issued`, dated 2027-02-03. With `--today 2027-02-03 --on 2027-02-05`, either
moves the example from `clear` to 2027-03-03.

**8. A change that forgets its `partner` can clear a couple who lack a paper.** In the example, make Ben's
status `divorced`. With `--today 2027-01-09` there are 2 steps to do, for want of his decree. Now add
this, which was meant for Ana:

    {"type": "changed", "date": "2027-01-09", "detail": "status", "to": "single"}

It says "Clear to marry.", and the decree is no longer mentioned. README.md does say that such a change is
for both, but a filing with the same slip is refused. Should it be refused where the two values differ?

**9. A task doesn't say which language it supposes.** Take a joint certificate that's valid for 3 months,
and its translation, with `"unless_in": ["en"]`, that takes 3 weeks. An English copy is issued and filed
on 2027-01-04. With `--today 2027-01-09 --on 2027-05-15`, the one task is "Get and file certificate
between 2027-02-16 and 2027-05-15". A Portuguese copy that's issued and filed on 2027-05-10 then gets "the
next date that can be reached is 2027-05-31". Should the task say that the copy has to be in English?

**10. Two lines promise more than they mean.** With `--today 2027-01-09` and no `--on`, the example says
"Clear to marry." and exits with 0, though the notices wait until 2027-02-02. A script that goes by the
exit code on the wedding day would pass them. The same report has Ana's notice "valid through 2028-01-04",
though it falls with her birth certificate on 2027-04-15. The possible dates are right in both cases.
Should the headline give the first date, and a step the last day on which it stands?
