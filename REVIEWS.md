# Reviews

## 2027-01-09, of 72b1926

I found no bug outside the gaps that README.md and NOTES.md name. Some of those can cost a couple their
date, and they're listed below for the owner.

### What I tried
- 6,000 generated offices and histories through the built command, with calendars, `takes`, chains of
  certifications and applications. Each list was followed on first, last or random days, with each paper
  issued on the day it was filed, and the command run again along the way. No planned date slipped, and
  every couple with one ended `clear`. Taking the applications out changed no step or possible date, and
  never gave a sooner plan.
- Files that are empty, cut short, doubled, not UTF-8 or have a key twice; odd dates and periods; 13 wrong
  applications; the years 0000 and 9999; names with line breaks and escapes; and a full disk.
- The library from another project, with records built in code, and again after a trip through JSON.
- 200,000 events, 200,000 closed dates and a chain of 2,000 certifications each took under a second.
  Finding that no date will do is slower: 7 s for 23 requirements and 34 s for 103, with a paper on file
  that expires in 2399.

### For the owner to decide, worst first
Cases 1 to 3 use examples/weekday_office.json, and add events to examples/couple.json.

**1. A paper on order is counted on even if it can't last until the ceremony.** This is the open question
in NOTES.md, and an ordinary postponement reaches it.

    {"type": "applied", "date": "2027-03-11", "document": "birth certificate", "partner": "ana"}

With `--today 2027-03-12 --on 2027-10-16`, the verdict is `work_needed`, and the list begins:

    1. Get and file birth certificate (ana) between 2027-04-19 and 2027-08-27
       Why: out of date from 2027-04-15
       Applied: on 2027-03-11, due 2027-03-25

A certificate that comes when it's due is out of date from 2027-09-25, so it can't do. Filed on the
task's last day, it gets "the next date that can be reached is 2027-10-29". Without the event, the list
says `Apply: by 2027-08-13`, which keeps the date. So recording the application hides the deadline that
matters, and the report gives no warning. Rule 6 doesn't hold here as it's worded, since the paper took
just as long as the office says. Should the list say to apply again?

**2. So is one that was due before a detail that it shows changed.**

    {"type": "applied", "date": "2027-01-09", "document": "passport", "partner": "ana"}
    {"type": "changed", "date": "2027-03-01", "partner": "ana", "detail": "name", "to": "Ana Cole"}

With `--today 2027-03-01 --on 2027-04-03`, it says "2 steps to do", and the passport's task has
`Applied: on 2027-01-09, due 2027-02-20`. A passport that was issued by then shows the old name. Filed on
2027-03-05, it gets "the next date that can be reached is 2027-05-14", which is what they'd have been
told at once without the application. Should such a change end the order, or bring a warning?

**3. `Apply` has no first day.** With no added event, and `--today 2027-03-12 --on 2027-10-16`, the list
says `Apply: by 2027-08-13`. A couple who apply that very day get their certificate on 2027-03-26, and it
runs out before the wedding. Recording that puts them in case 1. Should the line say how soon is too soon?

**4. A translation that may never be needed can make a date `too_soon`.** Take a joint document that takes
1 week, and its translation, with `"unless_in": ["en"]`, that takes 6 weeks. With nothing on file and
`--today 2027-01-09 --on 2027-02-01`, it says "with newly issued papers, the next date that can be reached
is 2027-02-27". With an English copy they could marry from 2027-01-16. Should the report say that it
supposes another language?

**5. "No date leaves time" can stand above dates that do.** Take a joint document that's valid for 6 weeks,
its certification that takes 3 weeks, and a joint notice that relies on that and waits 28 days. The
document is issued and filed on 2027-01-04, and the other two the next day. With
`--today 2027-01-09 --on 2027-03-01`:

    Not clear to marry on 2027-03-01: no date leaves time for the waiting.
    Possible dates: 2027-02-02 through 2027-02-14

It means no date from the wanted one on. Should it say so?
