# Notes

## Rules that must always hold
1. We're offered a date just if it's a ceremony day, from today on, on which every required paper is on
   file and in date, every wait is complete, and nothing else stands in the way. A day without ceremonies
   is never planned either.
2. A step falls with any paper that it depends on, and with any detail that it shows. So a certification
   of an old copy never counts for the copy that replaced it, and nor does an application for one.
3. No date is offered while an objection is unresolved.
4. Going by the list alone, we can marry on the planned day, if papers take as long as the office says.
   It shows every wait that we must leave, and when to apply for each paper that has no order to count on.
   A task's first and last days are open days, and whichever of its open days we pick, there's one left
   for each of the other tasks. A paper that the list counts on, or that we apply for on a day that it
   gives, will do if it's issued when it's due. The one exception is where a `takes` in months leaves no
   such day.
5. The list asks no more of us than it has to. No sooner day would do, no deadline could be later, no
   wait is needless, and we're never told to redo something that would still stand on the planned day.
6. Whenever the list supposes the wait of a paper that we've yet to file, the report tells us so. When it
   says that no date leaves time, it always says that it supposes new papers.
7. The office's days, and how long papers take, never change whether a step stands, or whether the office
   is refused for its waits.
8. An application never changes whether a step stands, or the possible dates, and our planned day is
   never later than it would be with no applications at all.
9. A change that names no partner is never applied to values that differ.

## Other rules

### Periods and days
- A period counts its first day. A paper issued on 1 March and valid for 28 days is good through
  28 March, and a 28-day wait from 1 March is complete on 29 March. An office that counts "28 clear
  days" writes 29.
- A period of months is over on the same day of the month, or on the last day of a shorter month. So a
  paper that's issued on 31 January 2027 and valid for 1 month is good through 27 February.
- Periods run on through closed days and objections, and an event that's dated on a closed day counts. So
  papers on file may allow a date that no list could have led to.
- A step whose wait ends after the year 9999 may still show as standing, though no date is offered.

### The office
- An office is refused if one of its papers plainly can't outlast the waits that always follow it.
  It may be accepted where the periods are close and in months, as when a paper lasts 3 months and its
  notice waits 3, and it's accepted where a later wait has a `when`, `unless` or `unless_in`. A couple
  whom that affects are told that no date leaves time for the waiting. So are a couple for whom the
  office's days, or the time that papers take, leave no date.
- What's required follows the latest details. A joint requirement applies if it applies to either
  partner, and a certification only if its paper is required.
- A copy that's filed with no `language` needs its translation.
- Names, values and languages are compared exactly.

### The history
- A history with an event after today is refused, and so is a wanted date before today.
- Events of the same day count in the order they're listed. A notice that's listed before a paper
  that it relies on doesn't count, even if they have the same date.
- The copy or notice that's recorded last is the one that counts, even if the copy was issued before the
  one it replaces, or the first notice was done waiting. The one exception is that a late certification
  of a replaced copy doesn't push out one that's on file.
- A certification that was issued before its copy was doesn't count.
- A paper that was issued before a detail changed is void, however late it's filed. One that's issued on
  the day of the change counts if it's filed after the change. Changing a detail back revives nothing, and
  setting it to the value that it has isn't a change.
- An upheld objection keeps blocking, until it's dismissed on appeal or withdrawn. The list is still
  given, with its waits, for use once the objection is lifted.

### Orders
- An order ends when its paper is next filed, even if that copy was issued before the application. A
  certification is on order for the one copy that it names, so applying for or filing a certification of
  another copy neither replaces that order nor ends it.
- An application changes nothing if its paper has no `takes`, or isn't on the list.
- A paper on order is due `takes` after its application, whether or not the office is open then. Its task
  begins on the first open day on which it's due, but never before today. For any other paper, `takes` is
  counted from today at the soonest.
- An order is set aside if its paper, issued when it's due, would be out of date on the planned day, which
  may be later than the wanted one. It's still on order, so a list for a sooner day may count on it.
- A change to a detail that its paper shows sets an order aside for good, if it comes after the application,
  even before the paper is due. For a joint paper it may be either partner's. A new application counts.
- A certification can be applied for on the day that its paper's task is done, or today if its paper has
  no task. If its paper has one, the certification never has `Apply again`, even if one is on order for
  the copy on file. It has `Apply`, with a first day if its own `valid_for` calls for one.

### The report
- The tasks are listed by their first days, and each first day supposes that the tasks that it's after are
  done on theirs. A task may be done on the same day as those, in that order, unless it has an `Apply` line
  or a wait to leave. It may be done on the day of the ceremony, if the office is open then.
- A paper can be filed after its task's last day, if it was issued by then and nothing has to follow it.
- The first day to apply is the first that isn't too soon, or the last day to apply if that comes first.
- A wanted date without ceremonies gets `no_ceremony` even if no other date can be reached.
- A headline that gives the next date that can be reached says "with newly issued papers" just if the
  list has a document or a certification with a wait or with `takes`, even if that isn't what sets
  the date. A paper on order counts. A notice's wait doesn't, and nor does a paper that isn't on the
  list. That one waits from the issue of the copy on file, and the report doesn't say that an older copy
  might do better.
- A wait or a `takes` is shown in the unit that the office gave, as in `1 day`, `2 weeks` or `1 month`.
- The possible dates give their weekdays, unless that's all seven, and then the closed dates among them that
  fall on those weekdays. In JSON, these are `weekdays` and `except`.
