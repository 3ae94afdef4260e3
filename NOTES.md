# Notes

## Open questions
- The ticket says that a certification whose paper is on the list "keeps its plain `Apply`". That's taken
  to mean that it never says `Apply again`. If it has a `valid_for` of its own, it still gets a first day,
  as in `Apply: between`, since rule 14 would fail without one. Is that what was meant?
- It also says that an application "never makes our planned day later". That's taken as rule 13, which
  compares with no applications at all. Applying again still replaces an earlier application, as an older
  ticket asks, so it can give a later day than the first alone did. Should the earlier one still count?

## Rules that must always hold
1. We're never offered a date on which a required paper is missing or out of date, or a waiting
   period is still running.
2. We're offered every ceremony day, from today on, that nothing stands in the way of. A day without
   ceremonies is never offered or planned.
3. A certification of an old copy never counts for the copy that replaced it, and nor does an
   application for one.
4. No date is offered while an objection is unresolved.
5. A step falls with any paper that it depends on, and with any detail that it shows.
6. Going by what the list shows alone, even on its last days, we can marry on the planned day, if
   papers take as long as the office says, but for the exception in rule 14. It says to apply in time for
   each paper that has no order to count on, to do each task within its dates and after the tasks that it
   names, and to give a notice only once their waits are over. Whichever open day we pick for one task,
   there's one left for each of the others.
7. We're never told to redo something that would still stand on that day.
8. The list shows every wait that we must leave between its tasks, and none that we needn't.
9. Whenever the list supposes the wait of a paper that we've yet to file, the report tells us so. When it
   says that no date leaves time, it always says that it supposes new papers.
10. No sooner day would do than the planned one, and no deadline could be later. A task's first and
    last days are open days.
11. The office's days, and how long papers take, never change whether a step stands, or whether an
    office is refused for its waits.
12. An application never changes whether a step stands, or the possible dates.
13. Our planned day is never later with our applications than it would be with none.
14. A paper that the list counts on, or that we apply for on a day that it gives, will do at the ceremony
    if it's issued when it's due. The one exception is where a `takes` in months leaves no such day.
15. A change that names no partner is never applied to values that differ.

## Other rules
- A period counts its first day. A paper issued on 1 March and valid for 28 days is good through
  28 March, and a 28-day wait from 1 March is complete on 29 March. An office that counts "28 clear
  days" writes 29.
- Renewing a paper cancels a notice only if the office lists that paper in the notice's `relies_on`.
- A notice that's given again replaces the first, even one that's valid and done waiting, and its
  wait starts over.
- An upheld objection keeps blocking, until it's dismissed on appeal or withdrawn.
- A task's dates are the widest that can work, so a notice also waits for the tasks that it's after
  (rule 6).
- A history records only what has been filed or applied for, and not what a couple hold at home.
- Events of the same day count in the order they're listed. A notice that's listed before a paper
  that it relies on doesn't count, even if they have the same date.
- A history with an event after today is refused, and so is a wanted date before today.
- The copy that's filed last is the one that counts, even if it was issued before the one it replaces.
- A certification of a replaced copy that comes late doesn't push out one that's on file.
- A certification that was issued before its copy was doesn't count.
- A paper that was issued before a detail changed is void, however late it's filed. One that's
  issued on the day of the change counts if it's filed after the change.
- Changing a detail back doesn't revive a paper. Setting it to the value that it has changes nothing.
- What's required follows the latest details. A joint requirement applies if it applies to either
  partner, and a certification only if its paper is required.
- A translation is listed as missing until a copy is on file with a language that needs none.
- Names, values and languages are compared exactly.
- A period of months is over on the same day of the month, or on the last day of a shorter month. So a
  paper that's issued on 31 January 2027 and valid for 1 month is good through 27 February.
- An objection doesn't pause a waiting period or extend a paper. The list to redo is still given, with
  its waits, for use once the objection is lifted.
- A headline that gives the next date that can be reached says "with newly issued papers" just if the
  list has a document or a certification with a wait or with `takes`, even if that isn't what sets
  the date. A paper on order counts. A notice's wait doesn't, and nor does a paper that isn't on the
  list.
- A wait or a `takes` is shown in the unit that the office gave, as in `1 day`, `2 weeks` or `1 month`.
- The list assumes that a paper without `takes` can be had at once, that a new copy is in the old
  one's language, and that no expiry date printed on it comes before the ceremony.
- Waits, validity and `takes` run on through closed days, and an event that's dated on one counts. So
  papers on file may allow a date that no list could have led to.
- A paper can be applied for on any day from today, open or not. A certification can be applied for
  on the day that its paper's task is done, or today if its paper has no task.
- A paper is on order from its latest application until it's next filed, even if the copy that's filed
  was issued before that application.
- A paper on order is due `takes` after its application, open day or not. Its task begins on the first
  open day on which it's due, but never before today.
- An order is set aside for the planned day, which may be later than the wanted one. It's still on order,
  so a list for a sooner day may count on it, unless a detail has changed.
- A certification is on order for the one copy that its application names. Applying for or filing a
  certification of another copy neither replaces that order nor ends it.
- If the list has a task for a certification's paper, the certification has to be applied for again, on
  the new copy. So its task has `Apply`, and never `Apply again`, even if one is on order for the copy
  on file (rules 3 and 6).
- An application is refused if it gives a document an `of`, or a certification a `partner` or no `of`.
- A task may be done on the day of the ceremony, if the office is open then.
- A wanted date without ceremonies gets `no_ceremony` unless an objection blocks, even if no other
  date can be reached.
- `except` leaves out a closed date that's outside the possible dates, or on a weekday without
  ceremonies.
- An office is refused if one of its papers plainly can't outlast the waits that always follow it.
  It may be accepted where the periods are close and in months, as when a paper lasts 3 months and its
  notice waits 3, and it's accepted where a later wait has a `when`, `unless` or `unless_in`. A couple
  whom that affects are told that no date leaves time for the waiting. So are a couple for whom the
  office's days, or the time that papers take, leave no date.
- A step whose wait ends after the year 9999 may still show as standing, though no date is offered.
