# Notes

## Open questions
SPEC.md is a brief, so these were decided here. Each is for the owner to confirm.

- **Does a period count its first day?** It does. A paper issued on 1 March and valid for 28 days
  is good through 28 March, and a 28-day wait from 1 March is complete on 29 March. An office that
  counts "28 clear days" writes 29.
- **Does renewing a paper cancel a notice?** Only if the office lists that paper in the notice's
  `relies_on`. Then the notice has to be given again, and its wait starts over.
- **Is an upheld objection "resolved"?** Not for clearance. It blocks until it's dismissed on
  appeal or withdrawn.

## Rules that must always hold
1. We're never offered a date on which a required paper is missing or out of date, or a waiting
   period is still running.
2. We're offered every date, from today on, that nothing stands in the way of.
3. A certification of an old copy never counts for the copy that replaced it.
4. No date is offered while an objection is unresolved.
5. A step falls with any paper that it depends on, and with any detail that it shows.
6. If we do what the list says, in its order and on its dates, we can marry on the planned day.
7. We're never told to redo something that would still stand on that day.
