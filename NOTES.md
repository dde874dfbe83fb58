# Notes

## Rules that must always hold
1. Every date is the one I'd get by crossing days off a calendar one at a time, leap days included.
2. Whether or not consecutive terms are added up, no day in custody or day of credit counts twice
   toward them, and no credit gets my client out before the minimums that I entered have been served.
   That includes weekend credit.
3. Lost credit never keeps my client past the end of the full term.
4. Added up, consecutive terms with no minimums end just when one term of their total length would.
5. Moving a weekend release to Friday never makes a date later, or more than two days earlier.
6. An offer is called shorter only if it's shorter under every tested assumption, once any weekend
   releases have moved.
7. Nothing that I entered is skipped: each combination is walked, or shares the walk of one that
   must have the same date, or I'm told what's wrong.
8. If I repeat a program, loss, served or disputed line under the same name, it never counts twice,
   unless both lines give dates.
9. No offer is compared without good time against one that has it, unless I said so.
10. No `then` is accepted while an earlier `term` line of its offer that it doesn't follow has no
    `then` of its own.

## Other rules
These are the ones that neither SPEC.md nor README.md gives.

### Counting days
- A term of months ends the day before the same day of the month. If its last month has no such day,
  it runs to the end of that month.
- A minimum that's a percentage is always rounded up to a whole day. Good time is rounded down.
- A minimum that's longer than its term, measured from sentencing, is refused, even if terms are
  added up. If it only comes out longer from the term's real start, as with a year against 365 days,
  the minimum wins. Added up, that's only asked of the sum of the minimums and the whole sentence.
- Within a day, good time and program credit are posted first, and then losses are taken.
- Credit is earned while a minimum is being served. Terms that run together each get all of it.
- Programs don't wait for each other, so two can run at once.
- Unless terms are added up, credit that a finished term used can't be lost afterward. What's left
  can cover the whole of the next term if it carries over, and that term then takes no days. Without
  carry-over, the count toward the next good time starts again too.
- A last term with no minimum can't keep a release from moving to Friday, even if that term only
  begins at the weekend.

### Reading the case file
- In a name, numbers joined by `to`, `or` or `by` are one length, so `Count 1:2 to 4 years` is a slip,
  and so is `R.S. 14:67 to 2 years`. With a comma and a space after the statute number, it's accepted.
- A term with "minimum" in its name is refused unless it's given one, which may be `minimum 0%`.
- Dates of time served have to end before sentencing, and no date may be in two lines of one offer.
- A second `good time` line for an offer is refused, even if the first is above the offers.
- The end of a range is always tested, even if `by` steps over it.

### The report
- When several combinations give the earliest or latest date, the calendar shows the one with the
  lowest values, with `no` before `yes`. Whether time served earns good time comes first, and then
  carry-over, wherever they're entered or if they're left out. The rest follow in the order that they
  were entered. That goes by the dates once they've moved.
- If a release moves back to the day of sentencing, its calendar gives the move, and then says that
  nothing is left to serve after that day.
