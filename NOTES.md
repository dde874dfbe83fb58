# Notes

## Open questions
None.

## Rules that must always hold
1. Every date is the one I'd get by crossing days off a calendar one at a time, leap days included.
2. No day in custody, and no day of credit, is counted toward two terms that run one after another.
3. No credit gets my client out before a minimum that I entered has been served. That includes weekend
   credit, so a date stays where it is if a minimum runs through the Saturday or the Sunday.
4. Lost credit never keeps my client past the end of the full term.
5. An offer is called shorter only if it's shorter under every tested assumption, once any weekend
   releases have moved.
6. Nothing that I entered is skipped: each combination is walked, or shares the walk of one that
   must have the same date, or I'm told what's wrong.
7. If I repeat a program, loss, served or disputed line under the same name, it never counts twice,
   unless both lines give dates.
8. No offer is compared without good time against one that has it, unless I said so.
9. Added up, consecutive terms with no minimums end just when one term of their total length would.
10. No credit gets my client out before the added-up minimums are served, and in an added-up sentence
    no day or credit counts twice.
11. Moving a weekend release to Friday never makes a date later, or more than two days earlier.
12. A case without the line on weekend releases, or with `no`, gets the report that it would if there
    were no such rule, just as fast.
13. No `then` is accepted while an earlier `term` line of its offer that it doesn't follow has no
    `then` of its own.

## Other rules
- Time already served counts toward a minimum. Earned credit never does.
- Time already served backdates the sentence by that many days, and months and years are measured
  from there.
- Unless terms are added up, a consecutive term and its minimum are measured from the day after the
  one before it really ends.
- Terms that are added up are measured by a running total from the backdated first day. So with time
  served, or after another term, a month may have other days than it would from sentencing.
- An offer that sometimes ties isn't called shorter, but "never longer".
- "Day by day" allows sharing. The days between postings are walked one at a time, but only once for
  each rate, and each lane steps through its combination from posting to posting by that walk.
- Terms joined by `with` are one sentence and end together, so a loss can take credit that had already
  covered one of them. Separate `term` lines are several, and each ends once it's covered.
- The release date is the last day in custody. It's the day of sentencing if nothing is left to serve.
- A weekend release moves all the way to Friday or not at all. So a Sunday stays if the sentencing,
  or the last day of a minimum, is on the Saturday.
- Any minimum of the offer can keep a release from moving, even one on a term that isn't the last to
  end. A last term with no minimum can't, even if it only begins at the weekend.
- If a release moves back to the day of sentencing, its calendar gives the move, and then says that
  nothing is left to serve after that day.
- A term of months ends the day before the same day of the month. If its last month has no such day,
  it runs to the end of that month.
- A minimum that's a percentage is rounded up to a whole day. Good time is rounded down.
- A minimum that's longer than its term, measured from sentencing, is refused, even if
  terms are added up. If it only comes out longer from the term's real start, as with a year against
  365 days, the minimum wins. Added up, that's only asked of the sum of the minimums and the whole
  sentence.
- In a name, numbers joined by `to`, `or` or `by` are one length, so `Count 1:2 to 4 years` is a slip,
  and so is `R.S. 14:67 to 2 years`. With a comma and a space after the statute number, it's accepted.
- A term with "minimum" in its name is refused unless it's given one, which may be `minimum 0%`.
- Within a day, good time and program credit are posted first, and then losses are taken.
- Credit is earned while a minimum is being served. Terms that run together each get all of it.
- Credit that a finished term used can't be lost afterward. Terms that are added up all finish on the
  sentence's last day.
- Credit that carries over can cover a whole term, which then takes no days.
- Without carry-over, the count toward the next good time also starts again with each term,
  unless the terms are added up.
- Programs don't wait for each other, so two can run at once.
- Dates of time served have to end before sentencing, and no date may be in two lines of one offer.
- Good time is entered once for all offers or once under each, and not both. With no line, there's none.
- The rules on whether time served earns good time and whether credit carries over go above the
  offers, and cover them all. The one on adding up may go under an offer instead.
- An offer's own line on adding up counts as given even if that offer has no `then`, so every offer
  that has a `then` still needs its own.
- The end of a range is always tested, even if `by` steps over it.
- When several combinations give the earliest or latest date, the calendar shows the one with the
  lowest values, with `no` before `yes`. Whether time served earns good time comes first, and then
  carry-over, wherever they're entered or if they're left out. The rest follow in the order that they
  were entered. That goes by the dates once they've moved.
