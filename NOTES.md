# Notes

## Open questions
SPEC.md leaves these open. Each says what the program does today.

1. **Does time already served count toward a minimum?** It does, since those were real days in
   custody. Earned credit never does. Where a minimum has to be served after sentencing, the dates
   are too early unless the lawyer lengthens that minimum.
2. **How is time already served taken off?** The sentence is backdated by that many days, and months
   and years are measured from there. An office that measures from sentencing and subtracts afterward
   can differ by a few days, because months differ in length.
3. **Where is a consecutive term measured from?** From the day after the one before it really ends,
   and so is its minimum. An office that adds the terms up first can differ by a few days.
4. **Is an offer shorter if it sometimes ties?** No. It's then called "never longer".
5. **Does "day by day" mean that every lane has to cross off every day itself?** It's taken to allow
   sharing. The days between postings are walked one at a time, but only once for each rate, and each
   lane steps through its combination from posting to posting by that walk. The dates are the same.
   With lanes that crossed off every day, examples/dozen-questions.txt took about a second.
6. **Are terms that run together one sentence, or several?** Those joined by `with` are one, and end
   together, so a loss can take credit that had already covered one of them. Separate `term` lines are
   several, and each ends once it's covered. Take 3 years beside 25 months that are all minimum, at 15
   days per 30, with 90 days lost on day 750: `with` gives a date 29 days later than `term` does. The
   alternative is to end each `with` term by itself, and then to say whose leftover credit carries over.

## Rules that must always hold
1. Every date is the one I'd get by crossing days off a calendar one at a time, leap days included.
2. No day in custody, and no day of credit, is counted toward two terms that run one after another.
3. No credit gets my client out before a minimum that I entered has been served.
4. Lost credit never keeps my client past the end of the full term.
5. An offer is called shorter only if it's shorter under every tested assumption.
6. Nothing that I entered is skipped: each combination is walked, or shares the walk of one that
   must have the same date, or I'm told what's wrong.
7. If I repeat a program, loss, served or disputed line under the same name, it never counts twice,
   unless both lines give dates.
8. No offer is compared without good time against one that has it, unless I said so.

## Other rules
- The release date is the last day in custody. It's the day of sentencing if nothing is left to serve.
- A term of months ends the day before the same day of the month. If its last month has no such day,
  it runs to the end of that month.
- A minimum that's a percentage is rounded up to a whole day. Good time is rounded down.
- A minimum that's longer than its term, measured from sentencing, is refused. If it only comes out
  longer from the term's real start, as with a year against 365 days, the minimum wins.
- A term with "minimum" in its name is refused unless it's given one, which may be `minimum 0%`.
- Within a day, good time and program credit are posted first, and then losses are taken.
- Credit is earned while a minimum is being served. Terms that run together each get all of it.
- Credit that a finished term used can't be lost afterward. Terms joined by `with` finish together.
- Credit that carries over can cover a whole term, which then takes no days.
- Without carry-over, the count toward the next good time also starts again with each term.
- Programs don't wait for each other, so two can run at once.
- Dates of time served have to end before sentencing, and no date may be in two lines of one offer.
- Good time is entered once for all offers or once under each, and not both. With no line, there's none.
- The two yes-or-no rules go above the offers, and cover them all.
- The end of a range is always tested, even if `by` steps over it.
- When several combinations give the earliest or latest date, the calendar shows the one with the
  lowest values, in the order that they were entered.
