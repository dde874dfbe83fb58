# Notes

## Open questions
SPEC.md leaves these open. Each says what the program does today.

1. **Does time already served count toward a minimum?** It does, since those were real days in
   custody. Earned credit never does. Where a minimum has to be served after sentencing, the dates
   are too early unless the lawyer lengthens that minimum.
2. **How is time already served taken off?** The sentence is backdated by that many days, and months
   and years are measured from there. An office that measures from sentencing and subtracts afterward
   can differ by a few days, because months differ in length.
3. **Where is a consecutive term measured from?** From the day after the one before it really ends,
   and so is its minimum. An office that adds the terms up first can differ by a few days.
4. **Is an offer shorter if it sometimes ties?** No. It's then called "never longer".

## Rules that must always hold
1. Every date is the one I'd get by crossing days off a calendar one at a time, leap days included.
2. No day in custody, and no day of credit, is counted toward two terms that run one after another.
3. No credit gets my client out before a minimum that I entered has been served.
4. Lost credit never keeps my client past the end of the full term.
5. An offer is called shorter only if it's shorter under every tested assumption.
6. Nothing that I entered is skipped: each combination is walked, or I'm told what's wrong.
