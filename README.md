# release-dates

Shows a defender the range of release dates that each plea offer could mean. You enter the terms,
the time already served and the local credit rules, with a range wherever you aren't sure. It finds
the date that a day-by-day count gives for every combination, and prints:

- the earliest and latest release under each offer, with a worked calendar for both
- whether one offer is shorter under every tested assumption, or else what favors each
- the assumptions that move the date most

It knows no jurisdiction's law. The dates are only as good as the rules that you enter.

## Running it

    stet build -o tmp/release-dates
    tmp/release-dates examples/burglary.txt
    tmp/release-dates examples/burglary.txt --every month    # fuller calendars; or --every day

The report begins:

    RELEASE DATES, for sentencing on Mon Mar 1, 2027

      Offer        Earliest          Latest            Days after sentencing  Combinations
      Prison       Sat Jul 22, 2028  Sat Mar 31, 2029             509 to 761         3,312
      County jail  Fri Jun 2, 2028   Tue Aug 22, 2028             459 to 540           264

With no file it reads standard input. It exits with 1 for a mistake in the case, 2 for a wrong option
or a file that can't be read, and 3 if the report couldn't be written.

## The case file

Start from [examples/burglary.txt](examples/burglary.txt). The `sentencing:` line comes first. Lines
above the first `offer:` apply to every offer, and lines under one apply to it alone. A line that
begins with `#` is a comment.

| Line | What it means |
|-|-|
| `sentencing: 2027-03-01` | Day 1 of the sentence. |
| `served: 2026-10-12 to 2027-02-28` | Time already served, including both dates. `served: 140 days` works too, but only dates can be checked for overlaps. |
| `disputed hospital stay: 21 days` | The same, but dates or a single number are tested as all or none. |
| `good time: 10 to 15 days per 30` | Credit for days in custody, posted as it adds up. Add `, in blocks` if it's only posted when each 30 days are complete. |
| `program GED: wait 30 to 90 days, takes 120 days, earns 0 or 60 days` | The wait runs from sentencing. The credit is posted on the program's last day, if the client is still in custody. |
| `loss write-up: 0 or 30 days, on day 200` | Takes away earned credit that's in hand on that day, and no more. |
| `time served earns good time: yes` | Or `no`, or `unsure`, which tests both. It's `unsure` if left out. |
| `leftover credit carries over: no` | Whether credit that one term didn't use goes to the next consecutive one. The answers are the same. |
| `offer: Prison` | Begins an offer. There can be any number. |
| `term Burglary: 2 years 6 months` | A term that runs from the first day. Add `, minimum 18 months` or `, minimum 85%` for time that credit can't cut. |
| `with Trespass: 90 days` | A term that runs together with the one above it. |
| `then Escape: 1 year` | A term that begins when the one above it, and any that run `with` that, have ended. |

Days served, disputed, earned, lost or spent on a program, and the day of a loss, can each be `30`,
`0 or 30`, `0 to 90` or `0 to 90 by 15`. A case may have 250 million combinations over all its offers.

Offers are compared under the same values for the lines above the first offer, and under every
pairing of the values that are each one's own. NOTES.md has the other rules for counting days.

## Speed

[examples/dozen-questions.txt](examples/dozen-questions.txt) has 117 million combinations for each of
two offers. On four cores with AVX-512 it takes about 15 ms and 12 MB, because no work is done twice:

- Combinations that must walk alike are merged, such as those that differ only in the day of a loss
  of nothing, or in when a program ends, if no term can end and no loss can run short in between.
- The days on which nothing happens but good time are walked a day at a time, once for each rate.
- Each SIMD lane then steps through one combination, from one posting or end of a term to the next,
  and reads the days between from that shared walk. A core has 64 lanes.

A case of that size in which little can be merged takes 0.2 seconds and 170 MB, and 250 million
combinations can take a second and 600 MB. Each rate costs some time of its own, so 10,000 rates take
0.1 seconds. Credit in the millions of years, or losses of over 10,000 years, are walked by the plain
version, which is thousands of times slower.

## What's proved, and what's tested

**Proved** of the plain day-by-day walk (src/walk.stet):
- Each consecutive term begins just where the one before it ended, so no day in custody goes toward
  two of them. Together they use no more credit than the entered rate and programs give.
- Every minimum is served in days of custody, and the rest of every term in custody or credit.
- Whatever credit is lost, nobody is held past the full term, or past a minimum that outlasts it.

**Proved** of the plain version's results (src/findings.stet, src/compare.stet), given each
combination's date:
- The earliest and latest dates are among those found, and none lies outside them.
- The verdict is "shorter" exactly when one offer ends sooner in every pairing.

**Proved** of the verdict that's printed (`leads` in src/compare.stet), given each offer's earliest and
latest date under each choice of the shared assumptions: it's "shorter" exactly when one offer's latest
is before the other's earliest under every such choice. Finding those dates is only tested.

**Only tested:**
- That the fast version (src/survey.stet), which the report comes from, gives the plain version's
  dates, ranges, rankings and comparisons, so that the rules above hold for it too. That includes
  which combinations it merges. Both are also compared with a separate model that has its own calendar.
- Turning months and years into days, which days earn good time, how much credit is lost, and that
  the client gets all the credit that is due.
- Reading the case file, listing the combinations, pairing those that share assumptions, ranking the
  assumptions, and the wording of the report.

**Checked on every run:** the earliest and latest dates are walked again by the plain version, and the
program stops if they differ.
