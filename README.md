# release-dates

Shows a defender the range of release dates that each plea offer could mean. You enter the terms,
the time already served and the local credit rules, with a range wherever you aren't sure. It finds
the date that a day-by-day count gives for every combination, and prints:

- the earliest and latest release under each offer, with a worked calendar for both
- whether one offer is shorter under every tested assumption, or else what favors each
- the assumptions that move the date most

It knows no jurisdiction's law. The dates are only as good as the rules that you enter. These two
are built in, so check them against your jurisdiction's:

- Time already served counts toward a minimum, so if yours has to be served after sentencing, the
  dates can be too early unless you lengthen that minimum.
- Time already served backdates the sentence, and months and years are measured from there, so an
  office that measures from sentencing and subtracts afterward can differ by a few days.

Check too whether consecutive terms are [added up](#adding-up-consecutive-terms) into one sentence.
Unless you say so, they aren't. That can move a date by months or years, and change which offer is
shorter.

## Running it

    stet build -o tmp/release-dates
    tmp/release-dates examples/burglary.txt
    tmp/release-dates examples/burglary.txt --every month    # fuller calendars; or --every day

The report begins:

    RELEASE DATES, for sentencing on Mon Mar 1, 2027

      Offer        Earliest          Latest            Days after sentencing  Combinations
      Prison       Sat Jul 22, 2028  Sat Mar 31, 2029             509 to 761         3,312
      County jail  Fri Jun 2, 2028   Tue Aug 22, 2028             459 to 540           264

With no file it reads standard input. It exits with 1 for a mistake in the case, 2 for a wrong option
or a file that can't be read, and 3 if the report couldn't be written.

## The case file

Start from [examples/burglary.txt](examples/burglary.txt). The `sentencing:` line comes first. Lines
above the first `offer:` apply to every offer, and lines under one apply to it alone. A line that
begins with `#` is a comment. Any other line has one colon, apart from those inside a docket or
statute number, as in `term Violation in 1:24-cr-7: 90 days`. A length or a date may follow such a
number as a separate word, as in `offer: Plea to R.S. 14:67 2 years`. One that begins straight after a
name's colon, as in `Count 1:2 years`, is refused as a slip.

| Line | What it means |
|-|-|
| `sentencing: 2027-03-01` | Day 1 of the sentence. |
| `served: 2026-10-12 to 2027-02-28` | Time already served, including both dates. A lone date is refused, so a single day is `2026-10-12 to 2026-10-12`. `served: 140 days` works too, but only dates can be checked for overlaps. |
| `disputed hospital stay: 21 days` | The same, but dates or a single number are tested as all or none. |
| `good time: 10 to 15 days per 30` | Credit for days in custody, posted as it adds up. Add `, in blocks` if it's only posted when each 30 days are complete. |
| `program GED: wait 30 to 90 days, takes 120 days, earns 0 or 60 days` | The wait runs from sentencing. The credit is posted on the program's last day, if the client is still in custody. |
| `loss write-up: 0 or 30 days, on day 200` | Takes away earned credit that's in hand on that day, and no more. |
| `time served earns good time: yes` | Or `no`, or `unsure`, which tests both. It's `unsure` if left out. |
| `leftover credit carries over: no` | Whether credit that one term didn't use goes to the next consecutive one. The answers are the same. |
| `consecutive terms are added up: yes` | Or `no`, or `unsure`. It's `no` if left out. See [below](#adding-up-consecutive-terms). |
| `weekend release moves to Friday: yes` | Or `no`. It's `no` if left out. See [below](#weekend-releases). |
| `offer: Prison` | Begins an offer. There can be any number. |
| `term Burglary: 2 years 6 months` | A term that runs from the first day. Add `, minimum 18 months` or `, minimum 85%` for time that credit can't cut. |
| `with Trespass: 90 days` | A term that runs together with the one above it, as one sentence. Credit can be lost until both have ended. With two `term` lines, each ends by itself, which can be sooner. |
| `then Escape: 1 year` | A term that begins when the one above it, and any that run `with` that, have ended. |

A `then` is refused if any earlier `term` line of its offer, apart from the latest, has no `then` of
its own, since it could be meant to follow that one too. If it follows both terms, join them by `with`.
Otherwise, list the terms that have a `then` first.

`served` and `disputed` lines are days in custody, so one is refused if its name contains "good time"
or "good-time", ignoring the case of A to Z. Enter such days as credit instead:

    program Disputed good time: wait 0 days, takes 1 day, earns 0 or 60 days

Only those two spellings are caught. Under any other name, such as `disputed jail credit`, the days
are still custody, and count toward a minimum.

Among the lines that apply to an offer, which are its own and those above the offers, no two
`program` lines may have the same name. Nor may two `loss` lines, two `served` lines or two `disputed`
lines, unless both give dates. Use different names if both should count. Names that differ only in
the case of A to Z are the same, and so are two missing names. A name may be used under each of
several offers, by lines of different kinds, or by several terms.

If one offer has a `good time` line, they all need one. A line at the foot of the file is under the
last offer, so put it above the offers, or write `good time: 0 days per 30` under an offer that earns
none. A case may also have no good time at all.

Six invisible characters that pasted text can hold are read as if they weren't there, anywhere in the
file, so names are compared and printed without them. They're U+200B, U+200C, U+200D, U+2060, U+FEFF
and U+00AD.

Days served, disputed, earned, lost or spent on a program, and the day of a loss, can each be `30`,
`0 or 30`, `0 to 90` or `0 to 90 by 15`. A case may have 250 million combinations over all its offers.

Offers are compared under the same values for the lines above the first offer, and under every
pairing of the values that are each one's own. NOTES.md has the other rules for counting days.

## Adding up consecutive terms

With `no`, a consecutive term and its minimum are measured from the day after the term before it
really ends. Many offices add the terms into one sentence before applying credit. At 15 days per 30,
66 months is 120 days shorter than 3 years followed by a mandatory 2 years, but where terms are added
up, it's 123 days longer.

Put `consecutive terms are added up:` once above the offers, or once under an offer, since a prison
and a jail may differ. A second line for the same offer is refused. If one offer has its own line,
every offer with a `then` needs one.

With `yes`, a `term` line and the `then` and `with` lines that follow it are one sentence, which begins
on the backdated first day. Another `term` line begins another sentence, and one with no `then` is
worked as it is with `no`.

- **Length.** There's a running total of months and of days, always measured from the first day,
  months first. A term's days are those that it adds to that total, so from August 31, 6 months then
  6 months is exactly 12 months. Of terms joined by `with`, only the one that adds most goes into the
  total, and on a tie the one with more months.
- **Minimum.** One that's a length has the days that it would add in its term's place. A percentage is
  of its term's days, rounded up. The sentence's minimum is the sum of these, counting only the
  longest among terms joined by `with`. If that's longer than the sentence, the minimum wins.
- **Credit.** It all goes toward the whole sentence, whenever it's earned, and can be lost through the
  last day. Good time is counted without a break, and carry-over has no effect.

The calendar for such a sentence has one table, headed by the totals and each term's own days:

    Added up: 1,827 days from Mon Mar 1, 2027, with a minimum of 731
      Burglary: 1,096 days
      with Trespass: 90 days
      then Weapon: 731 days, with a minimum of 731

`unsure` tests both, as the assumption "Consecutive terms are added up", which doubles the
combinations. Above the offers, they're compared under the same answer. Under an offer, it's that
offer's own. It's left out if no offer that it applies to has a `then`, and the question on carry-over
is left out if every offer with a `then` has `yes`.

## Weekend releases

Many jails and prisons release nobody at the weekend. If yours lets the client go on the Friday
before, put `weekend release moves to Friday: yes` once above the offers. It covers them all. A second
line, a line under an offer, and any answer but `yes` or `no` are refused, and that includes `unsure`.

Each combination's release is worked out as usual. A Saturday or a Sunday then moves to the Friday
before, and the days skipped are weekend credit. Only the release moves, and not the end of a term
while another is still to be served. Holidays make no difference. The date stays where it is if:

- that Friday is before the day of sentencing, or
- **a minimum runs through the Saturday or the Sunday,** on any of the offer's terms. No credit cuts a
  minimum, and that includes weekend credit. So a term with `minimum 100%` can still end at a weekend,
  and if your jail would release on Friday even then, the date is a day or two late.

The range, the comparisons, the ranking and each calendar's heading all go by the moved dates, so two
offers that were a day or two apart may now tie. A calendar's tables and sums run through the old last
day, and are followed by the move:

    Release moves from Sun May 30, 2027 to Fri May 28, 2027, for 2 days of weekend credit.

## Speed

[examples/dozen-questions.txt](examples/dozen-questions.txt) has 117 million combinations for each of
two offers. On four cores with AVX-512 it takes about 15 ms and 12 MB, because no work is done twice:

- Combinations that must walk alike are merged, such as those that differ only in the day of a loss
  of nothing, or in when a program ends, if no term can end and no loss can run short in between.
- The days on which nothing happens but good time are walked a day at a time, once for each rate.
- Each SIMD lane then steps through one combination, from one posting or end of a term to the next,
  and reads the days between from that shared walk. A core has 64 lanes.

Other cases gain far less from that, and the limit on combinations is no limit on time or memory.
These were measured on four cores, where times vary by a factor of two. They're examples, and not
upper bounds. slow/heaviest.sh runs the three that are starred.

| Case | Combinations | Time | Memory |
|-|-:|-:|-:|
| The largest in test/largest.sh | 250 million | 0.5 s | 0.6 GB |
| Little can be merged, and all the ranges are above the first offer* | 242 million | 1 to 2 s | 2.4 GB |
| The same, with a release that's over 179 years away* | 246 million | 1 to 2 s | 5 GB |
| `served` and `disputed` are both 0 to 9,999 days* | 100 million | 13 to 18 s | 2 GB |
| Both are 0 to 15,800 days | 250 million | 35 s | 4.3 GB |
| 10,000 rates of good time, and two offers | 20,000 | 0.1 s | under 20 MB |
| 3.65 million rates | 3.65 million | 10 s | 2.9 GB |

The slowest have wide ranges that are added together, such as two lines of time served, or a
program's wait and its length. Taking those in steps, as in `0 to 9999 by 30 days`, avoids that.
Credit in the millions of years, or losses of over 10,000 years, are walked by the plain version,
which is thousands of times slower. So are thousands of added-up minimums, if their sum changes by
over 44 years with the time served.

A case that's `unsure` about adding up takes about as long, and as much memory, as its two answers
together.

## What's proved, and what's tested

[src/rulebook.stet](src/rulebook.stet) states the rules for counting days, one day at a time, and
`Offer.delay` in src/offers.stet applies them to each combination. The proofs show that the program
follows those rules. Whether they're the rules that you meant is for you to read.

The proofs begin once the case file has been read, and stop before the report is worded. They cover
any run that prints a report, and don't show that a run ends, or has enough memory.

**Proved** of the range and the comparisons (`run` in src/survey.stet), whether or not terms are added
up or weekend releases move:
- No combination gives a date before an offer's earliest or after its latest.
- An offer is called shorter only if it ends sooner under every tested assumption, and "never longer"
  only if it never ends later. The gap between two offers is always within the days that are given.
  This relies on the check, below, that like is compared with like.
- The shortcuts under [Speed](#speed) change no date: each combination gets the one that a day-by-day
  count would give it.

**Proved** of every date, before any move to Friday (src/walk.stet). Here, terms joined by `with` count
as one term, with the longest of their lengths and the longest of their minimums. Terms that are added
up count as one too, with their totals. Custody includes the time already served.
- Each consecutive term begins just where the one before it ended, so no day in custody goes toward
  two of them. Together they use no more credit than the entered rate and programs give.
- Every minimum is served in days of custody, and the rest of every term in custody or credit.
- Whatever credit is lost, nobody is held past the full term, or past a minimum that outlasts it.
- The client gets all the credit that is due: a term ends on the first day that its minimum is served
  and its credit covers the rest, and no more is lost than was entered.
- Months and years are counted by the real length of each month, leap days included.

**Proved** of terms that are added up, whether or not weekend releases move (src/proofs/totals.stet):
- Consecutive terms with no minimums and no `with` end just when one term of their total length would.
- Nobody is released before the sum of the minimums has been served.
- That sum leaves out no consecutive term's minimum. This is proved with each month taken as only 28
  days. The exact days are the rulebook's.

**Proved** of the move to Friday (src/proofs/weekends.stet):
- It never makes a date later, more than two days earlier, or earlier than sentencing. With `no`,
  nothing moves.
- It never brings a release before the last day of a minimum, on any of the offer's terms.

**Proved** of reading the case file (`parse` in src/case_file.stet):
- A case is accepted only if all of its offers have a rate of good time, which may be 0, or none has.
- If any offer says whether its terms are added up, so does each that has a `then`.
- In every offer, as it's been read, each `term` that has a `then` comes before any that has none.
  Keeping the terms in the order typed, and joining each `then` and `with` to the right one, is only
  tested.
- Once its three numbers have been read, a range like `0 to 90 by 15` has just the values that it names.

**Checked on every run,** which stops with no report if a check fails:
- The earliest and latest dates, and those behind the least and the greatest gap between two offers,
  are counted again a day at a time. So those dates and gaps can really happen, and an offer that's
  always shorter is called so.
- Like is compared with like: both offers get the same values for the lines above the first offer.
- The case, and the way that its combinations were merged, have the shape that the proofs need.

**Only tested:**
- The rest of reading the case file. That includes giving each offer the terms, numbers and answers that
  were typed for it, refusing a repeated name or rule, refusing time served that's named for good time,
  ignoring invisible characters, and leaving out a yes-or-no question that can't change any date.
- That dates of time served are refused if they overlap. The proofs take the total of the days served
  as given, so a stay that's entered twice, once as a number of days under another name, counts twice.
- How far each assumption moves the date, their ranking, and which combination is shown when several
  give the same date. On drawn cases, these are compared with a plain version that takes no shortcuts.
- The report itself: writing out each date, putting the right offer's name to each verdict, the count
  of combinations, and the rows of the worked calendars.
- That a valid case gets a report, and isn't refused or stopped by a check.
- That the rulebook means what this page says, as in which releases move to Friday. Dates are compared
  with those of a separate model that has its own calendar.
