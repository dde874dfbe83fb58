# release-dates

This command shows a public defender what each plea offer would mean in actual days. You write the
terms, the time already served and the local credit rules in a short text file, with a range wherever
you aren't sure. It finds the date that a day-by-day count gives for every combination of those
values. Then it prints the earliest and latest release under each offer, whether one offer is always
shorter, and which assumptions matter most.

It knows no jurisdiction's law, so the dates are only as good as the rules that you enter. Read about
[the rules that are built in](#rules-that-are-built-in) before you give a client a date.

## A first case

The file [examples/two-offers.txt](examples/two-offers.txt) compares 9 months in jail with a year in
prison. The lawyer isn't sure how much good time the prison gives, so she enters a range.

    # Two offers in a made-up case.
    sentencing: 2027-03-01
    served: 2027-01-15 to 2027-02-28
    time served earns good time: yes

    offer: Jail
    term Theft: 9 months
    good time: 5 days per 30

    offer: Prison
    term Burglary: 1 year, minimum 6 months
    good time: 10 to 15 days per 30

From the top of this project, build the program with Stet, and run it on that file:

    stet build -o tmp/release-dates
    tmp/release-dates examples/two-offers.txt

The second command prints this report:

    RELEASE DATES, for sentencing on Mon Mar 1, 2027

      Offer   Earliest          Latest            Days after sentencing  Combinations
      Jail    Sun Sep 5, 2027   Sun Sep 5, 2027              188 to 188             1
      Prison  Wed Sep 15, 2027  Fri Oct 15, 2027             198 to 228             6

      These follow from the rules as entered, and cover only the values that were tested.

    HOW THE OFFERS COMPARE

      "Jail" is shorter than "Prison" under every tested assumption, by 10 to 40 days.

    WHAT MATTERS MOST for "Jail"

      Nothing was entered as uncertain.

    WHAT MATTERS MOST for "Prison"

      Assumption             Tested         Alone, it moves the date by
      Good time per 30 days  10 to 15 days  up to 30 days

    WORKED CALENDARS

      "Served" is the days in custody on these terms, and "Credit" is earned credit in hand.
      "To go" is the days that would be left if no more credit were earned or lost.

    ONLY RELEASE for "Jail": Sun Sep 5, 2027

      Theft: 273 days from Fri Jan 15, 2027

      End of            Served  Credit  To go
      Fri Jan 15, 2027       1       0    272  Backdated for 45 days already served
      Mon Mar 1, 2027       46       7    220  Sentencing
      Sun Sep 5, 2027      234      39      0  Last day

      273 days = 234 in custody + 39 of credit
      Credit: 39 good time + 0 from programs - 0 lost = 39 used + 0 unused

    EARLIEST RELEASE for "Prison": Wed Sep 15, 2027

      One way to get this date:

      Good time per 30 days  15 days

      Burglary: 365 days from Fri Jan 15, 2027, with a minimum of 181

      End of            Served  Credit  To go
      Fri Jan 15, 2027       1       0    364  Backdated for 45 days already served
      Mon Mar 1, 2027       46      23    296  Sentencing
      Wed Jul 14, 2027     181      90     94  Minimum served
      Wed Sep 15, 2027     244     122      0  Last day

      365 days = 244 in custody + 121 of credit
      Credit: 122 good time + 0 from programs - 0 lost = 121 used + 1 unused

    LATEST RELEASE for "Prison": Fri Oct 15, 2027

      One way to get this date:

      Good time per 30 days  10 days

      Burglary: 365 days from Fri Jan 15, 2027, with a minimum of 181

      End of            Served  Credit  To go
      Fri Jan 15, 2027       1       0    364  Backdated for 45 days already served
      Mon Mar 1, 2027       46      15    304  Sentencing
      Wed Jul 14, 2027     181      60    124  Minimum served
      Fri Oct 15, 2027     274      91      0  Last day

      365 days = 274 in custody + 91 of credit
      Credit: 91 good time + 0 from programs - 0 lost = 91 used + 0 unused

A release date is the last day in custody, or the day of sentencing if nothing is left to serve. One
offer is called shorter only if it ends sooner under every tested assumption. If the two sometimes tie,
it's called "never longer", and if each can end sooner, the report shows what favors each.

The worked calendars let you check a date by hand. They have a row for each day on which something
happens, and for the end of each year. Add `--every month` or `--every day` for more rows.

With no file, the command reads standard input. It exits with 1 for a mistake in the case, with 2 for a
wrong option or a file that can't be read, and with 3 if the report couldn't be written.

## Rules that are built in

Check each of these against your jurisdiction's rules.

- **Time already served counts toward a minimum.** If yours has to be served after sentencing, the
  dates can be too early unless you lengthen that minimum.
- **Time already served backdates the sentence,** and months and years are measured from there. An
  office that measures from sentencing and subtracts afterward can differ by a few days.
- **Consecutive terms aren't [added up](#adding-up-consecutive-terms) into one sentence,** unless you
  say so. That can move a date by months or years, and change which offer is shorter.
- **A [weekend release](#weekend-releases) stays where it is,** unless you say that it moves to Friday.
  Even then, it stays if a minimum runs through the weekend.

[NOTES.md](NOTES.md) has the finer rules, such as how months are counted and days are rounded.

## Writing a case file

The `sentencing:` line comes first, and gives day 1 of the sentence. Each `offer:` line begins an
offer, and there can be any number of them. Lines above the first offer apply to every offer, and
lines under one apply to it alone, so a line at the foot of the file belongs only to the last offer. A
line that begins with `#` is a comment. [examples/burglary.txt](examples/burglary.txt) is a fuller
case to start from.

### Terms

| Line | What it means |
|-|-|
| `term Burglary: 2 years 6 months` | This term runs from the first day. Add `, minimum 18 months` or `, minimum 85%` for time that credit can't cut. |
| `with Trespass: 90 days` | This term runs together with the one above it, as one sentence. Credit can be lost until both have ended. With two `term` lines, each ends by itself, which can be sooner. |
| `then Escape: 1 year` | This term begins when the one above it, and any that run `with` that, have ended. |

A `then` is refused if any earlier `term` line of its offer, apart from the latest, has no `then` of
its own, since it could be meant to follow that one too. If it follows both terms, join them by `with`.
Otherwise, list the terms that have a `then` first.

### Time already served

| Line | What it means |
|-|-|
| `served: 2026-10-12 to 2027-02-28` | The client was in custody on these days, including both dates. A lone date is refused, so a single day is `2026-10-12 to 2026-10-12`. `served: 140 days` works too, but only dates can be checked for overlaps. |
| `disputed hospital stay: 21 days` | These days may or may not count. Dates or a single number are tested as all or none. |

These lines are days in custody, so one is refused if its name contains "good time" or "good-time",
ignoring the case of A to Z. Enter such days as credit instead:

    program Disputed good time: wait 0 days, takes 1 day, earns 0 or 60 days

Only those two spellings are caught. Under any other name, such as `disputed jail credit`, the days
are still custody, and count toward a minimum.

### Credit

| Line | What it means |
|-|-|
| `good time: 10 to 15 days per 30` | Days in custody earn this credit, which is posted as it adds up. Add `, in blocks` if it's only posted when each 30 days are complete. |
| `program GED: wait 30 to 90 days, takes 120 days, earns 0 or 60 days` | The wait runs from sentencing. The credit is posted on the program's last day, if the client is still in custody. |
| `loss write-up: 0 or 30 days, on day 200` | This takes away earned credit that's in hand on that day, and no more. |

A case may have no good time at all, but if one offer has a `good time` line, they all need one. Put
it above the offers, or write `good time: 0 days per 30` under an offer that earns none.

### Yes-or-no rules

Each of these is given at most once for an offer. The answer `unsure` tests both `yes` and `no`.

| Line | What it decides | Answers | If left out | Where it goes |
|-|-|-|-|-|
| `time served earns good time: yes` | Days before sentencing earn good time too. | `yes`, `no`, `unsure` | `unsure` | Above the offers |
| `leftover credit carries over: yes` | Credit that one term didn't use goes to the next consecutive one. | `yes`, `no`, `unsure` | `unsure` | Above the offers |
| `consecutive terms are added up: yes` | They're [added up](#adding-up-consecutive-terms) into one sentence. | `yes`, `no`, `unsure` | `no` | Above the offers, or under each |
| `weekend release moves to Friday: yes` | A [weekend release](#weekend-releases) moves to the Friday before. | `yes`, `no` | `no` | Above the offers |

### Numbers that you aren't sure of

Days served, disputed, earned, lost or spent on a program, and the day of a loss, can each be `30`,
`0 or 30`, `0 to 90` or `0 to 90 by 15`. Offers are compared under the same values for the lines above
the first offer, and under every pairing of the values that are each one's own.

### Names

Among the lines that apply to an offer, which are its own and those above the offers, no two
`program` lines may have the same name. Nor may two `loss` lines, two `served` lines or two `disputed`
lines, unless both give dates. Use different names if both should count. Names that differ only in
the case of A to Z are the same, and so are two missing names. A name may be used under each of
several offers, by lines of different kinds, or by several terms.

A line has one colon, apart from those inside a docket or statute number, as in
`term Violation in 1:24-cr-7: 90 days`. A length or a date may follow such a number as a separate word,
as in `offer: Plea to R.S. 14:67 2 years`. One that begins straight after a name's colon, as in
`Count 1:2 years`, is refused as a slip.

Six invisible characters that pasted text can hold are read as if they weren't there, anywhere in the
file, so names are compared and printed without them. They're U+200B, U+200C, U+200D, U+2060, U+FEFF
and U+00AD.

## Adding up consecutive terms

Unless terms are added up, a consecutive term and its minimum are measured from the day after the term
before it really ends. But many offices add the terms into one sentence before applying credit. At 15
days per 30, 66 months is 120 days shorter than 3 years followed by a mandatory 2 years, but where terms
are added up, it's 123 days longer.

The line `consecutive terms are added up:` may go under an offer, since a prison and a jail may differ.
If one offer has its own line, even one with no `then`, every offer with a `then` needs one.

With `yes`, a `term` line and the `then` and `with` lines that follow it are one sentence, which begins
on the backdated first day. Another `term` line begins another sentence, and one with no `then` is
worked as it is with `no`.

- **Length.** There's a running total of months and of days, always measured from the first day,
  months first. A term's days are those that it adds to that total, so from August 31, 6 months then
  6 months is exactly 12 months. Of terms joined by `with`, only the one that adds most goes into the
  total, and on a tie the one with more months.
- **Minimum.** One that's a length has the days that it would add in its term's place. A percentage is
  of its term's days, rounded up. The sentence's minimum is the sum of these, counting only the
  longest among terms joined by `with`. If that's longer than the sentence, the minimum wins.
- **Credit.** It all goes toward the whole sentence, whenever it's earned, and can be lost through the
  last day. Good time is counted without a break, and carry-over has no effect.

The calendar for such a sentence has one table, headed by the totals and each term's own days:

    Added up: 1,827 days from Mon Mar 1, 2027, with a minimum of 731
      Burglary: 1,096 days
      with Trespass: 90 days
      then Weapon: 731 days, with a minimum of 731

`unsure` tests both, as the assumption "Consecutive terms are added up", which doubles the
combinations. Above the offers, they're compared under the same answer. Under an offer, it's that
offer's own. It's left out if no offer that it applies to has a `then`, and the question on carry-over
is left out if every offer with a `then` has `yes`.

## Weekend releases

Many jails and prisons release nobody at the weekend. If yours lets the client go on the Friday
before, put `weekend release moves to Friday: yes` above the offers.

Each combination's release is worked out as usual. A Saturday or a Sunday then moves to the Friday
before, and the days skipped are weekend credit. Only the release moves, and not the end of a term
while another is still to be served. Holidays make no difference. The date stays where it is if:

- that Friday is before the day of sentencing, or
- **a minimum runs through the Saturday or the Sunday,** on any of the offer's terms. No credit cuts a
  minimum, and that includes weekend credit. So a term with `minimum 100%` can still end at a weekend,
  and if your jail would release on Friday even then, the date is a day or two late.

The range, the comparisons, the ranking and each calendar's heading all go by the moved dates, so two
offers that were a day or two apart may now tie. A calendar's tables and sums run through the old last
day, and are followed by the move:

    Release moves from Sun May 30, 2027 to Fri May 28, 2027, for 2 days of weekend credit.

## Limits and speed

A case may have 250 million combinations over all its offers, and its dates have to fall in the years
0 to 9999.

[examples/dozen-questions.txt](examples/dozen-questions.txt) has 117 million combinations for each of
two offers. On four cores with AVX-512 it takes about 15 ms and 12 MB, because no work is done twice:

- Combinations that must walk alike are merged, such as those that differ only in the day of a loss
  of nothing, or in when a program ends, if no term can end and no loss can run short in between.
- The days on which nothing happens but good time are walked a day at a time, once for each rate.
- Each SIMD lane then steps through one combination, from one posting or end of a term to the next,
  and reads the days between from that shared walk. A core has 64 lanes.

Other cases gain far less from that, and the limit on combinations is no limit on time or memory.
These were measured on four cores, where times vary by a factor of two. They're examples, and not
upper bounds. slow/heaviest.sh runs the three that are starred.

| Case | Combinations | Time | Memory |
|-|-:|-:|-:|
| The largest in test/largest.sh | 250 million | 0.5 s | 0.6 GB |
| Little can be merged, and all the ranges are above the first offer* | 242 million | 1 to 2 s | 2.4 GB |
| The same, with a release that's over 179 years away* | 246 million | 1 to 2 s | 5 GB |
| `served` and `disputed` are both 0 to 9,999 days* | 100 million | 13 to 18 s | 2 GB |
| Both are 0 to 15,800 days | 250 million | 35 s | 4.3 GB |
| 10,000 rates of good time, and two offers | 20,000 | 0.1 s | under 20 MB |
| 3.65 million rates | 3.65 million | 10 s | 2.9 GB |

The slowest have wide ranges that are added together, such as two lines of time served, or a
program's wait and its length. Taking those in steps, as in `0 to 9999 by 30 days`, avoids that.
Credit in the millions of years, or losses that could add up to over 10,000 years, are walked by the
plain day-by-day version, which is thousands of times slower. So are thousands of added-up minimums, if
their sum changes by over 44 years with the time served.

A case that's `unsure` about adding up takes about as long, and as much memory, as its two answers
together.

## What's proved, and what's tested

What's proved has been checked by Stet's prover for every possible case, and what's tested has only been
tried on some cases. `stet prove --thorough` runs the proofs, and `stet test --thorough --scripts` runs
the tests.

[src/rulebook.stet](src/rulebook.stet) states the rules for counting days, one day at a time, and
`Offer.delay` in src/offers.stet applies them to each combination. The proofs show that the program
follows those rules. Whether they're the rules that you meant is for you to read.

The proofs begin once the case file has been read, and stop before the report is worded. They cover
any run that prints a report, and don't show that a run ends, or has enough memory.

**These are proved of the range and the comparisons** (`run` in src/survey.stet), whether or not terms
are added up or weekend releases move:
- No combination gives a date before an offer's earliest or after its latest.
- An offer is called shorter only if it ends sooner under every tested assumption, and "never longer"
  only if it never ends later. The gap between two offers is always within the days that are given.
  This relies on the check, below, that like is compared with like.
- The shortcuts under [Limits and speed](#limits-and-speed) change no date: each combination gets the one that a day-by-day
  count would give it.

**These are proved of every date,** before any move to Friday (src/walk.stet). Here, terms joined by
`with` count as one term, with the longest of their lengths and the longest of their minimums. Terms that
are added up count as one too, with their totals. Custody includes the time already served.
- Each consecutive term begins just where the one before it ended, so no day in custody goes toward
  two of them. Together they use no more credit than the entered rate and programs give.
- Every minimum is served in days of custody, and the rest of every term in custody or credit.
- Whatever credit is lost, nobody is held past the full term, or past a minimum that outlasts it.
- The client gets all the credit that is due: a term ends on the first day that its minimum is served
  and its credit covers the rest, and no more is lost than was entered.
- Months and years are counted by the real length of each month, leap days included.

**These are proved of terms that are added up,** whether or not weekend releases move
(src/proofs/totals.stet):
- Consecutive terms with no minimums and no `with` end just when one term of their total length would.
- Nobody is released before the sum of the minimums has been served.
- That sum leaves out no consecutive term's minimum. This is proved with each month taken as only 28
  days. The exact days are the rulebook's.

**These are proved of the move to Friday** (src/proofs/weekends.stet):
- It never makes a date later, more than two days earlier, or earlier than sentencing. With `no`,
  nothing moves.
- It never brings a release before the last day of a minimum, on any of the offer's terms.

**These are proved of reading the case file** (src/case_file.stet and src/phrases.stet):
- A case is accepted only if all of its offers have a rate of good time, which may be 0, or none has.
- If any offer says whether its terms are added up, so does each that has a `then`.
- In every offer, as it's been read, each `term` that has a `then` comes before any that has none.
  Keeping the terms in the order typed, and joining each `then` and `with` to the right one, is only
  tested.
- Once its three numbers have been read, a range like `0 to 90 by 15` has just the values that it names.

**These are checked on every run,** which stops with no report if a check fails:
- The earliest and latest dates, and those behind the least and the greatest gap between two offers,
  are counted again a day at a time. So those dates and gaps can really happen, and an offer that's
  always shorter is called so.
- Like is compared with like: both offers get the same values for the lines above the first offer.
- The case, and the way that its combinations were merged, have the shape that the proofs need.

**Everything else is only tested:**
- The rest of reading the case file is tested. That includes giving each offer the terms, numbers and
  answers that were typed for it, refusing a repeated name or rule, refusing time served that's named
  for good time, ignoring invisible characters, and leaving out a yes-or-no question that can't change
  any date.
- Tests check that dates of time served are refused if they overlap. The proofs take the total of the
  days served as given, so a stay that's entered twice, once as a number of days under another name,
  counts twice.
- How far each assumption moves the date, their ranking, and which combination is shown when several
  give the same date are compared, on made-up cases, with a plain version that takes no shortcuts.
- The report itself is tested. That covers writing out each date, putting the right offer's name to
  each verdict, the count of combinations, and the rows of the worked calendars.
- Tests check that a valid case gets a report, and isn't refused or stopped by a check.
- Tests check that the rulebook means what this page says, as in which releases move to Friday. They
  compare its dates with those of a separate model that has its own calendar.
