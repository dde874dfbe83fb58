# Reviews

Nothing below is still open. Bug 2 is fixed, and for bug 1 the rule in NOTES.md has changed. The cases
in questions 8 to 10 are now refused, and the owner settled the other questions as the program stands.

## 2027-01-09, at 33faf6a

No wrong range, verdict, ranking or sum was found, and no panic. There are two small bugs, neither of
which changes a date. Every case below begins with `sentencing: 2027-03-01`.

### What was tried
- 12,479 drawn cases, with 749 million combinations in all and up to 3.9 million in one, against a
  brute-force model written for this review. They mixed every kind of line, with terms added up and
  weekends moved. The ranges, verdicts, gaps, rankings, combinations shown and weekend moves all
  agreed, and each calendar's sums added up. The model breaks ties in the order that bug 1 describes.
- The 23 given cases, which all pass.
- Statute numbers, names that look alike, stray colons, other line endings and encodings, the weekend
  line's refusals, the years 0 and 9999, and the largest numbers that are allowed.
- A file cut short at every byte, a file given twice over, a link, a folder, a full disk, and the
  report piped back in.
- Heavy cases: 26 uncertain losses, 300 offers, 300 consecutive terms, 7,000 years with `--every day`,
  and several near the limit on combinations. All but the one in question 7 took 14 s or less.

### Bugs
1. **A tie isn't broken in the order that the lines were entered.**

       good time: 30 days per 30
       served: 100 days
       disputed hospital: 100 days
       time served earns good time: unsure
       offer: A
       term Theft: 200 days

   Three combinations give the earliest date, Mon Mar 1, 2027. NOTES.md says that the calendar shows
   "the one with the lowest values, in the order that they were entered", which is 0 disputed days and
   `yes`. The program shows `no` and 100 disputed days, as if the yes-or-no line had come first. The
   calendar is right for the values that it shows.

2. **A name is refused if a length follows its statute number.**

       offer: Plea to R.S. 14:67 2 years
       term Theft: 2 years

   README.md allows a colon inside a statute number, so this should report Wed Feb 28, 2029, as it does
   with a comma after `14:67`. It exits with 1, and says "line 2: a line takes one colon, apart from any
   inside a number like 1:24-cr-7", which is a rule that the line keeps.

### For the owner to decide
These are deliberate, or no rule forbids them, but each could hurt a user. None gets a warning in the
report.

1. **Should a weekend release stay put when a minimum runs through it?** This is the open question in
   NOTES.md, and it can change a verdict. With `weekend release moves to Friday: yes`, an offer of
   `90 days, minimum 100%` ends on Sat May 29, 2027, and one of `91 days` on Fri May 28. So the 91 days
   are called "shorter under every tested assumption". By the ticket's words both end on the Friday,
   but SPEC.md lets no credit cut a minimum. The report doesn't say why the Saturday stayed.
2. **Should time served under only some offers be refused, as good time is?** With offer A of 12
   months, offer B of 15 months, and `served: 140 days` at the foot of the file, only B gets the days.
   It's called shorter by 49 days.
3. **Should the same thing be able to count twice?** Each of these does:
   - `served: 2026-10-12 to 2027-02-28` and `served jail: 140 days`, for the same stay. A term of 3
     years ends 140 days early.
   - A program that's repeated under a name that only looks the same: `Men's` and `Men’s`, `Café` with
     its accent encoded in two ways, or `GED` with and without U+FE0F, U+034F or U+2063 after it. If it
     earns 90 days, the term ends 90 days early.
   - `then Escape: 1 year`, pasted twice, which adds two years.
4. **Should these slips be refused?** The calendar's heading shows how each was read.
   - `term T: 1 year 6 years`, meant as 6 months, is 7 years.
   - `term Theft 3 years, then Escape: 1 year` is one term of a year, with a long name. So is
     `term Theft:2.5 years then Escape: 1 year`.
5. **Should the report say that time already served counted toward a minimum?** With `served: 300 days`,
   `1 year, minimum 100%` ends 64 days after sentencing. Only README.md and NOTES.md give that rule.
6. **Should `with` and a second `term` line give different dates for the same concurrent terms?** Take
   `good time: 15 days per 30`, `loss w: 120 days, on day 280`, and terms of `1 year` and
   `300 days, minimum 100%`. As two `term` lines they're called shorter, by 24 days, than with `with`.
7. **Should a case that needs a great deal of memory be refused?** One term of 50 years, with
   `good time: 15 days per 30` and `loss w: 0 to 13000 days, on day 1 to 18250`, took 88 s and 16 GB,
   which is three times the most memory in README.md's table. A likelier loss, of 0 to 365 days on day
   1 to 3650 of ten years, took under a second.

## 2027-01-09, a second review, at 76d7e29

No new bug was found, and no panic. The code hasn't changed, so the two bugs and seven questions above
stand. This review looked where that one didn't. Every case below begins with `sentencing: 2027-03-01`.

### What was tried
- 27,151 drawn cases against a new brute-force model that writes the whole report. Every word agreed,
  including each calendar row under `--every year`, `month` and `day`, and 4,143 reports with the table
  for "it depends". They ran on one to four cores, with sentencing at the ends of months and around
  1900, 2000, 2100 and 2400. Some had terms of centuries, or the huge credits and losses that go to the
  plain version. The yes-or-no lines came first, so bug 1 above couldn't show.
- 77,904 cases with extreme numbers, swapped words, or dates at either end of the calendar. Each got a
  report or a plain refusal. Their dates weren't checked.
- 670 large cases with believable values, for time and memory. The worst took 11 s and 2.1 GB. In 131
  more, `unsure` about adding up cost at most half a second and 0.3 GB over its two answers together.
- 40 offers, 240 programs, and 51 consecutive terms with 40 programs, which took 17 s or less. A loss of
  0 to 3650 days on day 1 to 7300 took 19 s and 2.8 GB. slow/heaviest.sh passes.
- Wrong and repeated options, odd file names, closed input and output, more forms of statute number,
  and ordinary phrases that begin with a keyword.

### For the owner to decide
As above, no rule forbids these, but each could hurt a user, and none gets a warning. The numbers go on
from that list.

8. **Should a `then` after a second `term` line be allowed to add nothing?** With `term Burglary: 3 years`,
   `term Trespass: 1 year` and `then Escape: 1 year`, the release is Thu Feb 28, 2030, as it is for the
   burglary alone. The escape follows only the trespass, as README.md says. A lawyer who lists two
   concurrent counts and then a consecutive one probably means Fri Feb 28, 2031, which `with Trespass`
   gives. Side by side, the first is called shorter by 365 days.
9. **Should there be a way to enter disputed credit?** `disputed good time: 60 days` is accepted, but
   as days in custody, so it counts toward a minimum. With it, `1 year, minimum 100%` can end on Thu
   Dec 30, 2027, which is 61 days before the minimum would be served.
10. **Should a lone date of time served be refused?** `served since: 2026-10-12`, or just
    `served: 2026-10-12`, is one day. A term of a year then ends on Sun Feb 27, 2028, and not on Mon
    Oct 11, 2027. The calendar says "1 day", but neither README.md nor NOTES.md mentions a lone date.
11. **Should lines that land under the wrong offer be caught?** Question 2 isn't only about `served`.
    - With offer A of 12 months and offer B of 14, a line at the foot of the file,
      `program GED: wait 0 days, takes 90 days, earns 90 days`, gets B called shorter by 29 days.
    - If B is set aside by writing `# offer: B`, its term joins A, which then ends 61 days later.
12. **Should there be a way to say that all credit is lost?** A user has to make up a large number. Take
    `served: 140 days`, `good time: 10 to 15 days per 30`, a term of 10 years, and four losses of
    `0 or 999999 days, on day 1 to 3650 by 120`. That took 167 s, and with 99999 it took 0.1 s for the
    same range. README.md does say that losses of over 10,000 years are slow, but not that it's their
    sum that counts.
13. **Should the report say when it leaves out an `unsure`?** With `served: 140 days`,
    `time served earns good time: unsure` and the `good time` line forgotten, it says "Nothing was
    entered as uncertain", and never that no good time was counted.
