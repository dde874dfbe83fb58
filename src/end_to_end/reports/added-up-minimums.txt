RELEASE DATES, for sentencing on Sat May 1, 2027

  Offer        Earliest          Latest            Days after sentencing  Combinations
  Four counts  Mon Jan 17, 2028  Mon Jan 17, 2028             261 to 261             1

  These follow from the rules as entered, and cover only the values that were tested.

WHAT MATTERS MOST for "Four counts"

  Nothing was entered as uncertain.

WORKED CALENDARS

  "Served" is the days in custody on these terms, and "Credit" is earned credit in hand.
  "To go" is the days that would be left if no more credit were earned or lost.

ONLY RELEASE for "Four counts": Mon Jan 17, 2028

  Added up: 335 days from Thu Apr 1, 2027, with a minimum of 292
    Trespass: 30 days, with a minimum of 15
    with Mischief: 30 days, with a minimum of 20
    then Theft: 31 days, with a minimum of 27
    then Escape: 274 days, with a minimum of 245

  End of            Served  Credit  To go
  Thu Apr 1, 2027        1       1    333  Backdated for 30 days already served
  Sat May 1, 2027       31      31    273  Sentencing
  Fri Dec 31, 2027     275     275     17
  Mon Jan 17, 2028     292     292      0  Minimum served. Last day

  335 days = 292 in custody + 43 of credit
  Credit: 292 good time + 0 from programs - 0 lost = 43 used + 249 unused

  At the same time, from the first day:

  Violation: 90 days from Thu Apr 1, 2027

  End of            Served  Credit  To go
  Thu Apr 1, 2027        1       1     88  Backdated for 30 days already served
  Sat May 1, 2027       31      31     28  Sentencing
  Sat May 15, 2027      45      45      0  Last day

  90 days = 45 in custody + 45 of credit
  Credit: 45 good time + 0 from programs - 0 lost = 45 used + 0 unused
