RELEASE DATES, for sentencing on Tue Aug 31, 2027

  Offer  Earliest          Latest            Days after sentencing  Combinations
  Split  Fri Jul 21, 2028  Fri Jul 21, 2028             325 to 325             1
  Whole  Fri Jul 21, 2028  Fri Jul 21, 2028             325 to 325             1

  These follow from the rules as entered, and cover only the values that were tested.

HOW THE OFFERS COMPARE

  "Split" and "Whole" end on the same day under every tested assumption.

WHAT MATTERS MOST for "Split"

  Nothing was entered as uncertain.

WHAT MATTERS MOST for "Whole"

  Nothing was entered as uncertain.

WORKED CALENDARS

  "Served" is the days in custody on these terms, and "Credit" is earned credit in hand.
  "To go" is the days that would be left if no more credit were earned or lost.

ONLY RELEASE for "Split": Fri Jul 21, 2028

  Added up: 376 days from Tue Aug 31, 2027
    Trespass: 10 days
    then Theft: 183 days
    then Forgery: 183 days

  End of            Served  Credit  To go
  Tue Aug 31, 2027       1       0    375  Sentencing
  Fri Dec 31, 2027     123      20    233
  Fri Jul 21, 2028     326      50      0  Last day

  376 days = 326 in custody + 50 of credit
  Credit: 50 good time + 0 from programs - 0 lost = 50 used + 0 unused

ONLY RELEASE for "Whole": Fri Jul 21, 2028

  Theft: 376 days from Tue Aug 31, 2027

  End of            Served  Credit  To go
  Tue Aug 31, 2027       1       0    375  Sentencing
  Fri Dec 31, 2027     123      20    233
  Fri Jul 21, 2028     326      50      0  Last day

  376 days = 326 in custody + 50 of credit
  Credit: 50 good time + 0 from programs - 0 lost = 50 used + 0 unused
