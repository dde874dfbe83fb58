RELEASE DATES, for sentencing on Mon Mar 1, 2027

  Offer      Earliest          Latest            Days after sentencing  Combinations
  Prison     Tue Nov 30, 2027  Thu Jan 6, 2028              274 to 311             4
  Jail       Wed Dec 1, 2027   Sat Dec 4, 2027              275 to 278             2
  One count  Sun Apr 16, 2028  Tue May 23, 2028             412 to 449             2

  These follow from the rules as entered, and cover only the values that were tested.

HOW THE OFFERS COMPARE

  Between "Prison" and "Jail", it depends on the assumptions.
  "Prison" can end up to 1 day sooner, and "Jail" up to 33 days sooner.

                                           Best for Prison   Best for Jail
  Credit lost for write-up                 0 days            60 days
  Consecutive terms are added up (Prison)  yes               yes
  Release under Prison                     Tue Nov 30, 2027  Thu Jan 6, 2028
  Release under Jail                       Wed Dec 1, 2027   Sat Dec 4, 2027

  "Prison" is shorter than "One count" under every tested assumption, by 137 to 171 days.

  "Jail" is shorter than "One count" under every tested assumption, by 137 to 171 days.

WHAT MATTERS MOST for "Prison"

  Assumption                      Tested        Alone, it moves the date by
  Credit lost for write-up        0 or 60 days  up to 37 days
  Consecutive terms are added up  yes or no     up to 33 days

WHAT MATTERS MOST for "Jail"

  Assumption                Tested        Alone, it moves the date by
  Credit lost for write-up  0 or 60 days  up to 3 days

WHAT MATTERS MOST for "One count"

  Assumption                Tested        Alone, it moves the date by
  Credit lost for write-up  0 or 60 days  up to 37 days

WORKED CALENDARS

  "Served" is the days in custody on these terms, and "Credit" is earned credit in hand.
  "To go" is the days that would be left if no more credit were earned or lost.

EARLIEST RELEASE for "Prison": Tue Nov 30, 2027

  One way to get this date:

  Credit lost for write-up        0 days
  Consecutive terms are added up  yes

  Added up: 366 days from Mon Mar 1, 2027
    Theft: 184 days
    then Forgery: 182 days

  End of            Served  Credit  To go
  Mon Mar 1, 2027        1       0    365  Sentencing
  Tue Nov 30, 2027     275      91      0  Last day

  366 days = 275 in custody + 91 of credit
  Credit: 91 good time + 0 from programs - 0 lost = 91 used + 0 unused

LATEST RELEASE for "Prison": Thu Jan 6, 2028

  One way to get this date:

  Credit lost for write-up        60 days
  Consecutive terms are added up  yes

  Added up: 366 days from Mon Mar 1, 2027
    Theft: 184 days
    then Forgery: 182 days

  End of            Served  Credit  To go
  Mon Mar 1, 2027        1       0    365  Sentencing
  Wed Jul 28, 2027     150       0    216  Loses 50 days for write-up, all that's in hand
  Fri Dec 31, 2027     306      52      8
  Thu Jan 6, 2028      312      54      0  Last day

  366 days = 312 in custody + 54 of credit
  Credit: 104 good time + 0 from programs - 50 lost = 54 used + 0 unused

EARLIEST RELEASE for "Jail": Wed Dec 1, 2027

  One way to get this date:

  Credit lost for write-up  0 days

  Theft: 184 days from Mon Mar 1, 2027

  End of            Served  Credit  To go
  Mon Mar 1, 2027        1       0    183  Sentencing
  Fri Jul 16, 2027     138      46      0  Last day

  184 days = 138 in custody + 46 of credit
  Credit: 46 good time + 0 from programs - 0 lost = 46 used + 0 unused

  Then:
  Forgery: 184 days from Sat Jul 17, 2027

  End of            Served  Credit  To go
  Sat Jul 17, 2027       1       0    183
  Wed Dec 1, 2027      138      46      0  Last day

  184 days = 138 in custody + 46 of credit
  Credit: 46 good time + 0 from programs - 0 lost = 46 used + 0 unused

LATEST RELEASE for "Jail": Sat Dec 4, 2027

  One way to get this date:

  Credit lost for write-up  60 days

  Theft: 184 days from Mon Mar 1, 2027

  End of            Served  Credit  To go
  Mon Mar 1, 2027        1       0    183  Sentencing
  Fri Jul 16, 2027     138      46      0  Last day

  184 days = 138 in custody + 46 of credit
  Credit: 46 good time + 0 from programs - 0 lost = 46 used + 0 unused

  Then:
  Forgery: 184 days from Sat Jul 17, 2027

  End of            Served  Credit  To go
  Sat Jul 17, 2027       1       0    183
  Wed Jul 28, 2027      12       0    172  Loses 4 days for write-up, all that's in hand
  Sat Dec 4, 2027      141      43      0  Last day

  184 days = 141 in custody + 43 of credit
  Credit: 47 good time + 0 from programs - 4 lost = 43 used + 0 unused

EARLIEST RELEASE for "One count": Sun Apr 16, 2028

  One way to get this date:

  Credit lost for write-up  0 days

  Theft: 550 days from Mon Mar 1, 2027

  End of            Served  Credit  To go
  Mon Mar 1, 2027        1       0    549  Sentencing
  Fri Dec 31, 2027     306     102    142
  Sun Apr 16, 2028     413     137      0  Last day

  550 days = 413 in custody + 137 of credit
  Credit: 137 good time + 0 from programs - 0 lost = 137 used + 0 unused

LATEST RELEASE for "One count": Tue May 23, 2028

  One way to get this date:

  Credit lost for write-up  60 days

  Theft: 550 days from Mon Mar 1, 2027

  End of            Served  Credit  To go
  Mon Mar 1, 2027        1       0    549  Sentencing
  Wed Jul 28, 2027     150       0    400  Loses 50 days for write-up, all that's in hand
  Fri Dec 31, 2027     306      52    192
  Tue May 23, 2028     450     100      0  Last day

  550 days = 450 in custody + 100 of credit
  Credit: 150 good time + 0 from programs - 50 lost = 100 used + 0 unused
