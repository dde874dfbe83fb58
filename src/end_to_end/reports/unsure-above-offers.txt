RELEASE DATES, for sentencing on Mon Mar 1, 2027

  Offer  Earliest          Latest            Days after sentencing  Combinations
  A      Tue Nov 9, 2027   Tue Dec 28, 2027             253 to 302             8
  B      Sat Dec 11, 2027  Sat Dec 18, 2027             285 to 292             8

  These follow from the rules as entered, and cover only the values that were tested.

HOW THE OFFERS COMPARE

  Between "A" and "B", it depends on the assumptions.
  "A" can end up to 32 days sooner, and "B" up to 17 days sooner.

                                  Best for A        Best for B
  Leftover credit carries over    yes               no
  Disputed days, jail             0 days            7 days
  Consecutive terms are added up  no                no
  Release under A                 Tue Nov 16, 2027  Tue Dec 28, 2027
  Release under B                 Sat Dec 18, 2027  Sat Dec 11, 2027

WHAT MATTERS MOST for "A"

  Assumption                      Tested       Alone, it moves the date by
  Leftover credit carries over    yes or no    up to 49 days
  Consecutive terms are added up  yes or no    up to 48 days
  Disputed days, jail             0 or 7 days  up to 7 days

WHAT MATTERS MOST for "B"

  Assumption                      Tested       Alone, it moves the date by
  Disputed days, jail             0 or 7 days  up to 7 days
  Leftover credit carries over    yes or no    nothing
  Consecutive terms are added up  yes or no    nothing

WORKED CALENDARS

  "Served" is the days in custody on these terms, and "Credit" is earned credit in hand.
  "To go" is the days that would be left if no more credit were earned or lost.

EARLIEST RELEASE for "A": Tue Nov 9, 2027

  One way to get this date:

  Leftover credit carries over    yes
  Disputed days, jail             7 days
  Consecutive terms are added up  no

  Theft: 181 days from Sun Jan 10, 2027

  End of            Served  Credit  To go
  Sun Jan 10, 2027       1       0    180  Backdated for 50 days already served
  Mon Mar 1, 2027       51       0    130  Sentencing
  Wed Mar 31, 2027      81       0    100  Starts GED
  Mon Jun 28, 2027     170      60      0  Finishes GED, and earns 60 days. Last day

  181 days = 170 in custody + 11 of credit
  Credit: 0 good time + 60 from programs - 0 lost = 11 used + 49 carried over

  Then:
  Theft: 183 days from Tue Jun 29, 2027

  End of            Served  Credit  To go
  Tue Jun 29, 2027       1      49    133
  Tue Nov 9, 2027      134      49      0  Last day

  183 days = 134 in custody + 49 of credit
  Credit: 49 carried over + 0 good time + 0 from programs - 0 lost = 49 used + 0 unused

LATEST RELEASE for "A": Tue Dec 28, 2027

  One way to get this date:

  Leftover credit carries over    no
  Disputed days, jail             0 days
  Consecutive terms are added up  no

  Theft: 181 days from Sun Jan 17, 2027

  End of            Served  Credit  To go
  Sun Jan 17, 2027       1       0    180  Backdated for 43 days already served
  Mon Mar 1, 2027       44       0    137  Sentencing
  Wed Mar 31, 2027      74       0    107  Starts GED
  Mon Jun 28, 2027     163      60      0  Finishes GED, and earns 60 days. Last day

  181 days = 163 in custody + 18 of credit
  Credit: 0 good time + 60 from programs - 0 lost = 18 used + 42 unused

  Then:
  Theft: 183 days from Tue Jun 29, 2027

  End of            Served  Credit  To go
  Tue Jun 29, 2027       1       0    182
  Tue Dec 28, 2027     183       0      0  Last day

  183 days = 183 in custody + 0 of credit

EARLIEST RELEASE for "B": Sat Dec 11, 2027

  One way to get this date:

  Leftover credit carries over    no
  Disputed days, jail             7 days
  Consecutive terms are added up  no

  Theft: 396 days from Sun Jan 10, 2027

  End of            Served  Credit  To go
  Sun Jan 10, 2027       1       0    395  Backdated for 50 days already served
  Mon Mar 1, 2027       51       0    345  Sentencing
  Fri Apr 30, 2027     111       0    285  Starts GED
  Wed Jul 28, 2027     200      60    136  Finishes GED, and earns 60 days
  Sat Dec 11, 2027     336      60      0  Last day

  396 days = 336 in custody + 60 of credit
  Credit: 0 good time + 60 from programs - 0 lost = 60 used + 0 unused

LATEST RELEASE for "B": Sat Dec 18, 2027

  One way to get this date:

  Leftover credit carries over    no
  Disputed days, jail             0 days
  Consecutive terms are added up  no

  Theft: 396 days from Sun Jan 17, 2027

  End of            Served  Credit  To go
  Sun Jan 17, 2027       1       0    395  Backdated for 43 days already served
  Mon Mar 1, 2027       44       0    352  Sentencing
  Fri Apr 30, 2027     104       0    292  Starts GED
  Wed Jul 28, 2027     193      60    143  Finishes GED, and earns 60 days
  Sat Dec 18, 2027     336      60      0  Last day

  396 days = 336 in custody + 60 of credit
  Credit: 0 good time + 60 from programs - 0 lost = 60 used + 0 unused
