RELEASE DATES, for sentencing on Mon Mar 1, 2027

  Offer        Earliest          Latest            Days after sentencing  Combinations
  After both   Fri Feb 28, 2031  Fri Feb 28, 2031         1,460 to 1,460             1
  After one    Thu Feb 28, 2030  Thu Feb 28, 2030         1,095 to 1,095             1
  Two dockets  Sat Aug 31, 2030  Sat Aug 31, 2030         1,279 to 1,279             1

  These follow from the rules as entered, and cover only the values that were tested.

HOW THE OFFERS COMPARE

  "After one" is shorter than "After both" under every tested assumption, by 365 days.

  "Two dockets" is shorter than "After both" under every tested assumption, by 181 days.

  "After one" is shorter than "Two dockets" under every tested assumption, by 184 days.

WHAT MATTERS MOST for "After both"

  Nothing was entered as uncertain.

WHAT MATTERS MOST for "After one"

  Nothing was entered as uncertain.

WHAT MATTERS MOST for "Two dockets"

  Nothing was entered as uncertain.

WORKED CALENDARS

  "Served" is the days in custody on these terms, and "Credit" is earned credit in hand.
  "To go" is the days that would be left if no more credit were earned or lost.

ONLY RELEASE for "After both": Fri Feb 28, 2031

  Burglary: 1,096 days from Mon Mar 1, 2027
  Trespass: 366 days from Mon Mar 1, 2027

  End of            Served  Credit  To go
  Mon Mar 1, 2027        1       0  1,095  Sentencing
  Fri Dec 31, 2027     306       0    790
  Sun Dec 31, 2028     672       0    424
  Mon Dec 31, 2029   1,037       0     59
  Thu Feb 28, 2030   1,096       0      0  Last day

  1,096 days = 1,096 in custody + 0 of credit

  Then:
  Escape: 365 days from Fri Mar 1, 2030

  End of            Served  Credit  To go
  Fri Mar 1, 2030        1       0    364
  Tue Dec 31, 2030     306       0     59
  Fri Feb 28, 2031     365       0      0  Last day

  365 days = 365 in custody + 0 of credit

ONLY RELEASE for "After one": Thu Feb 28, 2030

  Trespass: 366 days from Mon Mar 1, 2027

  End of            Served  Credit  To go
  Mon Mar 1, 2027        1       0    365  Sentencing
  Fri Dec 31, 2027     306       0     60
  Tue Feb 29, 2028     366       0      0  Last day

  366 days = 366 in custody + 0 of credit

  Then:
  Escape: 365 days from Wed Mar 1, 2028

  End of            Served  Credit  To go
  Wed Mar 1, 2028        1       0    364
  Sun Dec 31, 2028     306       0     59
  Wed Feb 28, 2029     365       0      0  Last day

  365 days = 365 in custody + 0 of credit

  At the same time, from the first day:

  Burglary: 1,096 days from Mon Mar 1, 2027

  End of            Served  Credit  To go
  Mon Mar 1, 2027        1       0  1,095  Sentencing
  Fri Dec 31, 2027     306       0    790
  Sun Dec 31, 2028     672       0    424
  Mon Dec 31, 2029   1,037       0     59
  Thu Feb 28, 2030   1,096       0      0  Last day

  1,096 days = 1,096 in custody + 0 of credit

ONLY RELEASE for "Two dockets": Sat Aug 31, 2030

  Burglary: 1,096 days from Mon Mar 1, 2027

  End of            Served  Credit  To go
  Mon Mar 1, 2027        1       0  1,095  Sentencing
  Fri Dec 31, 2027     306       0    790
  Sun Dec 31, 2028     672       0    424
  Mon Dec 31, 2029   1,037       0     59
  Thu Feb 28, 2030   1,096       0      0  Last day

  1,096 days = 1,096 in custody + 0 of credit

  Then:
  Forgery: 184 days from Fri Mar 1, 2030

  End of            Served  Credit  To go
  Fri Mar 1, 2030        1       0    183
  Sat Aug 31, 2030     184       0      0  Last day

  184 days = 184 in custody + 0 of credit

  At the same time, from the first day:

  Trespass: 366 days from Mon Mar 1, 2027

  End of            Served  Credit  To go
  Mon Mar 1, 2027        1       0    365  Sentencing
  Fri Dec 31, 2027     306       0     60
  Tue Feb 29, 2028     366       0      0  Last day

  366 days = 366 in custody + 0 of credit

  Then:
  Escape: 365 days from Wed Mar 1, 2028

  End of            Served  Credit  To go
  Wed Mar 1, 2028        1       0    364
  Sun Dec 31, 2028     306       0     59
  Wed Feb 28, 2029     365       0      0  Last day

  365 days = 365 in custody + 0 of credit
