RELEASE DATES, for sentencing on Mon Mar 1, 2027

  Offer       Earliest          Latest            Days after sentencing  Combinations
  Mandatory   Thu Feb 17, 2028  Sun Feb 27, 2028             353 to 363             4
  No minimum  Sun Dec 19, 2027  Sun Feb 27, 2028             293 to 363             4

  These follow from the rules as entered, and cover only the values that were tested.

HOW THE OFFERS COMPARE

  "No minimum" is never longer than "Mandatory" under the tested assumptions.
  It can end up to 60 days sooner, but under some they end on the same day.

WHAT MATTERS MOST for "Mandatory"

  Assumption                     Tested        Alone, it moves the date by
  Disputed days, jail credit     0 or 10 days  up to 10 days
  Credit for Disputed good time  0 or 60 days  nothing

WHAT MATTERS MOST for "No minimum"

  Assumption                     Tested        Alone, it moves the date by
  Credit for Disputed good time  0 or 60 days  up to 60 days
  Disputed days, jail credit     0 or 10 days  up to 10 days

WORKED CALENDARS

  "Served" is the days in custody on these terms, and "Credit" is earned credit in hand.
  "To go" is the days that would be left if no more credit were earned or lost.

EARLIEST RELEASE for "Mandatory": Thu Feb 17, 2028

  One way to get this date:

  Disputed days, jail credit     10 days
  Credit for Disputed good time  0 days

  Theft: 365 days from Thu Feb 18, 2027, with a minimum of 365

  End of            Served  Credit  To go
  Thu Feb 18, 2027       1       0    364  Backdated for 11 days already served
  Mon Mar 1, 2027       12       0    353  Sentencing. Starts Disputed good time. Finishes Disputed good time, and earns 0 days
  Fri Dec 31, 2027     317       0     48
  Thu Feb 17, 2028     365       0      0  Minimum served. Last day

  365 days = 365 in custody + 0 of credit

LATEST RELEASE for "Mandatory": Sun Feb 27, 2028

  One way to get this date:

  Disputed days, jail credit     0 days
  Credit for Disputed good time  0 days

  Theft: 365 days from Sun Feb 28, 2027, with a minimum of 365

  End of            Served  Credit  To go
  Sun Feb 28, 2027       1       0    364  Backdated for 1 day already served
  Mon Mar 1, 2027        2       0    363  Sentencing. Starts Disputed good time. Finishes Disputed good time, and earns 0 days
  Fri Dec 31, 2027     307       0     58
  Sun Feb 27, 2028     365       0      0  Minimum served. Last day

  365 days = 365 in custody + 0 of credit

EARLIEST RELEASE for "No minimum": Sun Dec 19, 2027

  One way to get this date:

  Disputed days, jail credit     10 days
  Credit for Disputed good time  60 days

  Theft: 365 days from Thu Feb 18, 2027

  End of            Served  Credit  To go
  Thu Feb 18, 2027       1       0    364  Backdated for 11 days already served
  Mon Mar 1, 2027       12      60    293  Sentencing. Starts Disputed good time. Finishes Disputed good time, and earns 60 days
  Sun Dec 19, 2027     305      60      0  Last day

  365 days = 305 in custody + 60 of credit
  Credit: 0 good time + 60 from programs - 0 lost = 60 used + 0 unused

LATEST RELEASE for "No minimum": Sun Feb 27, 2028

  One way to get this date:

  Disputed days, jail credit     0 days
  Credit for Disputed good time  0 days

  Theft: 365 days from Sun Feb 28, 2027

  End of            Served  Credit  To go
  Sun Feb 28, 2027       1       0    364  Backdated for 1 day already served
  Mon Mar 1, 2027        2       0    363  Sentencing. Starts Disputed good time. Finishes Disputed good time, and earns 0 days
  Fri Dec 31, 2027     307       0     58
  Sun Feb 27, 2028     365       0      0  Last day

  365 days = 365 in custody + 0 of credit
