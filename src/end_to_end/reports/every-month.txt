RELEASE DATES, for sentencing on Mon Jan 31, 2028

  Offer  Earliest          Latest            Days after sentencing  Combinations
  Plea   Wed Jun 28, 2028  Fri Jul 28, 2028             149 to 179            48

  These follow from the rules as entered, and cover only the values that were tested.

WHAT MATTERS MOST for "Plea"

  Assumption                Tested                    Alone, it moves the date by
  Good time per 30 days     5 or 10 days              up to 22 days
  Credit lost for write-up  0 or 15 days              up to 12 days
  Wait for GED              0 to 100 days (4 values)  up to 10 days
  Day of write-up           day 40 to 120 (3 values)  up to 7 days

WORKED CALENDARS

  "Served" is the days in custody on these terms, and "Credit" is earned credit in hand.
  "To go" is the days that would be left if no more credit were earned or lost.

EARLIEST RELEASE for "Plea": Wed Jun 28, 2028

  One way to get this date:

  Good time per 30 days     10 days
  Wait for GED              0 days
  Credit lost for write-up  0 days
  Day of write-up           day 40

  Theft: 213 days from Mon Jan 31, 2028

  End of            Served  Credit  To go
  Mon Jan 31, 2028       1       0    212  Sentencing. Starts GED
  Tue Feb 29, 2028      30      10    173
  Thu Mar 30, 2028      60      40    113  Finishes GED, and earns 20 days
  Fri Mar 31, 2028      61      40    112
  Sun Apr 30, 2028      91      50     72
  Wed May 31, 2028     122      60     31
  Wed Jun 28, 2028     150      70      0  Last day

  213 days = 150 in custody + 63 of credit
  Credit: 50 good time + 20 from programs - 0 lost = 63 used + 7 unused

LATEST RELEASE for "Plea": Fri Jul 28, 2028

  One way to get this date:

  Good time per 30 days     5 days
  Wait for GED              0 days
  Credit lost for write-up  15 days
  Day of write-up           day 80

  Theft: 213 days from Mon Jan 31, 2028

  End of            Served  Credit  To go
  Mon Jan 31, 2028       1       0    212  Sentencing. Starts GED
  Tue Feb 29, 2028      30       5    178
  Thu Mar 30, 2028      60      30    123  Finishes GED, and earns 20 days
  Fri Mar 31, 2028      61      30    122
  Wed Apr 19, 2028      80      15    118  Loses 15 days for write-up
  Sun Apr 30, 2028      91      20    102
  Wed May 31, 2028     122      25     66
  Fri Jun 30, 2028     152      30     31
  Fri Jul 28, 2028     180      35      0  Last day

  213 days = 180 in custody + 33 of credit
  Credit: 30 good time + 20 from programs - 15 lost = 33 used + 2 unused
