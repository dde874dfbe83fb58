RELEASE DATES, for sentencing on Mon Mar 1, 2027

  Offer      Earliest          Latest            Days after sentencing  Combinations
  Stacked    Sun Jun 30, 2030  Sun Jun 30, 2030         1,217 to 1,217             1
  One count  Thu Oct 31, 2030  Thu Oct 31, 2030         1,340 to 1,340             1

  These follow from the rules as entered, and cover only the values that were tested.

HOW THE OFFERS COMPARE

  "Stacked" is shorter than "One count" under every tested assumption, by 123 days.

WHAT MATTERS MOST for "Stacked"

  Nothing was entered as uncertain.

WHAT MATTERS MOST for "One count"

  Nothing was entered as uncertain.

WORKED CALENDARS

  "Served" is the days in custody on these terms, and "Credit" is earned credit in hand.
  "To go" is the days that would be left if no more credit were earned or lost.

ONLY RELEASE for "Stacked": Sun Jun 30, 2030

  Added up: 1,827 days from Mon Mar 1, 2027, with a minimum of 731
    Burglary: 1,096 days
    with Trespass: 90 days
    then Weapon: 731 days, with a minimum of 731

  End of            Served  Credit  To go
  Mon Mar 1, 2027        1       0  1,826  Sentencing
  Fri Dec 31, 2027     306     153  1,368
  Sun Dec 31, 2028     672     336    819
  Wed Feb 28, 2029     731     365    731  Minimum served
  Mon Dec 31, 2029   1,037     518    272
  Sun Jun 30, 2030   1,218     609      0  Last day

  1,827 days = 1,218 in custody + 609 of credit
  Credit: 609 good time + 0 from programs - 0 lost = 609 used + 0 unused

ONLY RELEASE for "One count": Thu Oct 31, 2030

  Robbery: 2,011 days from Mon Mar 1, 2027

  End of            Served  Credit  To go
  Mon Mar 1, 2027        1       0  2,010  Sentencing
  Fri Dec 31, 2027     306     153  1,552
  Sun Dec 31, 2028     672     336  1,003
  Mon Dec 31, 2029   1,037     518    456
  Thu Oct 31, 2030   1,341     670      0  Last day

  2,011 days = 1,341 in custody + 670 of credit
  Credit: 670 good time + 0 from programs - 0 lost = 670 used + 0 unused
