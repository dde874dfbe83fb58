RELEASE DATES, for sentencing on Mon Mar 1, 2027

  Offer       Earliest          Latest            Days after sentencing  Combinations
  Two counts  Thu Feb 24, 2028  Thu May 11, 2028             360 to 437            16
  One count   Wed Mar 15, 2028  Fri Apr 28, 2028             380 to 424            16

  These follow from the rules as entered, and cover only the values that were tested.

HOW THE OFFERS COMPARE

  Between "Two counts" and "One count", it depends on the assumptions.
  "Two counts" can end up to 22 days sooner, and "One count" up to 21 days sooner.

                                  Best for Two counts  Best for One count
  Time served earns good time     no                   no
  Leftover credit carries over    no                   no
  Consecutive terms are added up  yes                  no
  Good time per 30 days           12 days              15 days
  Release under Two counts        Thu Apr 6, 2028      Thu Apr 20, 2028
  Release under One count         Fri Apr 28, 2028     Thu Mar 30, 2028

WHAT MATTERS MOST for "Two counts"

  Assumption                      Tested         Alone, it moves the date by
  Leftover credit carries over    yes or no      up to 41 days
  Consecutive terms are added up  yes or no      up to 41 days
  Good time per 30 days           12 or 15 days  up to 29 days
  Time served earns good time     yes or no      up to 15 days

WHAT MATTERS MOST for "One count"

  Assumption                      Tested         Alone, it moves the date by
  Good time per 30 days           12 or 15 days  up to 30 days
  Time served earns good time     yes or no      up to 15 days
  Leftover credit carries over    yes or no      nothing
  Consecutive terms are added up  yes or no      nothing

WORKED CALENDARS

  "Served" is the days in custody on these terms, and "Credit" is earned credit in hand.
  "To go" is the days that would be left if no more credit were earned or lost.

EARLIEST RELEASE for "Two counts": Thu Feb 24, 2028

  One way to get this date:

  Time served earns good time     yes
  Leftover credit carries over    no
  Consecutive terms are added up  yes
  Good time per 30 days           15 days

  Added up: 609 days from Fri Jan 15, 2027, with a minimum of 122
    Burglary: 334 days
    then Weapon: 122 days, with a minimum of 122
    then Escape: 153 days

  End of            Served  Credit  To go
  Fri Jan 15, 2027       1       0    608  Backdated for 45 days already served
  Mon Mar 1, 2027       46      23    540  Sentencing
  Sun May 16, 2027     122      61    426  Minimum served
  Fri Dec 31, 2027     351     175     83
  Thu Feb 24, 2028     406     203      0  Last day

  609 days = 406 in custody + 203 of credit
  Credit: 203 good time + 0 from programs - 0 lost = 203 used + 0 unused

LATEST RELEASE for "Two counts": Thu May 11, 2028

  One way to get this date:

  Time served earns good time     no
  Leftover credit carries over    no
  Consecutive terms are added up  no
  Good time per 30 days           12 days

  Burglary: 334 days from Fri Jan 15, 2027

  End of            Served  Credit  To go
  Fri Jan 15, 2027       1       0    333  Backdated for 45 days already served
  Mon Mar 1, 2027       46       0    288  Sentencing
  Thu Sep 23, 2027     252      82      0  Last day

  334 days = 252 in custody + 82 of credit
  Credit: 82 good time + 0 from programs - 0 lost = 82 used + 0 unused

  Then:
  Weapon: 122 days from Fri Sep 24, 2027, with a minimum of 122

  End of            Served  Credit  To go
  Fri Sep 24, 2027       1       0    121
  Fri Dec 31, 2027      99      39     23
  Sun Jan 23, 2028     122      48      0  Minimum served. Last day

  122 days = 122 in custody + 0 of credit
  Credit: 48 good time + 0 from programs - 0 lost = 0 used + 48 unused

  Then:
  Escape: 152 days from Mon Jan 24, 2028

  End of            Served  Credit  To go
  Mon Jan 24, 2028       1       0    151
  Thu May 11, 2028     109      43      0  Last day

  152 days = 109 in custody + 43 of credit
  Credit: 43 good time + 0 from programs - 0 lost = 43 used + 0 unused

EARLIEST RELEASE for "One count": Wed Mar 15, 2028

  One way to get this date:

  Time served earns good time     yes
  Leftover credit carries over    no
  Consecutive terms are added up  no
  Good time per 30 days           15 days

  Burglary: 639 days from Fri Jan 15, 2027

  End of            Served  Credit  To go
  Fri Jan 15, 2027       1       0    638  Backdated for 45 days already served
  Mon Mar 1, 2027       46      23    570  Sentencing
  Fri Dec 31, 2027     351     175    113
  Wed Mar 15, 2028     426     213      0  Last day

  639 days = 426 in custody + 213 of credit
  Credit: 213 good time + 0 from programs - 0 lost = 213 used + 0 unused

LATEST RELEASE for "One count": Fri Apr 28, 2028

  One way to get this date:

  Time served earns good time     no
  Leftover credit carries over    no
  Consecutive terms are added up  no
  Good time per 30 days           12 days

  Burglary: 639 days from Fri Jan 15, 2027

  End of            Served  Credit  To go
  Fri Jan 15, 2027       1       0    638  Backdated for 45 days already served
  Mon Mar 1, 2027       46       0    593  Sentencing
  Fri Dec 31, 2027     351     122    166
  Fri Apr 28, 2028     470     170      0  Last day

  639 days = 470 in custody + 169 of credit
  Credit: 170 good time + 0 from programs - 0 lost = 169 used + 1 unused
