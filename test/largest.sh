#!/bin/sh
# Runs the most combinations that a case may have, the load that was tuned for, and long offers.
set -eu

expect_text() {
  grep -qF -- "$1" out || { echo "expected '$1', but got: $(head -n 40 out)"; exit 1; }
}

# 125 million combinations for each offer. At best, A's 366 days less 49 served and 99 from the
# program leave 218, and good time of 1 for 2 gets that done in 146. At worst there are 366.
# The gap is widest with nothing served, when A takes 178 days and B takes 400.
cat > in <<'CASE'
sentencing: 2027-03-01
time served earns good time: no
disputed: 0 to 49 days
good time: 0 to 49 days per 98
program class: wait 0 to 499 days, takes 10 days, earns 0 to 99 days
offer: A
term Theft: 366 days
offer: B
term Theft: 400 days, minimum 100%
CASE
"$PROGRAM" in > out
expect_text '145 to 365   125,000,000'
expect_text '350 to 399   125,000,000'
expect_text '"A" is shorter than "B" under every tested assumption, by 34 to 222 days.'

# The same, with weekend releases moved. A's earliest was a Saturday, and B's minimum keeps its dates.
{ head -n 1 in; echo 'weekend release moves to Friday: yes'; tail -n +2 in; } | "$PROGRAM" > out
expect_text '144 to 365   125,000,000'
expect_text '350 to 399   125,000,000'
expect_text '"A" is shorter than "B" under every tested assumption, by 34 to 222 days.'
# With 47 days served, the other 220 take 147. That Sunday ties with the Saturday, and comes first.
expect_text 'Release moves from Sun Jul 25, 2027 to Fri Jul 23, 2027, for 2 days of weekend credit.'

# As many again, half of them added up. Only then can credit cut A's 366 days to the 146 above. With
# nothing served it would take 178, but its minimum is 183, so that the gap is at most 217.
cat > in <<'CASE'
sentencing: 2027-03-01
time served earns good time: no
leftover credit carries over: no
disputed: 0 to 49 days
consecutive terms are added up: unsure
good time: 0 to 49 days per 98
program class: wait 0 to 249 days, takes 10 days, earns 0 to 99 days
offer: A
term Theft: 183 days
then Escape: 183 days, minimum 100%
offer: B
term Theft: 400 days, minimum 100%
CASE
"$PROGRAM" in > out
expect_text '145 to 365   125,000,000'
expect_text '350 to 399   125,000,000'
expect_text '"A" is shorter than "B" under every tested assumption, by 34 to 217 days.'

cat > in <<'CASE'
sentencing: 2027-03-01
offer: Long
term Count 1: 60 years
then Count 2: 60 years
good time: 0 to 30 days per 30
program class: wait 0 to 99 days, takes 1 day, earns 0 days
CASE
"$PROGRAM" in --every day > out
expect_text 'LATEST RELEASE for "Long": Tue Feb 28, 2147'

# Releases this far away don't fit in 16 bits.
cat > in <<'CASE'
sentencing: 2027-03-01
disputed: 0 to 9 days
offer: Longer
term Count 1: 160 years
then Count 2: 600 years
good time: 0 to 30 days per 30
CASE
"$PROGRAM" in > out
expect_text 'Mon Feb 19, 2407  Sat Feb 28, 2787     138,782 to 277,583'

# These lines came from a version that walked every day of every combination, and merged none.
"$PROGRAM" "$(dirname "$0")/../examples/dozen-questions.txt" > out
while IFS= read -r line; do expect_text "$line"; done <<'REPORT'
Together  Fri May 30, 2031  Wed Oct 5, 2033          1,551 to 2,410   116,785,152
In a row  Mon Jan 28, 2030  Sun Jan 25, 2032         1,064 to 1,791   116,785,152
"Together" can end up to 37 days sooner, and "In a row" up to 1,201 days sooner.
Time served earns good time           yes                yes
Leftover credit carries over          no                 yes
Disputed days, hospital stay          0 days             21 days
Disputed days, other county           0 days             21 days
Wait for GED                          0 days             0 days
Credit for GED                        0 days             0 days
Credit lost for write-up              90 days            90 days
Day of write-up                       day 400            day 500
Good time per 30 days (Together)      15 days            5 days
Wait for drug treatment (Together)    30 days            30 days
Length of drug treatment (Together)   180 days           180 days
Credit for drug treatment (Together)  120 days           0 days
Good time per 30 days (In a row)      5 days             15 days
Wait for welding (In a row)           30 days            240 days
Length of welding (In a row)          180 days           270 days
Credit for welding (In a row)         0 days             120 days
Release under Together                Sat Nov 22, 2031   Tue Jul 26, 2033
Release under In a row                Mon Dec 29, 2031   Fri Apr 12, 2030
Good time per 30 days         5 to 15 days                up to 574 days
Credit for drug treatment     0 to 120 days (3 values)    up to 103 days
Time served earns good time   yes or no                   up to 86 days
Credit for GED                0 to 90 days (4 values)     up to 78 days
Credit lost for write-up      0 to 90 days (4 values)     up to 78 days
Day of write-up               day 100 to 800 (8 values)   up to 64 days
Wait for GED                  0 to 330 days (12 values)   up to 49 days
Disputed days, other county   0 to 35 days (6 values)     up to 35 days
Wait for drug treatment       30 to 720 days (24 values)  up to 35 days
Length of drug treatment      180 or 270 days             up to 35 days
Disputed days, hospital stay  0 or 21 days                up to 21 days
Leftover credit carries over  yes or no                   nothing
Good time per 30 days         5 to 15 days                up to 558 days
Credit for GED                0 to 90 days (4 values)     up to 257 days
Time served earns good time   yes or no                   up to 228 days
Disputed days, other county   0 to 35 days (6 values)     up to 210 days
Disputed days, hospital stay  0 or 21 days                up to 201 days
Credit lost for write-up      0 to 90 days (4 values)     up to 185 days
Wait for welding              30 to 720 days (24 values)  up to 181 days
Credit for welding            0 to 120 days (3 values)    up to 181 days
Day of write-up               day 100 to 800 (8 values)   up to 180 days
Wait for GED                  0 to 330 days (12 values)   up to 160 days
Leftover credit carries over  yes or no                   up to 120 days
Length of welding             180 or 270 days             up to 106 days
REPORT
