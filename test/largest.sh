#!/bin/sh
# Runs the most combinations that a case may have, and an offer that's too long for the lanes.
set -eu

expect_text() {
  grep -qF -- "$1" out || { echo "expected '$1', but got: $(head -n 40 out)"; exit 1; }
}

# 125 million combinations for each offer. At best, A's 366 days less 49 served and 99 from the
# program leave 218, and good time of 1 for 2 gets that done in 146. At worst there are 366.
# The gap is widest with nothing served, when A takes 178 days and B takes 400.
cat > in <<'CASE'
sentencing: 2027-03-01
time served earns good time: no
disputed: 0 to 49 days
good time: 0 to 49 days per 98
program class: wait 0 to 499 days, takes 10 days, earns 0 to 99 days
offer: A
term Theft: 366 days
offer: B
term Theft: 400 days, minimum 100%
CASE
"$PROGRAM" in > out
expect_text '145 to 365   125,000,000'
expect_text '350 to 399   125,000,000'
expect_text '"A" is shorter than "B" under every tested assumption, by 34 to 222 days.'

cat > in <<'CASE'
sentencing: 2027-03-01
offer: Long
term Count 1: 60 years
then Count 2: 60 years
good time: 0 to 30 days per 30
program class: wait 0 to 99 days, takes 1 day, earns 0 days
CASE
"$PROGRAM" in --every day > out
expect_text 'LATEST RELEASE for "Long": Tue Feb 28, 2147'
