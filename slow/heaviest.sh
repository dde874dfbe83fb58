#!/bin/sh
# Runs the heavy cases that README.md describes. They need 5 GB, so the gate leaves them out.
# Run it as: PROGRAM=tmp/release-dates slow/heaviest.sh
set -eu

# Runs the case on standard input, and looks for this text in its report.
expect_text() {
  report=$("$PROGRAM")
  case "$report" in
    *"$1"*) ;;
    *) echo "expected '$1', but got: $(echo "$report" | head -n 40)"; exit 1 ;;
  esac
}

# Little merges, and every line is shared. These dates came from a version that merged nothing.
expect_text '340 to 2,739   241,883,601' <<'CASE'
sentencing: 2027-03-01
time served earns good time: no
leftover credit carries over: no
served: 0 to 3000 days
program p: wait 0 to 400 days, takes 100 days, earns 0 to 200 days
good time: 10 days per 30
offer: A
term a: 9 years
then b: 1 year
CASE

# Two wide ranges are added together. With nothing served, 60 years are 21,915 days, and 16,437 of
# those earn the other 5,479.
expect_text '0 to 16,436   100,000,000' <<'CASE'
sentencing: 2027-03-01
time served earns good time: yes
leftover credit carries over: no
served: 0 to 9999 days
disputed: 0 to 9999 days
good time: 10 days per 30
offer: A
term a: 60 years
CASE

# Releases this far away take twice the memory. At worst, 300 years are 109,572 days, and the 42
# days of good time that are in hand on day 128 are lost, so 82,211 days earn the rest.
expect_text ' to 82,210   245,776,384' <<'CASE'
sentencing: 2027-03-01
time served earns good time: no
served: 0 to 15000 days
loss l: 1 to 128 days, on day 1 to 128
good time: 10 days per 30
offer: A
term a: 300 years
CASE
