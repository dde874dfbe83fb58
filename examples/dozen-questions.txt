# A made-up case with a dozen open questions, and about 100 million combinations for each offer.
sentencing: 2027-03-01

served: 2026-08-13 to 2027-02-28
disputed hospital stay: 2026-07-20 to 2026-08-09
disputed other county: 0 to 35 by 7 days
time served earns good time: unsure
leftover credit carries over: unsure
program GED: wait 0 to 330 by 30 days, takes 120 days, earns 0 to 90 by 30 days
loss write-up: 0 to 90 by 30 days, on day 100 to 800 by 100

offer: Together
term Robbery: 8 years, minimum 4 years
with Assault: 3 years, minimum 85%
good time: 5 to 15 days per 30
program drug treatment: wait 30 to 720 by 30 days, takes 180 or 270 days, earns 0 or 60 or 120 days

offer: In a row
term Burglary: 3 years, minimum 18 months
then Theft: 2 years, minimum 50%
then Trespass: 1 year
good time: 5 to 15 days per 30, in blocks
program welding: wait 30 to 720 by 30 days, takes 180 or 270 days, earns 0 or 60 or 120 days
