# A made-up case, under made-up rules.
sentencing: 2027-03-01

served: 2026-10-12 to 2027-02-28
disputed hospital stay: 2026-09-21 to 2026-10-11
time served earns good time: unsure
leftover credit carries over: no

offer: Prison
term Burglary: 3 years, minimum 18 months
with Trespass: 1 year
good time: 10 to 15 days per 30
program drug treatment: wait 30 to 360 by 15 days, takes 180 days, earns 0 or 90 days
loss write-up: 0 to 60 by 30 days, on day 200

offer: County jail
term Theft: 1 year, minimum 100%
then Trespass: 1 year
good time: 5 to 10 days per 30, in blocks
program GED: wait 0 to 300 by 30 days, takes 120 days, earns 30 days
