# Two offers in a made-up case.
sentencing: 2027-03-01
served: 2027-01-15 to 2027-02-28
time served earns good time: yes

offer: Jail
term Theft: 9 months
good time: 5 days per 30

offer: Prison
term Burglary: 1 year, minimum 6 months
good time: 10 to 15 days per 30
