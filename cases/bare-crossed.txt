As of 2027-02-02T10:05

Order
  Stage A
    2027-03-01..2027-03-20: pilot (Pilot) is hold 1
  Stage B
    2027-03-01: series (Series) is confirmed

Decided challenges
  2027-02-02T10:00: feature wins none of 2027-03-01

Refused
  event 6: it owes no answer, so it has to name its days
