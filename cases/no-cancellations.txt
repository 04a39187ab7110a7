As of 2027-02-05T09:00

Order
  Stage A
    2027-03-01..2027-03-02: pilot (Pilot) is confirmed
    2027-03-03: feature (Feature) is hold 1

Refused
  event 4: another hold has confirmed 2027-03-02
  event 5: the studio allows no cancellations
