As of 2027-02-05T10:00

Order
  Stage A
    2027-03-01: pilot (Pilot) is confirmed
    2027-03-02..2027-03-05: pilot (Pilot) is hold 1
  Stage B
    2027-03-01, 2027-03-08: advert (Advert) is confirmed
    2027-03-02..2027-03-03: series (Series) is confirmed
    2027-03-04..2027-03-05: series (Series) is hold 1

Decided challenges
  2027-02-02T10:00: feature wins none of 2027-03-01
  2027-02-04T09:00: advert wins all of 2027-03-01, and is bound

Refused
  event 8: it owes no answer, so it has to name its days
  event 9: it owes no answer, so it has to name its days
