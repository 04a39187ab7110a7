As of 2027-02-08T10:00

Order
  Stage A
    2027-03-01: pilot (Pilot) is hold 1
    2027-03-02..2027-03-03: pilot (Pilot) is confirmed
    2027-03-04: feature (Feature) is hold 1

Decided challenges
  2027-02-08T10:00: feature wins only 2027-03-04 of 2027-03-02..2027-03-04, and isn't bound
