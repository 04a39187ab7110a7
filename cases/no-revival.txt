As of 2027-02-08T09:00

Order
  Stage A
    2027-03-01: feature (Feature) is confirmed

Decided challenges
  2027-02-04T09:00: feature wins only 2027-03-02 of 2027-03-01..2027-03-02, and isn't bound

Cancellations
  2027-02-03T09:00: pilot cancels 2027-03-01
    feature is hold 1 on 2027-03-01
  2027-02-08T09:00: feature cancels 2027-03-02
