As of 2027-02-08T10:01

Order
  Stage A
    2027-03-01: pilot (Pilot) is hold 1
    2027-03-02..2027-03-04: feature (Feature) is confirmed

Decided challenges
  2027-02-08T10:00: feature wins all of 2027-03-02..2027-03-04, and is bound

Refused
  event 5: nobody owes it an answer
