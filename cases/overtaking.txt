As of 2027-03-04T09:00

Order
  Stage A
    2027-03-09: feature (Feature) is confirmed

Decided challenges
  2027-03-03T09:00: feature wins all of 2027-03-09, and is bound
  2027-03-03T09:00: advert wins none of 2027-03-09
