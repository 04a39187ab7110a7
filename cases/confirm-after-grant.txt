As of 2027-02-10T09:00

Order
  Stage A
    2027-03-01: pilot (Pilot) is confirmed

Decided challenges
  2027-02-10T09:00: feature wins none of 2027-03-01
  2027-02-10T09:00: advert wins none of 2027-03-01
