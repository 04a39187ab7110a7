As of 2027-02-12T09:00

Order
  Stage A
    2027-03-01..2027-03-03: feature (Feature) is confirmed
    2027-03-04: feature (Feature) is hold 1
    2027-03-09: two (Two) is confirmed
  Stage B
    2027-03-09: two (Two) is confirmed

Standby
  Stage A
    2027-03-03: advert (Advert)

Decided challenges
  2027-02-03T09:00: feature wins all of 2027-03-01..2027-03-02, and is bound
  2027-02-11T09:00: three wins none of 2027-03-09

Refused
  event 6: its own challenge for 2027-03-01 is still running
  event 8: it's bound to take 2027-03-01
  event 9: it hasn't confirmed 2027-03-04
  event 10: it doesn't hold 2027-03-03
  event 11: it has confirmed 2027-03-03, which is final
  event 12: another hold has confirmed 2027-03-02
  event 18: it's bound to take 2027-03-09
