As of 2027-03-02T09:00

Order
  Stage A
    2027-03-01..2027-03-04: pilot (Pilot) is confirmed
    2027-03-06: advert (Advert) is hold 1

Standby
  Stage A
    2027-03-02: feature (Feature); advert (Advert)
    2027-03-03: advert (Advert); feature (Feature)
    2027-03-04: feature (Feature)

Refused
  event 10: it doesn't hold 2027-03-02
  event 11: 2027-03-01 has passed
