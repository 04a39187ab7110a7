# A hold can't cancel a day that it's bound to take, or one of a challenge that it may still win in
# full.
exec tmp/main cases/rules/cancellations.json - <<'END'
{"at": "2027-02-01T09:00", "do": "hold", "hold": "pilot", "production": "Pilot", "stages": ["A"], "days": "2027-03-02"}
{"at": "2027-02-01T09:00", "do": "hold", "hold": "feature", "production": "Feature", "stages": ["A"], "days": "2027-03-01..2027-03-04"}
{"at": "2027-02-01T09:00", "do": "hold", "hold": "advert", "production": "Advert", "stages": ["A"], "days": "2027-03-01..2027-03-03"}
{"at": "2027-02-02T09:00", "do": "confirm", "hold": "feature", "days": "2027-03-01, 2027-03-03"}
{"at": "2027-02-02T09:00", "do": "challenge", "hold": "feature", "days": "2027-03-01..2027-03-02"}
{"at": "2027-02-03T09:00", "do": "cancel", "hold": "feature", "days": "2027-03-01"}
{"at": "2027-02-03T09:00", "do": "release", "hold": "pilot"}
{"at": "2027-02-04T09:00", "do": "cancel", "hold": "feature"}
{"at": "2027-02-04T09:00", "do": "cancel", "hold": "feature", "days": "2027-03-03..2027-03-04"}
{"at": "2027-02-04T09:00", "do": "cancel", "hold": "advert", "days": "2027-03-03"}
{"at": "2027-02-04T09:00", "do": "release", "hold": "feature", "days": "2027-03-03"}
{"at": "2027-02-05T09:00", "do": "hold", "hold": "promo", "production": "Promo", "stages": ["A"], "days": "2027-03-02..2027-03-03"}
{"at": "2027-02-08T09:00", "do": "hold", "hold": "one", "production": "One", "stages": ["B"], "days": "2027-03-09"}
{"at": "2027-02-08T09:00", "do": "hold", "hold": "two", "production": "Two", "stages": ["A", "B"], "days": "2027-03-09"}
{"at": "2027-02-08T09:00", "do": "hold", "hold": "three", "production": "Three", "stages": ["A"], "days": "2027-03-09"}
{"at": "2027-02-08T09:00", "do": "challenge", "hold": "three"}
{"at": "2027-02-09T09:00", "do": "confirm", "hold": "two"}
{"at": "2027-02-12T09:00", "do": "cancel", "hold": "two"}
END

# It exits with 1, and prints:
As of 2027-02-12T09:00

Order
  Stage A
    2027-03-01..2027-03-03: feature (Feature) is confirmed
    2027-03-04: feature (Feature) is hold 1
    2027-03-09: two (Two) is confirmed
  Stage B
    2027-03-09: two (Two) is confirmed

Standby
  Stage A
    2027-03-03: advert (Advert)

Decided challenges
  2027-02-03T09:00: feature wins all of 2027-03-01..2027-03-02, and is bound
  2027-02-11T09:00: three wins none of 2027-03-09

Refused
  event 6: its own challenge for 2027-03-01 is still running
  event 8: it's bound to take 2027-03-01
  event 9: it hasn't confirmed 2027-03-04
  event 10: it doesn't hold 2027-03-03
  event 11: it has confirmed 2027-03-03, which is final
  event 12: another hold has confirmed 2027-03-02
  event 18: it's bound to take 2027-03-09
