# A hold keeps its turn on standby if it asks again, and gives it up by a release or a shift.
exec tmp/main cases/rules/cancellations.json - <<'END'
{"at": "2027-02-01T09:00", "do": "hold", "hold": "pilot", "production": "Pilot", "stages": ["A"], "days": "2027-03-01..2027-03-04"}
{"at": "2027-02-01T09:00", "do": "hold", "hold": "feature", "production": "Feature", "stages": ["A"], "days": "2027-03-01..2027-03-04"}
{"at": "2027-02-01T09:00", "do": "hold", "hold": "advert", "production": "Advert", "stages": ["A"], "days": "2027-03-01..2027-03-04"}
{"at": "2027-02-01T09:00", "do": "hold", "hold": "promo", "production": "Promo", "stages": ["A"], "days": "2027-03-03..2027-03-05"}
{"at": "2027-02-02T09:00", "do": "confirm", "hold": "pilot"}
{"at": "2027-02-03T09:00", "do": "release", "hold": "feature", "days": "2027-03-03"}
{"at": "2027-02-03T09:00", "do": "extend", "hold": "feature", "days": "2027-03-02..2027-03-03"}
{"at": "2027-02-04T09:00", "do": "shift", "hold": "advert", "days": "2027-03-01..2027-03-03, 2027-03-06"}
{"at": "2027-02-05T09:00", "do": "release", "hold": "promo"}
{"at": "2027-02-05T09:00", "do": "challenge", "hold": "feature", "days": "2027-03-02"}
{"at": "2027-03-02T09:00", "do": "cancel", "hold": "pilot", "days": "2027-03-01..2027-03-02"}
END

# It exits with 1, and prints:
As of 2027-03-02T09:00

Order
  Stage A
    2027-03-01..2027-03-04: pilot (Pilot) is confirmed
    2027-03-06: advert (Advert) is hold 1

Standby
  Stage A
    2027-03-02: feature (Feature); advert (Advert)
    2027-03-03: advert (Advert); feature (Feature)
    2027-03-04: feature (Feature)

Refused
  event 10: it doesn't hold 2027-03-02
  event 11: 2027-03-01 has passed
