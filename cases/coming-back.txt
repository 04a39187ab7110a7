# After a cancellation, the holds on standby come back in turn, and the report says whom to tell.
exec tmp/main cases/rules/cancellations.json - <<'END'
{"at": "2027-02-01T09:00", "do": "hold", "hold": "pilot", "production": "Pilot", "stages": ["A"], "days": "2027-03-01..2027-03-05"}
{"at": "2027-02-02T09:00", "do": "hold", "hold": "feature", "production": "Feature", "stages": ["A", "B"], "days": "2027-03-03..2027-03-06"}
{"at": "2027-02-03T09:00", "do": "hold", "hold": "advert", "production": "Advert", "stages": ["A"], "days": "2027-03-02..2027-03-03"}
{"at": "2027-02-08T09:00", "do": "challenge", "hold": "feature"}
{"at": "2027-02-09T09:00", "do": "confirm", "hold": "pilot", "days": "2027-03-01..2027-03-05"}
{"at": "2027-02-10T09:00", "do": "hold", "hold": "series", "production": "Series", "stages": ["A"], "days": "2027-03-05..2027-03-08"}
{"at": "2027-02-15T09:00", "do": "cancel", "hold": "pilot", "days": "2027-03-03..2027-03-05"}
END

# It exits with 0, and prints:
As of 2027-02-15T09:00

Order
  Stage A
    2027-03-01..2027-03-02: pilot (Pilot) is confirmed
    2027-03-03: feature (Feature) is hold 1; advert (Advert) is hold 2
    2027-03-04: feature (Feature) is hold 1
    2027-03-05..2027-03-06: feature (Feature) is hold 1; series (Series) is hold 2
    2027-03-07..2027-03-08: series (Series) is hold 1
  Stage B
    2027-03-03..2027-03-06: feature (Feature) is hold 1

Standby
  Stage A
    2027-03-02: advert (Advert)

Decided challenges
  2027-02-09T09:00: feature wins only 2027-03-06 of 2027-03-03..2027-03-06, and isn't bound

Cancellations
  2027-02-15T09:00: pilot cancels 2027-03-03..2027-03-05
    feature is hold 1 on 2027-03-03..2027-03-05
    advert is hold 2 on 2027-03-03
    series is hold 2 on 2027-03-05
