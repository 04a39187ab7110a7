# An answer with no days takes and loses nothing if it's late, or is entered twice.
exec tmp/main cases/rules/plain.json - <<'END'
{"at": "2027-02-01T09:00", "do": "hold", "hold": "pilot", "production": "Pilot", "stages": ["A"], "days": "2027-03-01..2027-03-05"}
{"at": "2027-02-01T09:00", "do": "hold", "hold": "feature", "production": "Feature", "stages": ["A"], "days": "2027-03-01"}
{"at": "2027-02-01T09:00", "do": "hold", "hold": "series", "production": "Series", "stages": ["B"], "days": "2027-03-01..2027-03-05"}
{"at": "2027-02-01T09:00", "do": "hold", "hold": "advert", "production": "Advert", "stages": ["B"], "days": "2027-03-01, 2027-03-08"}
{"at": "2027-02-02T09:00", "do": "challenge", "hold": "feature"}
{"at": "2027-02-02T09:00", "do": "challenge", "hold": "advert", "days": "2027-03-01"}
{"at": "2027-02-02T10:00", "do": "confirm", "hold": "pilot"}
{"at": "2027-02-02T10:01", "do": "confirm", "hold": "pilot", "days": null}
{"at": "2027-02-04T09:01", "do": "release", "hold": "series"}
{"at": "2027-02-05T09:00", "do": "confirm", "hold": "series", "days": "2027-03-02..2027-03-03"}
{"at": "2027-02-05T10:00", "do": "confirm", "hold": "advert"}
END

# It exits with 1, and prints:
As of 2027-02-05T10:00

Order
  Stage A
    2027-03-01: pilot (Pilot) is confirmed
    2027-03-02..2027-03-05: pilot (Pilot) is hold 1
  Stage B
    2027-03-01, 2027-03-08: advert (Advert) is confirmed
    2027-03-02..2027-03-03: series (Series) is confirmed
    2027-03-04..2027-03-05: series (Series) is hold 1

Decided challenges
  2027-02-02T10:00: feature wins none of 2027-03-01
  2027-02-04T09:00: advert wins all of 2027-03-01, and is bound

Refused
  event 8: it owes no answer, so it has to name its days
  event 9: it owes no answer, so it has to name its days
