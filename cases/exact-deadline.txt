# A deadline is an exact instant. An answer at 09:00:00 is in time, and one at 09:00:30 is late.
exec tmp/main cases/rules/plain.json - --at 2027-02-04T10:00 <<'END'
{"at": "2027-02-01T09:00", "do": "hold", "hold": "pilot", "production": "Pilot", "stages": ["A"], "days": "2027-03-01"}
{"at": "2027-02-01T09:00", "do": "hold", "hold": "series", "production": "Series", "stages": ["B"], "days": "2027-03-01"}
{"at": "2027-02-01T09:00", "do": "hold", "hold": "feature", "production": "Feature", "stages": ["A"], "days": "2027-03-01"}
{"at": "2027-02-01T09:00", "do": "hold", "hold": "advert", "production": "Advert", "stages": ["B"], "days": "2027-03-01"}
{"at": "2027-02-02T09:00", "do": "challenge", "hold": "feature"}
{"at": "2027-02-02T09:00", "do": "challenge", "hold": "advert"}
{"at": "2027-02-04T09:00:00", "do": "confirm", "hold": "pilot", "days": "2027-03-01"}
{"at": "2027-02-04T09:00:30", "do": "confirm", "hold": "series", "days": "2027-03-01"}
END

# It exits with 1, and prints:
As of 2027-02-04T10:00

Order
  Stage A
    2027-03-01: pilot (Pilot) is confirmed
  Stage B
    2027-03-01: advert (Advert) is confirmed

Decided challenges
  2027-02-04T09:00: feature wins none of 2027-03-01
  2027-02-04T09:00: advert wins all of 2027-03-01, and is bound

Refused
  event 8: it doesn't hold 2027-03-01
