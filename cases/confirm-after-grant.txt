# A challenger that confirms takes back none of the time that it granted.
exec tmp/main cases/rules/plain.json - <<'END'
{"at": "2027-02-01T09:00", "do": "hold", "hold": "pilot", "production": "Pilot", "stages": ["A"], "days": "2027-03-01"}
{"at": "2027-02-01T09:00", "do": "hold", "hold": "feature", "production": "Feature", "stages": ["A"], "days": "2027-03-01"}
{"at": "2027-02-01T09:00", "do": "hold", "hold": "advert", "production": "Advert", "stages": ["A"], "days": "2027-03-01"}
{"at": "2027-02-02T09:00", "do": "challenge", "hold": "feature"}
{"at": "2027-02-03T09:00", "do": "grant", "hold": "feature", "until": "2027-02-20T12:00"}
{"at": "2027-02-04T09:00", "do": "challenge", "hold": "advert"}
{"at": "2027-02-05T09:00", "do": "confirm", "hold": "feature"}
{"at": "2027-02-10T09:00", "do": "confirm", "hold": "pilot", "days": "2027-03-01"}
END

# It exits with 0, and prints:
As of 2027-02-10T09:00

Order
  Stage A
    2027-03-01: pilot (Pilot) is confirmed

Decided challenges
  2027-02-10T09:00: feature wins none of 2027-03-01
  2027-02-10T09:00: advert wins none of 2027-03-01
