# A challenged day that goes by undecided is lost, so the challenger isn't bound.
exec tmp/main cases/rules/plain.json - <<'END'
{"at": "2027-02-01T09:00", "do": "hold", "hold": "pilot", "production": "Pilot", "stages": ["A"], "days": "2027-03-09"}
{"at": "2027-02-01T09:00", "do": "hold", "hold": "feature", "production": "Feature", "stages": ["A", "B"], "days": "2027-03-09"}
{"at": "2027-02-01T09:00", "do": "hold", "hold": "advert", "production": "Advert", "stages": ["B"], "days": "2027-03-01, 2027-03-09"}
{"at": "2027-02-26T09:00", "do": "challenge", "hold": "advert"}
{"at": "2027-02-28T09:00", "do": "confirm", "hold": "feature"}
{"at": "2027-03-02T08:00", "do": "confirm", "hold": "pilot"}
END

# It exits with 0, and prints:
As of 2027-03-02T08:00

Order
  Stage A
    2027-03-09: pilot (Pilot) is confirmed
  Stage B
    2027-03-01, 2027-03-09: advert (Advert) is hold 1

Decided challenges
  2027-03-02T08:00: advert wins only 2027-03-09 of 2027-03-01, 2027-03-09, and isn't bound
