# A challenger can grant time again at the deadline itself, and an answer at the new one is in time.
exec tmp/main cases/rules/weekends-closed.json - <<'END'
{"at": "2027-02-01T09:00", "do": "hold", "hold": "pilot", "production": "Pilot", "stages": ["A"], "days": "2027-03-01..2027-03-03"}
{"at": "2027-02-01T10:00", "do": "hold", "hold": "feature", "production": "Feature", "stages": ["A"], "days": "2027-03-02..2027-03-04"}
{"at": "2027-02-02T15:00", "do": "challenge", "hold": "feature"}
{"at": "2027-02-04T15:00", "do": "grant", "hold": "feature", "until": "2027-02-05T17:00"}
{"at": "2027-02-05T17:00", "do": "grant", "hold": "feature", "until": "2027-02-08T10:00"}
{"at": "2027-02-08T10:00", "do": "confirm", "hold": "pilot"}
END

# It exits with 0, and prints:
As of 2027-02-08T10:00

Order
  Stage A
    2027-03-01: pilot (Pilot) is hold 1
    2027-03-02..2027-03-03: pilot (Pilot) is confirmed
    2027-03-04: feature (Feature) is hold 1

Decided challenges
  2027-02-08T10:00: feature wins only 2027-03-04 of 2027-03-02..2027-03-04, and isn't bound
