# An answer with no days loses nothing if another hold's answer has just ended the challenge.
exec tmp/main cases/rules/plain.json - <<'END'
{"at": "2027-02-01T09:00", "do": "hold", "hold": "pilot", "production": "Pilot", "stages": ["A"], "days": "2027-03-01..2027-03-20"}
{"at": "2027-02-01T09:00", "do": "hold", "hold": "series", "production": "Series", "stages": ["B"], "days": "2027-03-01"}
{"at": "2027-02-01T09:00", "do": "hold", "hold": "feature", "production": "Feature", "stages": ["A", "B"], "days": "2027-03-01"}
{"at": "2027-02-02T09:00", "do": "challenge", "hold": "feature"}
{"at": "2027-02-02T10:00", "do": "confirm", "hold": "series"}
{"at": "2027-02-02T10:05", "do": "release", "hold": "pilot"}
END

# It exits with 1, and prints:
As of 2027-02-02T10:05

Order
  Stage A
    2027-03-01..2027-03-20: pilot (Pilot) is hold 1
  Stage B
    2027-03-01: series (Series) is confirmed

Decided challenges
  2027-02-02T10:00: feature wins none of 2027-03-01

Refused
  event 6: it owes no answer, so it has to name its days
