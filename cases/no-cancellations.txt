# Unless the rules allow cancellations, a confirmation is final and nobody goes on standby.
exec tmp/main cases/rules/plain.json - <<'END'
{"at": "2027-02-01T09:00", "do": "hold", "hold": "pilot", "production": "Pilot", "stages": ["A"], "days": "2027-03-01..2027-03-02"}
{"at": "2027-02-02T09:00", "do": "hold", "hold": "feature", "production": "Feature", "stages": ["A"], "days": "2027-03-02..2027-03-03"}
{"at": "2027-02-03T09:00", "do": "confirm", "hold": "pilot"}
{"at": "2027-02-04T09:00", "do": "extend", "hold": "feature", "days": "2027-03-02"}
{"at": "2027-02-05T09:00", "do": "cancel", "hold": "pilot"}
END

# It exits with 1, and prints:
As of 2027-02-05T09:00

Order
  Stage A
    2027-03-01..2027-03-02: pilot (Pilot) is confirmed
    2027-03-03: feature (Feature) is hold 1

Refused
  event 4: another hold has confirmed 2027-03-02
  event 5: the studio allows no cancellations
