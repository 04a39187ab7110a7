# Coming back from standby doesn't revive a challenge.
exec tmp/main cases/rules/cancellations.json - <<'END'
{"at": "2027-02-01T09:00", "do": "hold", "hold": "pilot", "production": "Pilot", "stages": ["A"], "days": "2027-03-01"}
{"at": "2027-02-01T09:00", "do": "hold", "hold": "advert", "production": "Advert", "stages": ["A"], "days": "2027-03-02"}
{"at": "2027-02-01T09:00", "do": "hold", "hold": "feature", "production": "Feature", "stages": ["A"], "days": "2027-03-01..2027-03-02"}
{"at": "2027-02-02T09:00", "do": "challenge", "hold": "feature"}
{"at": "2027-02-02T10:00", "do": "confirm", "hold": "pilot"}
{"at": "2027-02-03T09:00", "do": "cancel", "hold": "pilot"}
{"at": "2027-02-05T09:00", "do": "confirm", "hold": "feature"}
{"at": "2027-02-08T09:00", "do": "cancel", "hold": "feature", "days": "2027-03-02"}
END

# It exits with 0, and prints:
As of 2027-02-08T09:00

Order
  Stage A
    2027-03-01: feature (Feature) is confirmed

Decided challenges
  2027-02-04T09:00: feature wins only 2027-03-02 of 2027-03-01..2027-03-02, and isn't bound

Cancellations
  2027-02-03T09:00: pilot cancels 2027-03-01
    feature is hold 1 on 2027-03-01
  2027-02-08T09:00: feature cancels 2027-03-02
