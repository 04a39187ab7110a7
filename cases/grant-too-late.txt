# A challenger can't grant time once the deadline has passed.
exec tmp/main cases/rules/weekends-closed.json - <<'END'
{"at": "2027-02-01T09:00", "do": "hold", "hold": "pilot", "production": "Pilot", "stages": ["A"], "days": "2027-03-01..2027-03-03"}
{"at": "2027-02-01T10:00", "do": "hold", "hold": "feature", "production": "Feature", "stages": ["A"], "days": "2027-03-02..2027-03-04"}
{"at": "2027-02-02T15:00", "do": "challenge", "hold": "feature"}
{"at": "2027-02-03T11:00", "do": "grant", "hold": "feature", "until": "2027-02-08T10:00"}
{"at": "2027-02-08T10:01", "do": "grant", "hold": "feature", "until": "2027-02-09T10:00"}
END

# It exits with 1, and prints:
As of 2027-02-08T10:01

Order
  Stage A
    2027-03-01: pilot (Pilot) is hold 1
    2027-03-02..2027-03-04: feature (Feature) is confirmed

Decided challenges
  2027-02-08T10:00: feature wins all of 2027-03-02..2027-03-04, and is bound

Refused
  event 5: nobody owes it an answer
