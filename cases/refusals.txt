# Each event that breaks a rule is listed with its reason, and the rest go ahead.
exec tmp/main cases/rules/two-holds.json - <<'END'
{"at": "2027-02-01T09:00", "do": "hold", "hold": "pilot", "production": "Pilot", "stages": ["A"], "days": "2027-03-01"}
{"at": "2027-02-01T09:00", "do": "hold", "hold": "pilot", "production": "Pilot", "stages": ["B"], "days": "2027-03-02"}
{"at": "2027-02-01T09:00", "do": "hold", "hold": "advert", "production": "Advert", "stages": ["C"], "days": "2027-03-01"}
{"at": "2027-02-01T09:00", "do": "hold", "hold": "advert", "production": "Advert", "stages": ["B"], "days": ""}
{"at": "2027-02-01T09:00", "do": "hold", "hold": "reshoot", "production": "Pilot", "stages": ["A"], "days": "2027-03-01"}
{"at": "2027-02-01T09:00", "do": "hold", "hold": "feature", "production": "Feature", "stages": ["A", "B"], "days": "2027-03-01"}
{"at": "2027-02-01T09:00", "do": "hold", "hold": "advert", "production": "Advert", "stages": ["B", "A"], "days": "2027-03-01"}
{"at": "2027-02-02T09:00", "do": "confirm", "hold": "feature"}
{"at": "2027-02-02T09:00", "do": "challenge", "hold": "pilot"}
{"at": "2027-02-02T09:00", "do": "challenge", "hold": "feature"}
{"at": "2027-02-02T09:00", "do": "challenge", "hold": "pilot"}
{"at": "2027-02-03T09:00", "do": "release", "hold": "pilot"}
END

# It exits with 1, and prints:
As of 2027-02-03T09:00

Order
  Stage A
    2027-03-01: feature (Feature) is confirmed
  Stage B
    2027-03-01: feature (Feature) is confirmed

Decided challenges
  2027-02-03T09:00: feature wins all of 2027-03-01, and is bound

Refused
  event 2: there's already a hold of that name
  event 3: the studio has no stage C
  event 4: there are no days to act on
  event 5: the production already holds stage A on 2027-03-01
  event 7: stage A has no room for another hold on 2027-03-01
  event 8: it isn't first on 2027-03-01, so it has to challenge
  event 9: there's nobody ahead of it to challenge
  event 11: it has been challenged for 2027-03-01, and has to confirm or release
