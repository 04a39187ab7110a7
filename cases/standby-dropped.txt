# A hold drops off standby with no word when the one that has the day becomes bound. Advert is still
# on standby for March 3, but no longer for March 1.
exec tmp/main cases/rules/cancellations.json - --at 2027-02-06T09:00 <<'END'
{"at": "2027-02-01T09:00", "do": "hold", "hold": "pilot", "production": "Pilot", "stages": ["A"], "days": "2027-03-02"}
{"at": "2027-02-01T09:00", "do": "hold", "hold": "feature", "production": "Feature", "stages": ["A"], "days": "2027-03-01..2027-03-03"}
{"at": "2027-02-01T09:00", "do": "hold", "hold": "advert", "production": "Advert", "stages": ["A"], "days": "2027-03-01, 2027-03-03"}
{"at": "2027-02-02T09:00", "do": "confirm", "hold": "feature", "days": "2027-03-01, 2027-03-03"}
{"at": "2027-02-03T09:00", "do": "challenge", "hold": "feature", "days": "2027-03-01..2027-03-02"}
END

# It exits with 0, and prints:
As of 2027-02-06T09:00

Order
  Stage A
    2027-03-01..2027-03-03: feature (Feature) is confirmed

Standby
  Stage A
    2027-03-03: advert (Advert)

Decided challenges
  2027-02-05T09:00: feature wins all of 2027-03-01..2027-03-02, and is bound
