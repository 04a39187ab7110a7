# A challenge from behind can't use short notice to fall due before the one ahead of it.
exec tmp/main cases/rules/short-notice.json - --at 2027-03-04T09:00 <<'END'
{"at": "2027-03-01T09:00", "do": "hold", "hold": "drama", "production": "Drama", "stages": ["A"], "days": "2027-03-09"}
{"at": "2027-03-01T09:00", "do": "hold", "hold": "feature", "production": "Feature", "stages": ["A"], "days": "2027-03-09"}
{"at": "2027-03-01T09:00", "do": "hold", "hold": "advert", "production": "Advert", "stages": ["A"], "days": "2027-03-09"}
{"at": "2027-03-01T09:00", "do": "challenge", "hold": "feature"}
{"at": "2027-03-02T09:00", "do": "challenge", "hold": "advert"}
END

# It exits with 0, and prints:
As of 2027-03-04T09:00

Order
  Stage A
    2027-03-09: feature (Feature) is confirmed

Decided challenges
  2027-03-03T09:00: feature wins all of 2027-03-09, and is bound
  2027-03-03T09:00: advert wins none of 2027-03-09
