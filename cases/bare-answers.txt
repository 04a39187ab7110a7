# An answer with no days is about just the days that the hold owes, and is refused once it owes
# none.
exec tmp/main cases/rules/plain.json - <<'END'
{"at": "2027-03-01T09:00", "do": "hold", "hold": "drama", "production": "Drama", "stages": ["A"], "days": "2027-04-05..2027-04-09"}
{"at": "2027-03-01T09:00", "do": "hold", "hold": "advert", "production": "Advert", "stages": ["A"], "days": "2027-04-07"}
{"at": "2027-03-01T09:00", "do": "hold", "hold": "quiz", "production": "Quiz", "stages": ["B"], "days": "2027-04-09"}
{"at": "2027-03-01T09:00", "do": "hold", "hold": "feature", "production": "Feature", "stages": ["B"], "days": "2027-04-05..2027-04-09"}
{"at": "2027-03-01T09:00", "do": "hold", "hold": "promo", "production": "Promo", "stages": ["B"], "days": "2027-04-06"}
{"at": "2027-03-01T09:00", "do": "challenge", "hold": "advert"}
{"at": "2027-03-01T09:00", "do": "challenge", "hold": "promo"}
{"at": "2027-03-02T09:00", "do": "release", "hold": "drama"}
{"at": "2027-03-02T09:00", "do": "confirm", "hold": "feature", "days": null}
{"at": "2027-03-02T10:00", "do": "confirm", "hold": "drama"}
END

# It exits with 1, and prints:
As of 2027-03-02T10:00

Order
  Stage A
    2027-04-05..2027-04-06, 2027-04-08..2027-04-09: drama (Drama) is hold 1
    2027-04-07: advert (Advert) is confirmed
  Stage B
    2027-04-05, 2027-04-07..2027-04-08: feature (Feature) is hold 1
    2027-04-06: feature (Feature) is confirmed
    2027-04-09: quiz (Quiz) is hold 1; feature (Feature) is hold 2

Decided challenges
  2027-03-02T09:00: advert wins all of 2027-04-07, and is bound
  2027-03-02T09:00: promo wins none of 2027-04-06

Refused
  event 10: it owes no answer, so it has to name its days
