{"at": "2027-03-01T09:00", "do": "hold", "hold": "drama", "production": "Drama", "stages": ["A"], "days": "2027-04-05..2027-04-09"}
{"at": "2027-03-01T09:00", "do": "hold", "hold": "advert", "production": "Advert", "stages": ["A"], "days": "2027-04-07"}
{"at": "2027-03-01T09:00", "do": "hold", "hold": "quiz", "production": "Quiz", "stages": ["B"], "days": "2027-04-09"}
{"at": "2027-03-01T09:00", "do": "hold", "hold": "feature", "production": "Feature", "stages": ["B"], "days": "2027-04-05..2027-04-09"}
{"at": "2027-03-01T09:00", "do": "hold", "hold": "promo", "production": "Promo", "stages": ["B"], "days": "2027-04-06"}
{"at": "2027-03-01T09:00", "do": "challenge", "hold": "advert"}
{"at": "2027-03-01T09:00", "do": "challenge", "hold": "promo"}
{"at": "2027-03-02T09:00", "do": "release", "hold": "drama"}
{"at": "2027-03-02T09:00", "do": "confirm", "hold": "feature", "days": null}
{"at": "2027-03-02T10:00", "do": "confirm", "hold": "drama"}
