{"at": "2027-02-01T09:00", "do": "hold", "hold": "pilot", "production": "Pilot", "stages": ["A"], "days": "2027-03-01..2027-03-04"}
{"at": "2027-02-01T09:00", "do": "hold", "hold": "feature", "production": "Feature", "stages": ["A"], "days": "2027-03-01..2027-03-04"}
{"at": "2027-02-01T09:00", "do": "hold", "hold": "advert", "production": "Advert", "stages": ["A"], "days": "2027-03-01..2027-03-04"}
{"at": "2027-02-01T09:00", "do": "hold", "hold": "promo", "production": "Promo", "stages": ["A"], "days": "2027-03-03..2027-03-05"}
{"at": "2027-02-02T09:00", "do": "confirm", "hold": "pilot"}
{"at": "2027-02-03T09:00", "do": "release", "hold": "feature", "days": "2027-03-03"}
{"at": "2027-02-03T09:00", "do": "extend", "hold": "feature", "days": "2027-03-02..2027-03-03"}
{"at": "2027-02-04T09:00", "do": "shift", "hold": "advert", "days": "2027-03-01..2027-03-03, 2027-03-06"}
{"at": "2027-02-05T09:00", "do": "release", "hold": "promo"}
{"at": "2027-02-05T09:00", "do": "challenge", "hold": "feature", "days": "2027-03-02"}
{"at": "2027-03-02T09:00", "do": "cancel", "hold": "pilot", "days": "2027-03-01..2027-03-02"}
