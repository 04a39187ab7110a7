{"at": "2027-02-01T09:00", "do": "hold", "hold": "pilot", "production": "Pilot", "stages": ["A"], "days": "2027-03-02"}
{"at": "2027-02-01T09:00", "do": "hold", "hold": "feature", "production": "Feature", "stages": ["A"], "days": "2027-03-01..2027-03-04"}
{"at": "2027-02-01T09:00", "do": "hold", "hold": "advert", "production": "Advert", "stages": ["A"], "days": "2027-03-01..2027-03-03"}
{"at": "2027-02-02T09:00", "do": "confirm", "hold": "feature", "days": "2027-03-01, 2027-03-03"}
{"at": "2027-02-02T09:00", "do": "challenge", "hold": "feature", "days": "2027-03-01..2027-03-02"}
{"at": "2027-02-03T09:00", "do": "cancel", "hold": "feature", "days": "2027-03-01"}
{"at": "2027-02-03T09:00", "do": "release", "hold": "pilot"}
{"at": "2027-02-04T09:00", "do": "cancel", "hold": "feature"}
{"at": "2027-02-04T09:00", "do": "cancel", "hold": "feature", "days": "2027-03-03..2027-03-04"}
{"at": "2027-02-04T09:00", "do": "cancel", "hold": "advert", "days": "2027-03-03"}
{"at": "2027-02-04T09:00", "do": "release", "hold": "feature", "days": "2027-03-03"}
{"at": "2027-02-05T09:00", "do": "hold", "hold": "promo", "production": "Promo", "stages": ["A"], "days": "2027-03-02..2027-03-03"}
{"at": "2027-02-08T09:00", "do": "hold", "hold": "one", "production": "One", "stages": ["B"], "days": "2027-03-09"}
{"at": "2027-02-08T09:00", "do": "hold", "hold": "two", "production": "Two", "stages": ["A", "B"], "days": "2027-03-09"}
{"at": "2027-02-08T09:00", "do": "hold", "hold": "three", "production": "Three", "stages": ["A"], "days": "2027-03-09"}
{"at": "2027-02-08T09:00", "do": "challenge", "hold": "three"}
{"at": "2027-02-09T09:00", "do": "confirm", "hold": "two"}
{"at": "2027-02-12T09:00", "do": "cancel", "hold": "two"}
