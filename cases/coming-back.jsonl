{"at": "2027-02-01T09:00", "do": "hold", "hold": "pilot", "production": "Pilot", "stages": ["A"], "days": "2027-03-01..2027-03-05"}
{"at": "2027-02-02T09:00", "do": "hold", "hold": "feature", "production": "Feature", "stages": ["A", "B"], "days": "2027-03-03..2027-03-06"}
{"at": "2027-02-03T09:00", "do": "hold", "hold": "advert", "production": "Advert", "stages": ["A"], "days": "2027-03-02..2027-03-03"}
{"at": "2027-02-08T09:00", "do": "challenge", "hold": "feature"}
{"at": "2027-02-09T09:00", "do": "confirm", "hold": "pilot", "days": "2027-03-01..2027-03-05"}
{"at": "2027-02-10T09:00", "do": "hold", "hold": "series", "production": "Series", "stages": ["A"], "days": "2027-03-05..2027-03-08"}
{"at": "2027-02-15T09:00", "do": "cancel", "hold": "pilot", "days": "2027-03-03..2027-03-05"}
