{"at": "2027-02-01T09:00", "do": "hold", "hold": "pilot", "production": "Pilot", "stages": ["A"], "days": "2027-03-01..2027-03-03"}
{"at": "2027-02-02T09:00", "do": "hold", "hold": "feature", "production": "Feature", "stages": ["A"], "days": "2027-03-02..2027-03-03"}
{"at": "2027-02-03T09:00", "do": "hold", "hold": "advert", "production": "Advert", "stages": ["A"], "days": "2027-03-01..2027-03-03"}
{"at": "2027-02-04T09:00", "do": "confirm", "hold": "pilot", "days": "2027-03-01"}
{"at": "2027-02-08T09:00", "do": "challenge", "hold": "feature"}
