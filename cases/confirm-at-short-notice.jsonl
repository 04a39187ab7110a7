{"at": "2027-02-01T09:00", "do": "hold", "hold": "pilot", "production": "Pilot", "stages": ["A"], "days": "2027-03-01"}
{"at": "2027-02-01T09:00", "do": "hold", "hold": "feature", "production": "Feature", "stages": ["A"], "days": "2027-03-01"}
{"at": "2027-02-01T09:00", "do": "hold", "hold": "advert", "production": "Advert", "stages": ["A"], "days": "2027-03-01"}
{"at": "2027-02-21T17:00", "do": "challenge", "hold": "feature"}
{"at": "2027-02-21T18:00", "do": "challenge", "hold": "advert"}
{"at": "2027-02-22T01:00", "do": "confirm", "hold": "feature"}
