{"at": "2027-02-01T09:00", "do": "hold", "hold": "pilot", "production": "Pilot", "stages": ["A"], "days": "2027-09-01"}
{"at": "2027-02-01T09:00", "do": "hold", "hold": "feature", "production": "Feature", "stages": ["A"], "days": "2027-09-01"}
{"at": "2027-02-01T09:00", "do": "hold", "hold": "advert", "production": "Advert", "stages": ["A"], "days": "2027-09-01"}
{"at": "2027-02-02T09:00", "do": "challenge", "hold": "feature"}
{"at": "2027-02-02T10:00", "do": "challenge", "hold": "advert"}
{"at": "2027-02-03T09:00", "do": "grant", "hold": "feature", "until": "2027-09-01T00:00"}
{"at": "2027-02-03T10:00", "do": "grant", "hold": "advert", "until": "2027-02-08T12:00"}
{"at": "2027-02-03T10:05", "do": "grant", "hold": "feature", "until": "2027-02-08T12:00"}
