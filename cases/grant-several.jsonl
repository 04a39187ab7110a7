{"at": "2027-02-01T09:00", "do": "hold", "hold": "pilot", "production": "Pilot", "stages": ["A"], "days": "2027-02-15, 2027-03-01"}
{"at": "2027-02-01T09:30", "do": "hold", "hold": "advert", "production": "Advert", "stages": ["A"], "days": "2027-03-08"}
{"at": "2027-02-01T10:00", "do": "hold", "hold": "feature", "production": "Feature", "stages": ["A"], "days": "2027-02-15, 2027-03-01, 2027-03-08"}
{"at": "2027-02-02T09:00", "do": "challenge", "hold": "feature", "days": "2027-03-01"}
{"at": "2027-02-02T12:00", "do": "challenge", "hold": "feature", "days": "2027-02-15"}
{"at": "2027-02-03T16:00", "do": "challenge", "hold": "feature", "days": "2027-03-08"}
{"at": "2027-02-03T17:00", "do": "grant", "hold": "feature", "until": "2027-02-16T09:00"}
{"at": "2027-02-03T17:05", "do": "grant", "hold": "feature", "until": "2027-02-05T12:00"}
