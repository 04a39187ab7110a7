{"at": "2027-02-01T09:00", "do": "hold", "hold": "pilot", "production": "Pilot", "stages": ["A"], "days": "2027-03-01"}
{"at": "2027-02-01T09:00", "do": "hold", "hold": "feature", "production": "Feature", "stages": ["A", "B"], "days": "2027-03-01"}
{"at": "2027-02-01T09:00", "do": "hold", "hold": "advert", "production": "Advert", "stages": ["B"], "days": "2027-02-10, 2027-03-01"}
{"at": "2027-02-02T09:00", "do": "challenge", "hold": "feature"}
{"at": "2027-02-02T10:00", "do": "challenge", "hold": "advert"}
{"at": "2027-02-02T11:00", "do": "grant", "hold": "feature", "until": "2027-02-12T12:00"}
{"at": "2027-02-02T12:00", "do": "confirm", "hold": "feature"}
{"at": "2027-02-02T13:00", "do": "grant", "hold": "feature", "until": "2027-02-12T12:00"}
{"at": "2027-02-02T14:00", "do": "grant", "hold": "feature", "until": "2027-02-08T12:00"}
