{"at": "2027-03-01T09:00", "do": "hold", "hold": "drama", "production": "Drama", "stages": ["A"], "days": "2027-03-09"}
{"at": "2027-03-01T09:00", "do": "hold", "hold": "feature", "production": "Feature", "stages": ["A"], "days": "2027-03-09"}
{"at": "2027-03-01T09:00", "do": "hold", "hold": "advert", "production": "Advert", "stages": ["A"], "days": "2027-03-09"}
{"at": "2027-03-01T09:00", "do": "challenge", "hold": "feature"}
{"at": "2027-03-02T09:00", "do": "challenge", "hold": "advert"}
