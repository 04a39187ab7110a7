{"at": "2027-02-01T09:00", "do": "hold", "hold": "series", "production": "Series", "stages": ["C"], "days": "2027-03-01"}
{"at": "2027-02-01T09:00", "do": "hold", "hold": "pilot", "production": "Pilot", "stages": ["A", "D"], "days": "2027-03-01"}
{"at": "2027-02-01T09:00", "do": "hold", "hold": "feature", "production": "Feature", "stages": ["A", "B"], "days": "2027-03-01"}
{"at": "2027-02-01T09:00", "do": "hold", "hold": "advert", "production": "Advert", "stages": ["B"], "days": "2027-03-01"}
{"at": "2027-02-01T09:00", "do": "hold", "hold": "promo", "production": "Promo", "stages": ["C", "D"], "days": "2027-03-01"}
{"at": "2027-02-26T12:00", "do": "challenge", "hold": "promo"}
{"at": "2027-02-26T12:00", "do": "challenge", "hold": "advert"}
