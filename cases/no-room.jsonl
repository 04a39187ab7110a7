{"at": "2027-02-01T09:00", "do": "hold", "hold": "pilot", "production": "Pilot", "stages": ["A"], "days": "2027-03-01..2027-03-03"}
{"at": "2027-02-01T09:00", "do": "hold", "hold": "feature", "production": "Feature", "stages": ["A", "B"], "days": "2027-03-01..2027-03-03"}
{"at": "2027-02-02T09:00", "do": "confirm", "hold": "pilot"}
{"at": "2027-02-03T09:00", "do": "hold", "hold": "advert", "production": "Advert", "stages": ["B"], "days": "2027-03-01..2027-03-03"}
{"at": "2027-02-03T09:00", "do": "confirm", "hold": "advert", "days": "2027-03-02"}
{"at": "2027-02-04T09:00", "do": "hold", "hold": "promo", "production": "Promo", "stages": ["B"], "days": "2027-03-03"}
{"at": "2027-02-05T09:00", "do": "hold", "hold": "series", "production": "Series", "stages": ["A"], "days": "2027-03-01..2027-03-03"}
{"at": "2027-02-06T09:00", "do": "hold", "hold": "pickups", "production": "Series", "stages": ["A"], "days": "2027-03-02"}
{"at": "2027-02-08T09:00", "do": "cancel", "hold": "pilot"}
{"at": "2027-02-09T09:00", "do": "cancel", "hold": "advert"}
