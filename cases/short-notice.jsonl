{"at": "2027-03-01T09:00", "do": "hold", "hold": "drama", "production": "Drama", "stages": ["A"], "days": "2027-09-06..2027-09-10"}
{"at": "2027-03-01T09:00", "do": "hold", "hold": "advert", "production": "Advert", "stages": ["A"], "days": "2027-03-02, 2027-03-05, 2027-09-06..2027-09-10"}
{"at": "2027-03-01T09:00", "do": "challenge", "hold": "advert"}
{"at": "2027-03-01T09:00", "do": "challenge", "hold": "advert", "days": "2027-03-05, 2027-09-06..2027-09-10"}
