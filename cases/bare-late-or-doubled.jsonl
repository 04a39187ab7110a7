{"at": "2027-02-01T09:00", "do": "hold", "hold": "pilot", "production": "Pilot", "stages": ["A"], "days": "2027-03-01..2027-03-05"}
{"at": "2027-02-01T09:00", "do": "hold", "hold": "feature", "production": "Feature", "stages": ["A"], "days": "2027-03-01"}
{"at": "2027-02-01T09:00", "do": "hold", "hold": "series", "production": "Series", "stages": ["B"], "days": "2027-03-01..2027-03-05"}
{"at": "2027-02-01T09:00", "do": "hold", "hold": "advert", "production": "Advert", "stages": ["B"], "days": "2027-03-01, 2027-03-08"}
{"at": "2027-02-02T09:00", "do": "challenge", "hold": "feature"}
{"at": "2027-02-02T09:00", "do": "challenge", "hold": "advert", "days": "2027-03-01"}
{"at": "2027-02-02T10:00", "do": "confirm", "hold": "pilot"}
{"at": "2027-02-02T10:01", "do": "confirm", "hold": "pilot", "days": null}
{"at": "2027-02-04T09:01", "do": "release", "hold": "series"}
{"at": "2027-02-05T09:00", "do": "confirm", "hold": "series", "days": "2027-03-02..2027-03-03"}
{"at": "2027-02-05T10:00", "do": "confirm", "hold": "advert"}
