{"at": "2027-02-01T09:00", "do": "hold", "hold": "pilot", "production": "Pilot", "stages": ["A"], "days": "2027-03-01..2027-03-20"}
{"at": "2027-02-01T09:00", "do": "hold", "hold": "series", "production": "Series", "stages": ["B"], "days": "2027-03-01"}
{"at": "2027-02-01T09:00", "do": "hold", "hold": "feature", "production": "Feature", "stages": ["A", "B"], "days": "2027-03-01"}
{"at": "2027-02-02T09:00", "do": "challenge", "hold": "feature"}
{"at": "2027-02-02T10:00", "do": "confirm", "hold": "series"}
{"at": "2027-02-02T10:05", "do": "release", "hold": "pilot"}
