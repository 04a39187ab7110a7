{"at": "2027-02-01T09:00", "do": "hold", "hold": "series", "production": "Series", "stages": ["B"], "days": "2027-02-12"}
{"at": "2027-02-01T09:30", "do": "hold", "hold": "pilot", "production": "Pilot", "stages": ["A", "B"], "days": "2027-02-12"}
{"at": "2027-02-01T10:00", "do": "hold", "hold": "feature", "production": "Feature", "stages": ["A"], "days": "2027-02-12"}
{"at": "2027-02-02T15:00", "do": "challenge", "hold": "feature"}
{"at": "2027-02-03T11:00", "do": "grant", "hold": "feature", "until": "2027-02-11T12:00"}
