{"at": "2027-02-01T09:00", "do": "hold", "hold": "pilot", "production": "Night Shift", "stages": ["A"], "days": "2027-03-01..2027-03-03"}
{"at": "2027-02-01T14:00", "do": "hold", "hold": "feature", "production": "Long Winter", "stages": ["A", "B"], "days": "2027-03-02..2027-03-04"}
{"at": "2027-02-02T10:00", "do": "hold", "hold": "advert", "production": "Fizz Cola", "stages": ["B"], "days": "2027-03-03"}
{"at": "2027-02-03T11:00", "do": "extend", "hold": "pilot", "days": "2027-03-04"}
{"at": "2027-02-05T15:00", "do": "challenge", "hold": "feature"}
