{"at": "2027-03-01T09:00", "do": "hold", "hold": "drama", "production": "Drama", "stages": ["A"], "days": "2027-04-05..2072-04-09"}
{"at": "2027-03-01T09:00", "do": "hold", "hold": "drama", "production": "Drama", "stages": ["A"], "days": "2037-03-08"}
{"at": "2027-03-01T09:00", "do": "extend", "hold": "drama", "days": "2037-03-09"}
{"at": "2027-03-01T09:00", "do": "shift", "hold": "drama", "days": "2037-03-07..2037-03-10"}
{"at": "2027-03-02T00:00", "do": "extend", "hold": "drama", "days": "2037-03-09"}
