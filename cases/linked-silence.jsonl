{"at": "2027-03-01T09:00", "do": "hold", "hold": "drama", "production": "Drama", "stages": ["A"], "days": "2027-04-05"}
{"at": "2027-03-01T09:00", "do": "hold", "hold": "advert", "production": "Advert", "stages": ["A"], "days": "2027-04-05"}
{"at": "2027-03-01T09:00", "do": "hold", "hold": "quiz", "production": "Quiz", "stages": ["B"], "days": "2027-04-05"}
{"at": "2027-03-01T09:00", "do": "hold", "hold": "promo", "production": "Promo", "stages": ["B"], "days": "2027-04-05"}
{"at": "2027-03-01T09:00", "do": "challenge", "hold": "advert"}
{"at": "2027-03-01T10:00", "do": "challenge", "hold": "promo"}
