{"stages": ["A", "B"], "answer_hours": 48, "closed_weekdays": ["saturday", "sunday"], "holidays": "2027-02-08"}
