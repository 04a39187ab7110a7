{"stages": ["A", "B"], "answer_hours": 48, "closed_weekdays": ["saturday", "sunday"]}
