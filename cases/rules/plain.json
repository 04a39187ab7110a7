{"stages": ["A", "B"], "answer_hours": 48}
