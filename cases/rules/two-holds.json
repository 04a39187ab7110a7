{"stages": ["A", "B"], "answer_hours": 48, "max_holds": 2}
