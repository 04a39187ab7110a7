{"stages": ["A", "B", "C"], "answer_hours": 48}
