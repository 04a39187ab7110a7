{"stages": ["A", "B", "C", "D"], "answer_hours": 48}
