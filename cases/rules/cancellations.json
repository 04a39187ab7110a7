{"stages": ["A", "B"], "answer_hours": 48, "cancellations": true}
