{"stages": ["A", "B"], "answer_hours": 48, "short_notice": {"within_days": 7, "answer_hours": 2}}
