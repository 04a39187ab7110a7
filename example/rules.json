{
  "stages": ["A", "B"],
  "answer_hours": 48,
  "short_notice": {"within_days": 7, "answer_hours": 24},
  "closed_weekdays": ["saturday", "sunday"],
  "holidays": "2027-02-15",
  "max_holds": 3
}
