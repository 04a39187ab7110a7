# A hold is warned if the time that it was granted goes beyond the last safe time to confirm.
exec tmp/main cases/rules/weekends-closed.json - <<'END'
{"at": "2027-02-01T09:00", "do": "hold", "hold": "series", "production": "Series", "stages": ["B"], "days": "2027-02-12"}
{"at": "2027-02-01T09:30", "do": "hold", "hold": "pilot", "production": "Pilot", "stages": ["A", "B"], "days": "2027-02-12"}
{"at": "2027-02-01T10:00", "do": "hold", "hold": "feature", "production": "Feature", "stages": ["A"], "days": "2027-02-12"}
{"at": "2027-02-02T15:00", "do": "challenge", "hold": "feature"}
{"at": "2027-02-03T11:00", "do": "grant", "hold": "feature", "until": "2027-02-11T12:00"}
END

# It exits with 0, and prints:
As of 2027-02-03T11:00

Order
  Stage A
    2027-02-12: pilot (Pilot) is hold 1; feature (Feature) is hold 2
  Stage B
    2027-02-12: series (Series) is hold 1; pilot (Pilot) is hold 2

Running challenges
  feature is challenging for 2027-02-12, and is bound if it wins every day

Deadlines
  pilot must answer feature by 2027-02-11T12:00 for 2027-02-12
    To confirm, it must do so by 2027-02-10T00:00, so that those ahead of it have time to answer
    If it confirms:
      pilot is hold 2 and committed on 2027-02-12
      series must answer pilot by 2027-02-05T11:00 for 2027-02-12
    If it releases:
      pilot is out on 2027-02-12
      feature is confirmed on 2027-02-12
      feature wins all of 2027-02-12, and is bound
    If nobody answers by then:
      pilot is out on 2027-02-12
      feature is confirmed on 2027-02-12
      feature wins all of 2027-02-12, and is bound
