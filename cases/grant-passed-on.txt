# Once a challenge has been passed on, it's the committed hold that can grant more time.
exec tmp/main cases/rules/weekends-closed.json - --at 2027-02-09T09:00 <<'END'
{"at": "2027-02-01T09:00", "do": "hold", "hold": "series", "production": "Series", "stages": ["B"], "days": "2027-02-12"}
{"at": "2027-02-01T09:30", "do": "hold", "hold": "pilot", "production": "Pilot", "stages": ["A", "B"], "days": "2027-02-12"}
{"at": "2027-02-01T10:00", "do": "hold", "hold": "feature", "production": "Feature", "stages": ["A"], "days": "2027-02-12"}
{"at": "2027-02-02T15:00", "do": "challenge", "hold": "feature"}
{"at": "2027-02-03T11:00", "do": "grant", "hold": "feature", "until": "2027-02-11T12:00"}
{"at": "2027-02-04T09:00", "do": "confirm", "hold": "pilot"}
{"at": "2027-02-05T09:00", "do": "grant", "hold": "feature", "until": "2027-02-11T18:00"}
{"at": "2027-02-05T10:00", "do": "grant", "hold": "pilot", "until": "2027-02-10T17:00"}
END

# It exits with 1, and prints:
As of 2027-02-09T09:00

Order
  Stage A
    2027-02-12: pilot (Pilot) is hold 1 and committed; feature (Feature) is hold 2
  Stage B
    2027-02-12: series (Series) is hold 1; pilot (Pilot) is hold 2 and committed

Running challenges
  feature is challenging for 2027-02-12, and is bound if it wins every day
  pilot is challenging for 2027-02-12, and has committed to any day that it wins

Deadlines
  series must answer pilot by 2027-02-10T17:00 for 2027-02-12
    If it confirms:
      series is confirmed on 2027-02-12
      pilot is out on 2027-02-12
      feature is confirmed on 2027-02-12
      feature wins all of 2027-02-12, and is bound
    If it releases:
      series is out on 2027-02-12
      pilot is confirmed on 2027-02-12
      feature is out on 2027-02-12
      feature wins none of 2027-02-12
    If nobody answers by then:
      series is out on 2027-02-12
      pilot is confirmed on 2027-02-12
      feature is out on 2027-02-12
      feature wins none of 2027-02-12

Refused
  event 7: nobody owes it an answer
