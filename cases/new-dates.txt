# An extension or a shift goes last on its new dates, and a deadline skips weekends and holidays.
exec tmp/main cases/rules/holiday.json - <<'END'
{"at": "2027-02-01T09:00", "do": "hold", "hold": "pilot", "production": "Pilot", "stages": ["A"], "days": "2027-03-01..2027-03-03"}
{"at": "2027-02-01T09:00", "do": "hold", "hold": "feature", "production": "Feature", "stages": ["A"], "days": "2027-03-02..2027-03-05"}
{"at": "2027-02-02T09:00", "do": "extend", "hold": "pilot", "days": "2027-03-04"}
{"at": "2027-02-03T09:00", "do": "shift", "hold": "pilot", "days": "2027-03-02..2027-03-05"}
{"at": "2027-02-05T15:00", "do": "challenge", "hold": "feature", "days": "2027-03-02..2027-03-03"}
{"at": "2027-02-09T09:00", "do": "confirm", "hold": "pilot", "days": "2027-03-02"}
END

# It exits with 0, and prints:
As of 2027-02-09T09:00

Order
  Stage A
    2027-03-02: pilot (Pilot) is confirmed
    2027-03-03: pilot (Pilot) is hold 1; feature (Feature) is hold 2
    2027-03-04..2027-03-05: feature (Feature) is hold 1; pilot (Pilot) is hold 2

Running challenges
  feature is challenging for 2027-03-02..2027-03-03, and has lost 2027-03-02, so it won't be bound

Deadlines
  pilot must answer feature by 2027-02-10T15:00 for 2027-03-03
    If it confirms:
      pilot is confirmed on 2027-03-03
      feature is out on 2027-03-03
      feature wins none of 2027-03-02..2027-03-03
    If it releases:
      pilot is out on 2027-03-03
      feature is hold 1 on 2027-03-03
      feature wins only 2027-03-03 of 2027-03-02..2027-03-03, and isn't bound
    If nobody answers by then:
      pilot is out on 2027-03-03
      feature is hold 1 on 2027-03-03
      feature wins only 2027-03-03 of 2027-03-02..2027-03-03, and isn't bound
