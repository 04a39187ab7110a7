# A challenger gives the hold ahead of it more time to answer, until a day that's closed.
exec tmp/main cases/rules/weekends-closed.json - --at 2027-02-05T09:00 <<'END'
{"at": "2027-02-01T09:00", "do": "hold", "hold": "pilot", "production": "Pilot", "stages": ["A"], "days": "2027-03-01..2027-03-03"}
{"at": "2027-02-01T10:00", "do": "hold", "hold": "feature", "production": "Feature", "stages": ["A"], "days": "2027-03-02..2027-03-04"}
{"at": "2027-02-02T15:00", "do": "challenge", "hold": "feature"}
{"at": "2027-02-03T11:00", "do": "grant", "hold": "feature", "until": "2027-02-06T12:00"}
END

# It exits with 0, and prints:
As of 2027-02-05T09:00

Order
  Stage A
    2027-03-01: pilot (Pilot) is hold 1
    2027-03-02..2027-03-03: pilot (Pilot) is hold 1; feature (Feature) is hold 2
    2027-03-04: feature (Feature) is hold 1

Running challenges
  feature is challenging for 2027-03-02..2027-03-04, and is bound if it wins every day

Deadlines
  pilot must answer feature by 2027-02-06T12:00 for 2027-03-02..2027-03-03
    If it confirms:
      pilot is confirmed on 2027-03-02..2027-03-03
      feature is out on 2027-03-02..2027-03-03
      feature wins only 2027-03-04 of 2027-03-02..2027-03-04, and isn't bound
    If it releases:
      pilot is out on 2027-03-02..2027-03-03
      feature is confirmed on 2027-03-02..2027-03-04
      feature wins all of 2027-03-02..2027-03-04, and is bound
    If nobody answers by then:
      pilot is out on 2027-03-02..2027-03-03
      feature is confirmed on 2027-03-02..2027-03-04
      feature wins all of 2027-03-02..2027-03-04, and is bound
