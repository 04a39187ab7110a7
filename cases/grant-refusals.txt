# A grant is refused for an unknown hold, if nobody owes it an answer, if it gives no more time, or
# if it runs into the first day.
exec tmp/main cases/rules/weekends-closed.json - <<'END'
{"at": "2027-02-01T09:00", "do": "hold", "hold": "pilot", "production": "Pilot", "stages": ["A"], "days": "2027-03-01..2027-03-03"}
{"at": "2027-02-01T10:00", "do": "hold", "hold": "feature", "production": "Feature", "stages": ["A"], "days": "2027-03-02..2027-03-04"}
{"at": "2027-02-02T15:00", "do": "challenge", "hold": "feature"}
{"at": "2027-02-03T11:00", "do": "grant", "hold": "advert", "until": "2027-02-08T10:00"}
{"at": "2027-02-03T11:00", "do": "grant", "hold": "pilot", "until": "2027-02-08T10:00"}
{"at": "2027-02-03T11:00", "do": "grant", "hold": "feature", "until": "2027-02-04T15:00"}
{"at": "2027-02-03T11:00", "do": "grant", "hold": "feature", "until": "2027-02-01T15:00"}
{"at": "2027-02-03T11:00", "do": "grant", "hold": "feature", "until": "2027-03-02T00:01"}
{"at": "2027-02-03T11:00", "do": "grant", "hold": "feature", "until": "2027-03-02T00:00"}
END

# It exits with 1, and prints:
As of 2027-02-03T11:00

Order
  Stage A
    2027-03-01: pilot (Pilot) is hold 1
    2027-03-02..2027-03-03: pilot (Pilot) is hold 1; feature (Feature) is hold 2
    2027-03-04: feature (Feature) is hold 1

Running challenges
  feature is challenging for 2027-03-02..2027-03-04, and is bound if it wins every day

Deadlines
  pilot must answer feature by 2027-03-02T00:00 for 2027-03-02..2027-03-03
    If it confirms:
      pilot is confirmed on 2027-03-02..2027-03-03
      feature is out on 2027-03-02..2027-03-03
      feature wins only 2027-03-04 of 2027-03-02..2027-03-04, and isn't bound
    If it releases:
      pilot is out on 2027-03-02..2027-03-03
      feature is confirmed on 2027-03-02..2027-03-04
      feature wins all of 2027-03-02..2027-03-04, and is bound
    If nobody answers by then:
      pilot is out on 2027-03-02..2027-03-03
      feature is confirmed on 2027-03-02..2027-03-04
      feature wins all of 2027-03-02..2027-03-04, and is bound

Refused
  event 4: there's no hold of that name
  event 5: nobody owes it an answer
  event 6: that would give no more time
  event 7: that would give no more time
  event 8: answers are due by the start of 2027-03-02
