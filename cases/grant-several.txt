# A grant moves each of its hold's challenges that's due sooner, and is refused if one of them can't
# wait.
exec tmp/main cases/rules/weekends-closed.json - <<'END'
{"at": "2027-02-01T09:00", "do": "hold", "hold": "pilot", "production": "Pilot", "stages": ["A"], "days": "2027-02-15, 2027-03-01"}
{"at": "2027-02-01T09:30", "do": "hold", "hold": "advert", "production": "Advert", "stages": ["A"], "days": "2027-03-08"}
{"at": "2027-02-01T10:00", "do": "hold", "hold": "feature", "production": "Feature", "stages": ["A"], "days": "2027-02-15, 2027-03-01, 2027-03-08"}
{"at": "2027-02-02T09:00", "do": "challenge", "hold": "feature", "days": "2027-03-01"}
{"at": "2027-02-02T12:00", "do": "challenge", "hold": "feature", "days": "2027-02-15"}
{"at": "2027-02-03T16:00", "do": "challenge", "hold": "feature", "days": "2027-03-08"}
{"at": "2027-02-03T17:00", "do": "grant", "hold": "feature", "until": "2027-02-16T09:00"}
{"at": "2027-02-03T17:05", "do": "grant", "hold": "feature", "until": "2027-02-05T12:00"}
END

# It exits with 1, and prints:
As of 2027-02-03T17:05

Order
  Stage A
    2027-02-15, 2027-03-01: pilot (Pilot) is hold 1; feature (Feature) is hold 2
    2027-03-08: advert (Advert) is hold 1; feature (Feature) is hold 2

Running challenges
  feature is challenging for 2027-03-01, and is bound if it wins every day
  feature is challenging for 2027-02-15, and is bound if it wins every day
  feature is challenging for 2027-03-08, and is bound if it wins every day

Deadlines
  pilot must answer feature by 2027-02-05T12:00 for 2027-03-01
    If it confirms:
      pilot is confirmed on 2027-03-01
      feature is out on 2027-03-01
      feature wins none of 2027-03-01
    If it releases:
      pilot is out on 2027-03-01
      feature is confirmed on 2027-03-01
      feature wins all of 2027-03-01, and is bound
    If nobody answers by then:
      pilot is out on 2027-03-01
      feature is confirmed on 2027-03-01
      feature wins all of 2027-03-01, and is bound
  pilot must answer feature by 2027-02-05T12:00 for 2027-02-15
    If it confirms:
      pilot is confirmed on 2027-02-15
      feature is out on 2027-02-15
      feature wins none of 2027-02-15
    If it releases:
      pilot is out on 2027-02-15
      feature is confirmed on 2027-02-15
      feature wins all of 2027-02-15, and is bound
    If nobody answers by then:
      pilot is out on 2027-02-15
      feature is confirmed on 2027-02-15
      feature wins all of 2027-02-15, and is bound
  advert must answer feature by 2027-02-05T16:00 for 2027-03-08
    If it confirms:
      advert is confirmed on 2027-03-08
      feature is out on 2027-03-08
      feature wins none of 2027-03-08
    If it releases:
      advert is out on 2027-03-08
      feature is confirmed on 2027-03-08
      feature wins all of 2027-03-08, and is bound
    If nobody answers by then:
      advert is out on 2027-03-08
      feature is confirmed on 2027-03-08
      feature wins all of 2027-03-08, and is bound

Refused
  event 7: answers are due by the start of 2027-02-15
