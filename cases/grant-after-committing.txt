# A grant can put back a challenge from behind once that has had its answer, but not beyond the
# start of its first day.
exec tmp/main cases/rules/plain.json - <<'END'
{"at": "2027-02-01T09:00", "do": "hold", "hold": "pilot", "production": "Pilot", "stages": ["A"], "days": "2027-03-01"}
{"at": "2027-02-01T09:00", "do": "hold", "hold": "feature", "production": "Feature", "stages": ["A", "B"], "days": "2027-03-01"}
{"at": "2027-02-01T09:00", "do": "hold", "hold": "advert", "production": "Advert", "stages": ["B"], "days": "2027-02-10, 2027-03-01"}
{"at": "2027-02-02T09:00", "do": "challenge", "hold": "feature"}
{"at": "2027-02-02T10:00", "do": "challenge", "hold": "advert"}
{"at": "2027-02-02T11:00", "do": "grant", "hold": "feature", "until": "2027-02-12T12:00"}
{"at": "2027-02-02T12:00", "do": "confirm", "hold": "feature"}
{"at": "2027-02-02T13:00", "do": "grant", "hold": "feature", "until": "2027-02-12T12:00"}
{"at": "2027-02-02T14:00", "do": "grant", "hold": "feature", "until": "2027-02-08T12:00"}
END

# It exits with 1, and prints:
As of 2027-02-02T14:00

Order
  Stage A
    2027-03-01: pilot (Pilot) is hold 1; feature (Feature) is hold 2 and committed
  Stage B
    2027-02-10: advert (Advert) is hold 1
    2027-03-01: feature (Feature) is hold 1 and committed; advert (Advert) is hold 2

Running challenges
  feature is challenging for 2027-03-01, and is bound if it wins every day
  advert is challenging for 2027-02-10, 2027-03-01, and is bound if it wins every day
  feature is challenging for 2027-03-01, and has committed to any day that it wins

Deadlines
  pilot must answer feature by 2027-02-08T12:00 for 2027-03-01
    If it confirms:
      advert is confirmed on 2027-02-10, 2027-03-01
      pilot is confirmed on 2027-03-01
      feature is out on 2027-03-01
      feature wins none of 2027-03-01
      advert wins all of 2027-02-10, 2027-03-01, and is bound
    If it releases:
      pilot is out on 2027-03-01
      feature is confirmed on 2027-03-01
      advert is out on 2027-03-01
      feature wins all of 2027-03-01, and is bound
      advert wins only 2027-02-10 of 2027-02-10, 2027-03-01, and isn't bound
    If nobody answers by then:
      pilot is out on 2027-03-01
      feature is confirmed on 2027-03-01
      advert is out on 2027-03-01
      feature wins all of 2027-03-01, and is bound
      advert wins only 2027-02-10 of 2027-02-10, 2027-03-01, and isn't bound

Refused
  event 6: advert is waiting behind it, and has to grant the time first
  event 8: answers are due by the start of 2027-02-10
