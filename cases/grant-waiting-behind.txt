# A grant ties up no challenger that never agreed, since the one behind has to grant the time first.
exec tmp/main cases/rules/plain.json - <<'END'
{"at": "2027-02-01T09:00", "do": "hold", "hold": "pilot", "production": "Pilot", "stages": ["A"], "days": "2027-09-01"}
{"at": "2027-02-01T09:00", "do": "hold", "hold": "feature", "production": "Feature", "stages": ["A"], "days": "2027-09-01"}
{"at": "2027-02-01T09:00", "do": "hold", "hold": "advert", "production": "Advert", "stages": ["A"], "days": "2027-09-01"}
{"at": "2027-02-02T09:00", "do": "challenge", "hold": "feature"}
{"at": "2027-02-02T10:00", "do": "challenge", "hold": "advert"}
{"at": "2027-02-03T09:00", "do": "grant", "hold": "feature", "until": "2027-09-01T00:00"}
{"at": "2027-02-03T10:00", "do": "grant", "hold": "advert", "until": "2027-02-08T12:00"}
{"at": "2027-02-03T10:05", "do": "grant", "hold": "feature", "until": "2027-02-08T12:00"}
END

# It exits with 1, and prints:
As of 2027-02-03T10:05

Order
  Stage A
    2027-09-01: pilot (Pilot) is hold 1; feature (Feature) is hold 2; advert (Advert) is hold 3

Running challenges
  feature is challenging for 2027-09-01, and is bound if it wins every day
  advert is challenging for 2027-09-01, and is bound if it wins every day

Deadlines
  pilot must answer feature by 2027-02-08T12:00 for 2027-09-01
    If it confirms:
      pilot is confirmed on 2027-09-01
      feature is out on 2027-09-01
      advert is out on 2027-09-01
      feature wins none of 2027-09-01
      advert wins none of 2027-09-01
    If it releases:
      pilot is out on 2027-09-01
      feature is confirmed on 2027-09-01
      advert is out on 2027-09-01
      feature wins all of 2027-09-01, and is bound
      advert wins none of 2027-09-01
    If nobody answers by then:
      pilot is out on 2027-09-01
      feature is confirmed on 2027-09-01
      advert is out on 2027-09-01
      feature wins all of 2027-09-01, and is bound
      advert wins none of 2027-09-01
  feature must answer advert by 2027-02-08T12:00 for 2027-09-01
    If it confirms:
      feature is hold 2 and committed on 2027-09-01
    If it releases:
      that would be refused: its own challenge for 2027-09-01 is still running
    If nobody answers by then:
      pilot is out on 2027-09-01
      feature is confirmed on 2027-09-01
      advert is out on 2027-09-01
      feature wins all of 2027-09-01, and is bound
      advert wins none of 2027-09-01

Refused
  event 6: advert is waiting behind it, and has to grant the time first
