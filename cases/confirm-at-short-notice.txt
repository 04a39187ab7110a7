# A challenger that confirms takes back no time, even if short notice has since begun.
exec tmp/main cases/rules/short-notice.json - --at 2027-02-22T09:00 <<'END'
{"at": "2027-02-01T09:00", "do": "hold", "hold": "pilot", "production": "Pilot", "stages": ["A"], "days": "2027-03-01"}
{"at": "2027-02-01T09:00", "do": "hold", "hold": "feature", "production": "Feature", "stages": ["A"], "days": "2027-03-01"}
{"at": "2027-02-01T09:00", "do": "hold", "hold": "advert", "production": "Advert", "stages": ["A"], "days": "2027-03-01"}
{"at": "2027-02-21T17:00", "do": "challenge", "hold": "feature"}
{"at": "2027-02-21T18:00", "do": "challenge", "hold": "advert"}
{"at": "2027-02-22T01:00", "do": "confirm", "hold": "feature"}
END

# It exits with 0, and prints:
As of 2027-02-22T09:00

Order
  Stage A
    2027-03-01: pilot (Pilot) is hold 1; feature (Feature) is hold 2 and committed; advert (Advert) is hold 3

Running challenges
  feature is challenging for 2027-03-01, and is bound if it wins every day
  advert is challenging for 2027-03-01, and is bound if it wins every day
  feature is challenging for 2027-03-01, and has committed to any day that it wins

Deadlines
  pilot must answer feature by 2027-02-23T17:00 for 2027-03-01
    If it confirms:
      pilot is confirmed on 2027-03-01
      feature is out on 2027-03-01
      advert is out on 2027-03-01
      feature wins none of 2027-03-01
      advert wins none of 2027-03-01
    If it releases:
      pilot is out on 2027-03-01
      feature is confirmed on 2027-03-01
      advert is out on 2027-03-01
      feature wins all of 2027-03-01, and is bound
      advert wins none of 2027-03-01
    If nobody answers by then:
      pilot is out on 2027-03-01
      feature is confirmed on 2027-03-01
      advert is out on 2027-03-01
      feature wins all of 2027-03-01, and is bound
      advert wins none of 2027-03-01
