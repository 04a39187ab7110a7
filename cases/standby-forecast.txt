# A forecast says who would go on standby.
exec tmp/main cases/rules/cancellations.json - <<'END'
{"at": "2027-02-01T09:00", "do": "hold", "hold": "pilot", "production": "Pilot", "stages": ["A"], "days": "2027-03-01..2027-03-03"}
{"at": "2027-02-02T09:00", "do": "hold", "hold": "feature", "production": "Feature", "stages": ["A"], "days": "2027-03-02..2027-03-03"}
{"at": "2027-02-03T09:00", "do": "hold", "hold": "advert", "production": "Advert", "stages": ["A"], "days": "2027-03-01..2027-03-03"}
{"at": "2027-02-04T09:00", "do": "confirm", "hold": "pilot", "days": "2027-03-01"}
{"at": "2027-02-08T09:00", "do": "challenge", "hold": "feature"}
END

# It exits with 0, and prints:
As of 2027-02-08T09:00

Order
  Stage A
    2027-03-01: pilot (Pilot) is confirmed
    2027-03-02..2027-03-03: pilot (Pilot) is hold 1; feature (Feature) is hold 2; advert (Advert) is hold 3

Standby
  Stage A
    2027-03-01: advert (Advert)

Running challenges
  feature is challenging for 2027-03-02..2027-03-03, and is bound if it wins every day

Deadlines
  pilot must answer feature by 2027-02-10T09:00 for 2027-03-02..2027-03-03
    If it confirms:
      pilot is confirmed on 2027-03-02..2027-03-03
      feature goes on standby for 2027-03-02..2027-03-03
      advert goes on standby for 2027-03-02..2027-03-03
      feature wins none of 2027-03-02..2027-03-03
    If it releases:
      pilot is out on 2027-03-02..2027-03-03
      feature is confirmed on 2027-03-02..2027-03-03
      advert is out on 2027-03-02..2027-03-03
      feature wins all of 2027-03-02..2027-03-03, and is bound
    If nobody answers by then:
      pilot is out on 2027-03-02..2027-03-03
      feature is confirmed on 2027-03-02..2027-03-03
      advert is out on 2027-03-02..2027-03-03
      feature wins all of 2027-03-02..2027-03-03, and is bound
