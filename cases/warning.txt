# A hold that isn't first is warned of the last safe time to confirm.
exec tmp/main cases/rules/weekends-closed.json - <<'END'
{"at": "2027-03-01T09:00", "do": "hold", "hold": "quiz", "production": "Quiz", "stages": ["B"], "days": "2027-03-09"}
{"at": "2027-03-01T09:00", "do": "hold", "hold": "feature", "production": "Feature", "stages": ["A", "B"], "days": "2027-03-09"}
{"at": "2027-03-01T09:00", "do": "hold", "hold": "advert", "production": "Advert", "stages": ["A"], "days": "2027-03-09"}
{"at": "2027-03-04T15:00", "do": "challenge", "hold": "advert"}
END

# It exits with 0, and prints:
As of 2027-03-04T15:00

Order
  Stage A
    2027-03-09: feature (Feature) is hold 1; advert (Advert) is hold 2
  Stage B
    2027-03-09: quiz (Quiz) is hold 1; feature (Feature) is hold 2

Running challenges
  advert is challenging for 2027-03-09, and is bound if it wins every day

Deadlines
  feature must answer advert by 2027-03-08T15:00 for 2027-03-09
    To confirm, it must do so by 2027-03-05T00:00, so that those ahead of it have time to answer
    If it confirms:
      feature is hold 2 and committed on 2027-03-09
      quiz must answer feature by 2027-03-08T15:00 for 2027-03-09
    If it releases:
      feature is out on 2027-03-09
      advert is confirmed on 2027-03-09
      advert wins all of 2027-03-09, and is bound
    If nobody answers by then:
      feature is out on 2027-03-09
      advert is confirmed on 2027-03-09
      advert wins all of 2027-03-09, and is bound
