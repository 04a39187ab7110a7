# A hold is warned even if the one ahead of it owes somebody else an answer.
exec tmp/main cases/rules/four-stages.json - <<'END'
{"at": "2027-02-01T09:00", "do": "hold", "hold": "series", "production": "Series", "stages": ["C"], "days": "2027-03-01"}
{"at": "2027-02-01T09:00", "do": "hold", "hold": "pilot", "production": "Pilot", "stages": ["A", "D"], "days": "2027-03-01"}
{"at": "2027-02-01T09:00", "do": "hold", "hold": "feature", "production": "Feature", "stages": ["A", "B"], "days": "2027-03-01"}
{"at": "2027-02-01T09:00", "do": "hold", "hold": "advert", "production": "Advert", "stages": ["B"], "days": "2027-03-01"}
{"at": "2027-02-01T09:00", "do": "hold", "hold": "promo", "production": "Promo", "stages": ["C", "D"], "days": "2027-03-01"}
{"at": "2027-02-26T12:00", "do": "challenge", "hold": "promo"}
{"at": "2027-02-26T12:00", "do": "challenge", "hold": "advert"}
END

# It exits with 0, and prints:
As of 2027-02-26T12:00

Order
  Stage A
    2027-03-01: pilot (Pilot) is hold 1; feature (Feature) is hold 2
  Stage B
    2027-03-01: feature (Feature) is hold 1; advert (Advert) is hold 2
  Stage C
    2027-03-01: series (Series) is hold 1; promo (Promo) is hold 2
  Stage D
    2027-03-01: pilot (Pilot) is hold 1; promo (Promo) is hold 2

Running challenges
  promo is challenging for 2027-03-01, and is bound if it wins every day
  advert is challenging for 2027-03-01, and is bound if it wins every day

Deadlines
  series must answer promo by 2027-02-28T12:00 for 2027-03-01
    If it confirms:
      series is confirmed on 2027-03-01
      promo is out on 2027-03-01
      promo wins none of 2027-03-01
    If it releases:
      series is out on 2027-03-01
    If nobody answers by then:
      series is out on 2027-03-01
      pilot is out on 2027-03-01
      feature is out on 2027-03-01
      advert is confirmed on 2027-03-01
      promo is confirmed on 2027-03-01
      promo wins all of 2027-03-01, and is bound
      advert wins all of 2027-03-01, and is bound
  pilot must answer promo by 2027-02-28T12:00 for 2027-03-01
    If it confirms:
      pilot is confirmed on 2027-03-01
      feature is out on 2027-03-01
      advert is confirmed on 2027-03-01
      promo is out on 2027-03-01
      promo wins none of 2027-03-01
      advert wins all of 2027-03-01, and is bound
    If it releases:
      pilot is out on 2027-03-01
      feature is hold 1 on 2027-03-01
    If nobody answers by then:
      series is out on 2027-03-01
      pilot is out on 2027-03-01
      feature is out on 2027-03-01
      advert is confirmed on 2027-03-01
      promo is confirmed on 2027-03-01
      promo wins all of 2027-03-01, and is bound
      advert wins all of 2027-03-01, and is bound
  feature must answer advert by 2027-02-28T12:00 for 2027-03-01
    To confirm, it must do so by 2027-02-27T00:00, so that those ahead of it have time to answer
    If it confirms:
      feature is hold 2 and committed on 2027-03-01
    If it releases:
      feature is out on 2027-03-01
      advert is confirmed on 2027-03-01
      advert wins all of 2027-03-01, and is bound
    If nobody answers by then:
      series is out on 2027-03-01
      pilot is out on 2027-03-01
      feature is out on 2027-03-01
      advert is confirmed on 2027-03-01
      promo is confirmed on 2027-03-01
      promo wins all of 2027-03-01, and is bound
      advert wins all of 2027-03-01, and is bound
