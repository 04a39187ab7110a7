# Confirming can stop being possible with no warning. While promo is feature's only challenger,
# pilot owes promo an answer too, so feature isn't warned. Then advert commits and promo drops out,
# and it's too late to ask pilot again.
exec tmp/main cases/rules/three-stages.json - <<'END'
{"at": "2027-02-01T09:00", "do": "hold", "hold": "series", "production": "Series", "stages": ["C"], "days": "2027-03-01"}
{"at": "2027-02-01T09:00", "do": "hold", "hold": "pilot", "production": "Pilot", "stages": ["A"], "days": "2027-03-01"}
{"at": "2027-02-01T09:00", "do": "hold", "hold": "feature", "production": "Feature", "stages": ["A", "B"], "days": "2027-03-01"}
{"at": "2027-02-01T09:00", "do": "hold", "hold": "advert", "production": "Advert", "stages": ["B"], "days": "2027-03-01"}
{"at": "2027-02-01T09:00", "do": "hold", "hold": "promo", "production": "Promo", "stages": ["A", "B", "C"], "days": "2027-03-01"}
{"at": "2027-02-26T09:00", "do": "challenge", "hold": "promo"}
{"at": "2027-02-27T08:00", "do": "confirm", "hold": "advert"}
{"at": "2027-02-27T09:00", "do": "confirm", "hold": "series"}
{"at": "2027-02-27T10:00", "do": "confirm", "hold": "feature"}
END

# It exits with 1, and prints:
As of 2027-02-27T10:00

Order
  Stage A
    2027-03-01: pilot (Pilot) is hold 1; feature (Feature) is hold 2
  Stage B
    2027-03-01: feature (Feature) is hold 1; advert (Advert) is hold 2 and committed
  Stage C
    2027-03-01: series (Series) is confirmed

Running challenges
  advert is challenging for 2027-03-01, and has committed to any day that it wins

Deadlines
  feature must answer advert by 2027-03-01T00:00 for 2027-03-01
    If it confirms:
      that would be refused: those ahead of it wouldn't have time to answer before 2027-03-01
    If it releases:
      feature is out on 2027-03-01
      advert is confirmed on 2027-03-01
    If nobody answers by then:
      feature is out on 2027-03-01
      advert is confirmed on 2027-03-01

Decided challenges
  2027-02-27T09:00: promo wins none of 2027-03-01

Refused
  event 9: those ahead of it wouldn't have time to answer before 2027-03-01
