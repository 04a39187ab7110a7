# A hold that would come back from standby is out if the line has no room for it.
exec tmp/main cases/rules/cancellations-two-holds.json - <<'END'
{"at": "2027-02-01T09:00", "do": "hold", "hold": "pilot", "production": "Pilot", "stages": ["A"], "days": "2027-03-01..2027-03-03"}
{"at": "2027-02-01T09:00", "do": "hold", "hold": "feature", "production": "Feature", "stages": ["A", "B"], "days": "2027-03-01..2027-03-03"}
{"at": "2027-02-02T09:00", "do": "confirm", "hold": "pilot"}
{"at": "2027-02-03T09:00", "do": "hold", "hold": "advert", "production": "Advert", "stages": ["B"], "days": "2027-03-01..2027-03-03"}
{"at": "2027-02-03T09:00", "do": "confirm", "hold": "advert", "days": "2027-03-02"}
{"at": "2027-02-04T09:00", "do": "hold", "hold": "promo", "production": "Promo", "stages": ["B"], "days": "2027-03-03"}
{"at": "2027-02-05T09:00", "do": "hold", "hold": "series", "production": "Series", "stages": ["A"], "days": "2027-03-01..2027-03-03"}
{"at": "2027-02-06T09:00", "do": "hold", "hold": "pickups", "production": "Series", "stages": ["A"], "days": "2027-03-02"}
{"at": "2027-02-08T09:00", "do": "cancel", "hold": "pilot"}
{"at": "2027-02-09T09:00", "do": "cancel", "hold": "advert"}
END

# It exits with 0, and prints:
As of 2027-02-09T09:00

Order
  Stage A
    2027-03-01: feature (Feature) is hold 1; series (Series) is hold 2
    2027-03-02: series (Series) is hold 1; feature (Feature) is hold 2
    2027-03-03: series (Series) is hold 1
  Stage B
    2027-03-01: advert (Advert) is hold 1; feature (Feature) is hold 2
    2027-03-02: feature (Feature) is hold 1
    2027-03-03: advert (Advert) is hold 1; promo (Promo) is hold 2

Cancellations
  2027-02-08T09:00: pilot cancels 2027-03-01..2027-03-03
    feature is hold 2 on 2027-03-01
    series is hold 2 on 2027-03-01
    series is hold 1 on 2027-03-02..2027-03-03
    pickups is out on 2027-03-02
    feature is out on 2027-03-03
  2027-02-09T09:00: advert cancels 2027-03-02
    feature is hold 2 on 2027-03-02
