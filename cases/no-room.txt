As of 2027-02-09T09:00

Order
  Stage A
    2027-03-01: feature (Feature) is hold 1; series (Series) is hold 2
    2027-03-02: series (Series) is hold 1; feature (Feature) is hold 2
    2027-03-03: series (Series) is hold 1
  Stage B
    2027-03-01: advert (Advert) is hold 1; feature (Feature) is hold 2
    2027-03-02: feature (Feature) is hold 1
    2027-03-03: advert (Advert) is hold 1; promo (Promo) is hold 2

Cancellations
  2027-02-08T09:00: pilot cancels 2027-03-01..2027-03-03
    feature is hold 2 on 2027-03-01
    series is hold 2 on 2027-03-01
    series is hold 1 on 2027-03-02..2027-03-03
    pickups is out on 2027-03-02
    feature is out on 2027-03-03
  2027-02-09T09:00: advert cancels 2027-03-02
    feature is hold 2 on 2027-03-02
