As of 2027-02-03T17:05

Order
  Stage A
    2027-02-15, 2027-03-01: pilot (Pilot) is hold 1; feature (Feature) is hold 2
    2027-03-08: advert (Advert) is hold 1; feature (Feature) is hold 2

Running challenges
  feature is challenging for 2027-03-01, and is bound if it wins every day
  feature is challenging for 2027-02-15, and is bound if it wins every day
  feature is challenging for 2027-03-08, and is bound if it wins every day

Deadlines
  pilot must answer feature by 2027-02-05T12:00 for 2027-03-01
    If it confirms:
      pilot is confirmed on 2027-03-01
      feature is out on 2027-03-01
      feature wins none of 2027-03-01
    If it releases:
      pilot is out on 2027-03-01
      feature is confirmed on 2027-03-01
      feature wins all of 2027-03-01, and is bound
    If nobody answers by then:
      pilot is out on 2027-03-01
      feature is confirmed on 2027-03-01
      feature wins all of 2027-03-01, and is bound
  pilot must answer feature by 2027-02-05T12:00 for 2027-02-15
    If it confirms:
      pilot is confirmed on 2027-02-15
      feature is out on 2027-02-15
      feature wins none of 2027-02-15
    If it releases:
      pilot is out on 2027-02-15
      feature is confirmed on 2027-02-15
      feature wins all of 2027-02-15, and is bound
    If nobody answers by then:
      pilot is out on 2027-02-15
      feature is confirmed on 2027-02-15
      feature wins all of 2027-02-15, and is bound
  advert must answer feature by 2027-02-05T16:00 for 2027-03-08
    If it confirms:
      advert is confirmed on 2027-03-08
      feature is out on 2027-03-08
      feature wins none of 2027-03-08
    If it releases:
      advert is out on 2027-03-08
      feature is confirmed on 2027-03-08
      feature wins all of 2027-03-08, and is bound
    If nobody answers by then:
      advert is out on 2027-03-08
      feature is confirmed on 2027-03-08
      feature wins all of 2027-03-08, and is bound

Refused
  event 7: answers are due by the start of 2027-02-15
