# A challenge that's passed on is put back too, and a challenge that can't wait is refused.
exec tmp/main cases/rules/short-notice.json - --at 2027-03-02T13:00 <<'END'
{"at": "2027-03-01T09:00", "do": "hold", "hold": "drama", "production": "Drama", "stages": ["B"], "days": "2027-03-09"}
{"at": "2027-03-01T09:00", "do": "hold", "hold": "feature", "production": "Feature", "stages": ["B"], "days": "2027-03-09"}
{"at": "2027-03-01T09:00", "do": "hold", "hold": "pilot", "production": "Pilot", "stages": ["A", "B"], "days": "2027-03-09"}
{"at": "2027-03-01T09:00", "do": "hold", "hold": "advert", "production": "Advert", "stages": ["A"], "days": "2027-03-09"}
{"at": "2027-03-01T09:00", "do": "hold", "hold": "quiz", "production": "Quiz", "stages": ["B"], "days": "2027-03-03"}
{"at": "2027-03-01T09:00", "do": "hold", "hold": "promo", "production": "Promo", "stages": ["B"], "days": "2027-03-03, 2027-03-09"}
{"at": "2027-03-01T09:00", "do": "challenge", "hold": "feature"}
{"at": "2027-03-02T09:00", "do": "challenge", "hold": "promo"}
{"at": "2027-03-02T09:00", "do": "challenge", "hold": "advert"}
{"at": "2027-03-02T10:00", "do": "confirm", "hold": "pilot"}
END

# It exits with 1, and prints:
As of 2027-03-02T13:00

Order
  Stage A
    2027-03-09: pilot (Pilot) is hold 1 and committed; advert (Advert) is hold 2
  Stage B
    2027-03-03: quiz (Quiz) is hold 1; promo (Promo) is hold 2
    2027-03-09: drama (Drama) is hold 1; feature (Feature) is hold 2; pilot (Pilot) is hold 3 and committed; promo (Promo) is hold 4

Running challenges
  feature is challenging for 2027-03-09, and is bound if it wins every day
  advert is challenging for 2027-03-09, and is bound if it wins every day
  pilot is challenging for 2027-03-09, and has committed to any day that it wins

Deadlines
  drama must answer feature by 2027-03-03T09:00 for 2027-03-09
    If it confirms:
      drama is confirmed on 2027-03-09
      feature is out on 2027-03-09
      pilot is out on 2027-03-09
      advert is confirmed on 2027-03-09
      promo is out on 2027-03-09
      feature wins none of 2027-03-09
      advert wins all of 2027-03-09, and is bound
    If it releases:
      drama is out on 2027-03-09
      feature is confirmed on 2027-03-09
      pilot is out on 2027-03-09
      advert is confirmed on 2027-03-09
      promo is out on 2027-03-09
      feature wins all of 2027-03-09, and is bound
      advert wins all of 2027-03-09, and is bound
    If nobody answers by then:
      drama is out on 2027-03-09
      feature is confirmed on 2027-03-09
      pilot is out on 2027-03-09
      advert is confirmed on 2027-03-09
      promo is out on 2027-03-09
      feature wins all of 2027-03-09, and is bound
      advert wins all of 2027-03-09, and is bound
  feature must answer pilot by 2027-03-03T09:00 for 2027-03-09
    If it confirms:
      feature is hold 2 and committed on 2027-03-09
    If it releases:
      that would be refused: its own challenge for 2027-03-09 is still running
    If nobody answers by then:
      drama is out on 2027-03-09
      feature is confirmed on 2027-03-09
      pilot is out on 2027-03-09
      advert is confirmed on 2027-03-09
      promo is out on 2027-03-09
      feature wins all of 2027-03-09, and is bound
      advert wins all of 2027-03-09, and is bound

Refused
  event 8: those ahead of it wouldn't have time to answer before 2027-03-03
