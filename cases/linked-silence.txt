# The forecast of silence shows only what's linked to that deadline.
exec tmp/main cases/rules/plain.json - <<'END'
{"at": "2027-03-01T09:00", "do": "hold", "hold": "drama", "production": "Drama", "stages": ["A"], "days": "2027-04-05"}
{"at": "2027-03-01T09:00", "do": "hold", "hold": "advert", "production": "Advert", "stages": ["A"], "days": "2027-04-05"}
{"at": "2027-03-01T09:00", "do": "hold", "hold": "quiz", "production": "Quiz", "stages": ["B"], "days": "2027-04-05"}
{"at": "2027-03-01T09:00", "do": "hold", "hold": "promo", "production": "Promo", "stages": ["B"], "days": "2027-04-05"}
{"at": "2027-03-01T09:00", "do": "challenge", "hold": "advert"}
{"at": "2027-03-01T10:00", "do": "challenge", "hold": "promo"}
END

# It exits with 0, and prints:
As of 2027-03-01T10:00

Order
  Stage A
    2027-04-05: drama (Drama) is hold 1; advert (Advert) is hold 2
  Stage B
    2027-04-05: quiz (Quiz) is hold 1; promo (Promo) is hold 2

Running challenges
  advert is challenging for 2027-04-05, and is bound if it wins every day
  promo is challenging for 2027-04-05, and is bound if it wins every day

Deadlines
  drama must answer advert by 2027-03-03T09:00 for 2027-04-05
    If it confirms:
      drama is confirmed on 2027-04-05
      advert is out on 2027-04-05
      advert wins none of 2027-04-05
    If it releases:
      drama is out on 2027-04-05
      advert is confirmed on 2027-04-05
      advert wins all of 2027-04-05, and is bound
    If nobody answers by then:
      drama is out on 2027-04-05
      advert is confirmed on 2027-04-05
      advert wins all of 2027-04-05, and is bound
  quiz must answer promo by 2027-03-03T10:00 for 2027-04-05
    If it confirms:
      quiz is confirmed on 2027-04-05
      promo is out on 2027-04-05
      promo wins none of 2027-04-05
    If it releases:
      quiz is out on 2027-04-05
      promo is confirmed on 2027-04-05
      promo wins all of 2027-04-05, and is bound
    If nobody answers by then:
      quiz is out on 2027-04-05
      promo is confirmed on 2027-04-05
      promo wins all of 2027-04-05, and is bound
