# A near day on which nobody is ahead brings no short notice, but answers are still due before it
# begins.
exec tmp/main cases/rules/short-notice.json - <<'END'
{"at": "2027-03-01T09:00", "do": "hold", "hold": "drama", "production": "Drama", "stages": ["A"], "days": "2027-09-06..2027-09-10"}
{"at": "2027-03-01T09:00", "do": "hold", "hold": "advert", "production": "Advert", "stages": ["A"], "days": "2027-03-02, 2027-03-05, 2027-09-06..2027-09-10"}
{"at": "2027-03-01T09:00", "do": "challenge", "hold": "advert"}
{"at": "2027-03-01T09:00", "do": "challenge", "hold": "advert", "days": "2027-03-05, 2027-09-06..2027-09-10"}
END

# It exits with 1, and prints:
As of 2027-03-01T09:00

Order
  Stage A
    2027-03-02, 2027-03-05: advert (Advert) is hold 1
    2027-09-06..2027-09-10: drama (Drama) is hold 1; advert (Advert) is hold 2

Running challenges
  advert is challenging for 2027-03-05, 2027-09-06..2027-09-10, and is bound if it wins every day

Deadlines
  drama must answer advert by 2027-03-03T09:00 for 2027-09-06..2027-09-10
    If it confirms:
      drama is confirmed on 2027-09-06..2027-09-10
      advert is out on 2027-09-06..2027-09-10
      advert wins only 2027-03-05 of 2027-03-05, 2027-09-06..2027-09-10, and isn't bound
    If it releases:
      advert is confirmed on 2027-03-05, 2027-09-06..2027-09-10
      drama is out on 2027-09-06..2027-09-10
      advert wins all of 2027-03-05, 2027-09-06..2027-09-10, and is bound
    If nobody answers by then:
      advert is confirmed on 2027-03-05, 2027-09-06..2027-09-10
      drama is out on 2027-09-06..2027-09-10
      advert wins all of 2027-03-05, 2027-09-06..2027-09-10, and is bound

Refused
  event 3: those ahead of it wouldn't have time to answer before 2027-03-02
