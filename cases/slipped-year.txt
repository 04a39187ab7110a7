# A hold can't line up for a day more than 3,660 days ahead.
exec tmp/main cases/rules/plain.json - <<'END'
{"at": "2027-03-01T09:00", "do": "hold", "hold": "drama", "production": "Drama", "stages": ["A"], "days": "2027-04-05..2072-04-09"}
{"at": "2027-03-01T09:00", "do": "hold", "hold": "drama", "production": "Drama", "stages": ["A"], "days": "2037-03-08"}
{"at": "2027-03-01T09:00", "do": "extend", "hold": "drama", "days": "2037-03-09"}
{"at": "2027-03-01T09:00", "do": "shift", "hold": "drama", "days": "2037-03-07..2037-03-10"}
{"at": "2027-03-02T00:00", "do": "extend", "hold": "drama", "days": "2037-03-09"}
END

# It exits with 1, and prints:
As of 2027-03-02T00:00

Order
  Stage A
    2037-03-08..2037-03-09: drama (Drama) is hold 1

Refused
  event 1: 2037-03-09 is too far ahead
  event 3: 2037-03-09 is too far ahead
  event 4: 2037-03-09 is too far ahead
