As of 2027-03-02T00:00

Order
  Stage A
    2037-03-08..2037-03-09: drama (Drama) is hold 1

Refused
  event 1: 2037-03-09 is too far ahead
  event 3: 2037-03-09 is too far ahead
  event 4: 2037-03-09 is too far ahead
