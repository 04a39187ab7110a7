# Reviews

## 2027-01-08, after `grant` (c175372)

**Tried,** on the built command:
- The 23 given cases, and the README's library example. All match.
- 4,000 random histories of up to 40 events, with up to five stages, times to the second, grants,
  short notice, closed days and cancellations. Forecasts were compared with really answering or
  staying silent, and confirming was tried at the last time that the report allows. There was no
  panic, wrong forecast or endless challenge. Only the bug below showed.
- Grants that meet commitments, other challengers, lost days and the start of a day.
- Odd times, ranges, rules and names, the years 1 and 9999, repeated or misspelled fields, a byte
  order mark, CRLF, and a history that's cut short, doubled, linked or the command's own output.
- Size. Ten holds that challenge one another for ten years take 0.6 s. Sixty on one stage for a year
  take 14 s, which no real studio would have.

The examples below use the rules `{"stages": ["A", "B"], "answer_hours": 48}`.

### Bug: a challenger that confirms takes back the time that it granted

    {"at": "2027-02-01T09:00", "do": "hold", "hold": "pilot", "production": "P", "stages": ["A"], "days": "2027-03-01"}
    {"at": "2027-02-01T09:00", "do": "hold", "hold": "feature", "production": "F", "stages": ["A"], "days": "2027-03-01"}
    {"at": "2027-02-01T09:00", "do": "hold", "hold": "advert", "production": "V", "stages": ["A"], "days": "2027-03-01"}
    {"at": "2027-02-02T09:00", "do": "challenge", "hold": "feature"}
    {"at": "2027-02-03T09:00", "do": "grant", "hold": "feature", "until": "2027-02-20T12:00"}
    {"at": "2027-02-04T09:00", "do": "challenge", "hold": "advert"}
    {"at": "2027-02-05T09:00", "do": "confirm", "hold": "feature"}
    {"at": "2027-02-10T09:00", "do": "confirm", "hold": "pilot", "days": "2027-03-01"}

**The right answer:** pilot is confirmed on March 1, and nothing is refused. Feature gave it until
February 20, and advert's challenge is due then too, so nobody is waiting for an earlier answer.
The ticket is there to stop the report dropping "a hold that was promised the time", and says that
an answer at `until` is in time. README.md and NOTES.md allow an earlier deadline only to "someone
else" or "another challenger".

**What it did:** after event 6 it says `pilot must answer feature by 2027-02-20T12:00`, and after
event 7, `pilot must answer feature by 2027-02-07T09:00`. The whole history gives feature the day,
13 days early, and exits with 1:

    2027-02-07T09:00: feature wins all of 2027-03-01, and is bound
    event 8: it doesn't hold 2027-03-01

Feature needn't mean any harm. The report tells it that it must answer advert, and confirming is the
only answer that it's allowed. The same happens if advert challenges before the grant. If feature
also confirms before the grant, pilot keeps its time.

### For the owner to decide

Each of these is as README.md or NOTES.md says, and was seen, but could hurt a user. Unless it says
otherwise, pilot, feature and advert hold March 1 in that order, as above.

1. **Others can cut granted time short.** Advert challenges, and grants until February 20. Feature
   confirms on February 5, and pilot is out on February 7. So too if feature had challenged first:
   pilot is out at that deadline. And once a granter has lost one of its days, a new challenge from
   behind takes the rest from both it and pilot in 48 hours.
2. **A grant ties up a challenger that never agreed to it** (the open question in NOTES.md). All
   three hold September 1. Feature and then advert challenge on February 2, and feature grants until
   `2027-09-01T00:00`. Advert's 48 hours become seven months, and its `release` is refused with "its
   own challenge for 2027-09-01 is still running". It can't book elsewhere without risking both.
3. **A challenger from behind can block a grant.** Advert's challenge also names February 5, on
   which it's alone. Feature's grant until February 6 is refused with "answers are due by the start
   of 2027-02-05", a day that neither it nor pilot holds. The reason doesn't mention advert.
4. **A grant can cost a waiting challenger a day, and free it from its bond.** Series holds stage B
   on March 20, pilot A and B, and feature A. Feature challenges for that day and February 10, on
   which it's alone. Pilot commits, and grants series until March 1. Series confirms on February 28,
   and feature, though first on both days, "wins only 2027-03-20" and isn't bound.
5. **"The very minute of the deadline" is only its first instant.** With a deadline of 15:00, a
   grant dated 15:00:30 is refused with "nobody owes it an answer", and pilot is out.
6. **A late bare `release` gives up the whole shoot.** Pilot holds March 1 to 20, and is challenged
   for March 1. Its `release` with no `days`, 30 seconds late, drops all 20, and the exit code is 0.
7. **A hold can be put off standby with no word.** With cancellations, feature confirms a day, and
   advert goes on standby. Feature then wins a challenge that includes the day. Advert vanishes from
   the report, and no forecast said that it would.

## 2027-01-08, a second look at the same code (8247b3c)

**No new bug was found.** The one above is still there.

**Tried,** where the first review didn't look:
- 1,500 random histories across a year's end, on four stages. Each was replayed without its refused
  events, with more of them, nine weeks later, mixed with another on other stages, and with every
  stage doubled and listed in another order. The answers always agreed. Nobody was newly asked with
  less than the rules' shorter time to answer, or had both of its answers refused.
- Answers that are sent twice, or that cross with another hold's.
- A `Book` kept by a caller, with forecasts on an excerpt compared with those on the whole.
- Latin-1, UTF-16, half a surrogate pair, Persian and emoji names, a line of 20 MB, more near misses
  of times and ranges, swapped arguments, a folder, pipes, and closed input and output. Each was
  read correctly or refused.
- Size. Ten years of 40 stages, with 95,000 events, take 0.6 s. One challenge for 20 stages for a
  year, with 1,040 holds ahead, takes 2.3 s. It prints 57 MB, since each deadline is linked to all.

### For the owner to decide

These follow from the rules in README.md and NOTES.md, and were seen, but could hurt a user. The
numbers go on from the list above. There are 48 hours to answer.

8. **A bare answer that's in time can give up the whole shoot.** This is 6 again, but README.md
   warns only of an answer that's late, and here pilot has two days to spare:

       {"at": "2027-02-01T09:00", "do": "hold", "hold": "pilot", "production": "P", "stages": ["A"], "days": "2027-03-01..2027-03-20"}
       {"at": "2027-02-01T09:00", "do": "hold", "hold": "series", "production": "S", "stages": ["B"], "days": "2027-03-01"}
       {"at": "2027-02-01T09:00", "do": "hold", "hold": "feature", "production": "F", "stages": ["A", "B"], "days": "2027-03-01"}
       {"at": "2027-02-02T09:00", "do": "challenge", "hold": "feature"}
       {"at": "2027-02-02T10:00", "do": "confirm", "hold": "series"}
       {"at": "2027-02-02T10:05", "do": "release", "hold": "pilot"}

   Pilot was asked for March 1 alone. Series ends the challenge five minutes before it answers, so
   it loses all 20 days, and the exit code is 0. A `confirm` there books all 20 for good. The same
   happens with no series, if pilot's answer is entered twice.
9. **A challenger can cut its own deadline short with no `grant`.** This is like the bug above, but
   the ticket says that such histories keep their answers. Short notice is 2 hours within 7 days,
   and pilot, feature and advert hold March 1. Feature challenges on February 21 at 17:00, and
   advert at 18:00. Pilot is told to answer feature by February 23 at 17:00. Feature confirms on
   February 22 at 01:00, so pilot is out at 03:00, and its `confirm` at 09:00 is refused.
10. **Confirming can stop being possible with no warning.** On March 1, series holds C, then pilot A
    and D, feature A and B, advert B, and promo C and D. Promo and advert challenge on February 26
    at 12:00. Feature is told to answer by February 28 at 12:00, with no "To confirm" line, since
    pilot owes promo an answer. Series confirms on February 27 at 09:00, which ends that. Feature's
    `confirm` at 10:00 is refused as too late for pilot, so it can only lose the day.
11. **An excerpt forecasts too little of a bare answer.** Pilot owes March 1 to feature, and March
    10 to advert. On `book.excerpt` for the first of those, `outlook.of_action` says that a `release`
    with no `days` loses only March 1. It really loses both. README.md recommends the excerpt, and
    doesn't say that the answer has to name its days.
