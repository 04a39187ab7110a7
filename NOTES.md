# Notes

## Rules that must always hold
1. A stage has at most one confirmed production per day.
2. Extending a hold never carries its rank onto the new dates.
3. A challenger that wins all the days it asked for is bound to take them, and canceling never frees
   it.
4. I only lose a day if I give it up, I miss a deadline, or someone ahead of me confirms it. Once I
   have confirmed it, nobody can take it from me.
5. If I need several stages together, I'm never left with just some of them.
6. An event that's refused changes nothing.
7. Adding days on which nobody is ahead of a challenger never shortens my time to answer.
8. While I may still win my whole challenge, no challenge from behind for one of its days falls due
   before mine.
9. I'm on standby only while one of my stages is taken. I come back behind everyone in line, and
   ahead of any later turn that comes back with me.
10. A `grant` never shortens anyone's time to answer, and nobody else's moves the deadline of an
    answer that's owed to me.
11. Answers to a challenge are due by the time that its first day begins.
12. Once I've owed an answer, my `confirm` or `release` with no `days` is only ever about days that
    I owe.
13. While I owe a challenger an answer for a day, nothing that it does brings my deadline to it
    forward.

## Other rules that a user would notice
These add to README.md, and use its words.

### Holds and events
- Events are numbered from 1, and blank lines don't count. Those with the same time happen in the
  order that they're written.
- An event is refused as a whole if any of its days is, as when one day of a new hold is full.
- A `hold`, `extend` or `shift` can't ask for a day on which another hold's confirmation of one of
  its stages is final. Its limit of 3,660 days counts from the event's date.
- Days before today can't be changed, and stay in the report as they last stood. An `extend` or
  `shift` may name one for which the hold was in line, but not one for which it was on standby.
- A production can't hold one stage twice on a day. Names are compared exactly as they're spelled.
- A hold's stages can't change, and its name can't be used again.
- Hours are counted on the wall clock, with no allowance for daylight saving. A history is rejected
  as out of order if its times go back with the clocks.

### Challenges and commitments
- A hold can't challenge for a day on which it owes an answer, or is already challenging. A day that
  it committed to stops counting as challenged once it's confirmed.
- A win in full binds a challenger even to a day of it that it had already confirmed.
- Of two equal deadlines, the older challenge's is enforced first.
- A hold whose challenge is intact still has to answer one from behind, and loses the day if it
  misses that deadline. A challenge from behind is put back even if the hold has committed to the
  day.
- Once a challenger has lost a day, its challenge runs on for the rest, but it may give those up.
  Nobody then owes it an answer for them. Neither lining up again nor coming back from standby
  revives the challenge.
- A commitment can't be withdrawn, even if the challenger that prompted it leaves.
- When a hold commits to several days at once, each day's deadline is worked out and put back by
  itself. So putting back never refuses a confirmation. The hold's own challenge counts for this
  even if it has lost other days, but not if it has lost that one.

### Standby
- A hold that misses a deadline doesn't go on standby, and one that goes on standby is no longer
  committed.
- `max_holds` and the rule against holding a stage twice neither count standby nor limit it. For
  `confirm`, `challenge` and `cancel`, a standby day isn't held.
- Asking again while on standby keeps the turn, and coming back counts as lining up.
- A hold that's on standby for several stages is listed under each, even one that's free.

### Forecasts and warnings
- A forecast says who would go on standby or come back from it, and nothing of a hold that would
  stay there or drop off.
- A forecast's new deadlines are the days that a hold didn't already owe by that same time, whoever
  was asking.
- "If nobody answers" and `outlook.of_silence` allow for earlier deadlines, and have only the
  changes, verdicts and new deadlines that are linked to that deadline. The links start from its
  hold on its days. A hold on a day links to those that share a stage with it that day, and, if it's
  challenging for that day, to itself on that challenge's other remaining days. They're followed as
  far as they go.
- A warning is about a deadline's days that a tentative hold ahead doesn't owe to every challenger
  that the warned hold owes them to, leaving out any before which a full time to answer doesn't fit
  now. It gives the last minute of the unbroken stretch, from now, in which a full time to answer
  fits before each of the rest. It's only given if confirming is accepted now, and that minute is
  before the deadline.

### Which reason a refusal gives
- A `cancel` is refused first if the studio allows none, and then for the same unknown hold, lack of
  days, or day past or not held as a `confirm`. After that its earliest day that can't be canceled
  refuses it: one that's unconfirmed, bound, or in its intact challenge.
- A day that a hold has committed to, but hasn't yet won, counts as unconfirmed. So a `cancel` that
  names it gets "it hasn't confirmed DAY", and one with no `days` passes over it.
- A `grant` is refused for an unknown hold, then if nobody owes it an answer, then if it would give
  no more time, then if a challenge of its own that would move asked for a day that begins before
  `until`, then if it would move another hold's challenge that's owed an answer, and last if one
  from behind asked for such a day. A day counts even if it has since been won or lost. The hold
  that's named as waiting has the oldest such challenge, however far down the line that is.
- A hold that once owed an answer is told to name its days even if it has none left.
- An excerpt knows only the hold that it was taken for, and those in its lines or on their standby.
  Any other is refused as unknown, even with no `days`.
