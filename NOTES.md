# Notes

## Open questions
- **Can a confirmed day be canceled?** The spec names no such event, and one would let a challenger
  undo the win that binds it. So a confirmation is final, and the holds behind it leave the line.
- **What does a challenger owe if it wins only some of its days?** Nothing, here. It stays first on
  the days that it won, and may confirm or release them.
- **Is a challenger bound if one of its days goes by before the rest are decided?** That can happen
  when a challenge is passed on to another stage. Here the day counts as lost unless it was
  confirmed, so that nobody is bound to a day that's over.
- **What does silence mean?** Here, a hold that misses its deadline loses the challenged days.
- **Is a hold on several stages all or nothing across its dates too?** Here, only across its stages.
  It wins or loses each day by itself.

## Rules that must always hold
1. A stage has at most one confirmed production per day.
2. Extending a hold never carries its rank onto the new dates.
3. A challenger that wins all the days it asked for is bound to take them.
4. Once I have confirmed a day, nobody can take it from me.
5. I only lose a day if I give it up, I miss a deadline, or someone ahead of me confirms it.
6. If I need several stages together, I'm never left with just some of them.
7. An event that's refused changes nothing.

## Other rules that a user would notice
- Events with the same time happen in the order that they're written.
- An answer exactly at its deadline is in time. Of two equal deadlines, the older challenge's is
  enforced first.
- Everyone ahead of a challenger is asked at once. A hold that several challenges ask for one day
  owes its answer by the soonest deadline.
- A forecast's new deadlines are the days that a hold didn't already owe by that same time, whoever
  was asking.
- A challenge is refused if its time to answer wouldn't be over when its first day begins.
- So is a commitment to a day, unless everyone ahead has committed or already owes an answer.
- A hold can't challenge for a day on which it owes an answer, or is already challenging. A day
  that it committed to stops counting as challenged once it's confirmed.
- A challenger can't release or shift off its days while it may still win them all. It still has to
  answer a challenge from behind, and loses the day if it misses that deadline.
- Once a challenger has lost a day, its challenge runs on for the rest, but it may give those up.
  Nobody then owes it an answer for them. Lining up again doesn't revive the challenge.
- A commitment can't be withdrawn, even if the challenger that prompted it leaves.
- An event is refused as a whole if any of its days is, as when one day of a new hold is taken.
- Days before today can't be changed, and stay in the report as they last stood.
- A production can't hold one stage twice on a day. Names are compared exactly as they're spelled.
- A hold's stages can't change, and its name can't be used again.
- Hours are counted on the wall clock, with no allowance for daylight saving.
