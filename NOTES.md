# Notes

## Open questions
- **Can a confirmed day be canceled?** The spec names no such event, and one would let a challenger
  undo the win that binds it. So a confirmation is final, and the holds behind it leave the line.
- **What does a challenger owe if it wins only some of its days?** Nothing, here. It stays first on
  the days that it won, and may confirm or release them.
- **Is a challenger bound if one of its days goes by before the rest are decided?** That can happen
  when a challenge is passed on to another stage. Here the day counts as lost unless it was
  confirmed, so that nobody is bound to a day that's over.
- **What does silence mean?** Here, a hold that misses its deadline loses the challenged days.
- **Is a hold on several stages all or nothing across its dates too?** Here, only across its stages.
  It wins or loses each day by itself.
- **Should a near day shorten the time to answer for a far one?** Here the challenge's first day
  sets it, even if nobody is ahead on that day. So a challenger can add a free day this week, and
  give September's first hold only short notice. The first contested day could set it instead, or
  each day could have its own deadline.
- **Should a hold always be able to confirm until its deadline?** Here it can't if it's behind on
  another stage, and the hold there would no longer have a full time to answer. A challenge at the
  last moment then wins whatever it says, and no report warns when confirming will stop being
  possible. That hold could be given less time, or such a challenge be refused.
- **May a challenger get free by ignoring a challenge from behind?** Here it loses that day, so it
  isn't bound, and yet those that it challenged still lose theirs by silence. Its challenge could
  count as its answer instead.
- **Should an answer with no `days` be about just the challenged days?** Here it's about all of the
  tentative ones, as it is with `"days": null`. So a bare `release` gives up everything. A bare
  `confirm` is refused whole if the hold is second on an unchallenged day, and it may then miss its
  deadline.
- **Should "if nobody answers" cover the whole studio?** Here it has every deadline up to that time,
  on any stage. So the report grows with the square of the running challenges, to 20 MB for 300. It
  could have only what's linked to that deadline.
- **How far ahead may a hold go?** Here there's no limit, and each day is stored. Two holds "until
  9999" and a challenge take over 10 s and gigabytes of memory.
- **Should other projects be able to install the library?** Here it's imported by path, within this
  project. A package would need a public interface chosen, and the command moved.

## Rules that must always hold
1. A stage has at most one confirmed production per day.
2. Extending a hold never carries its rank onto the new dates.
3. A challenger that wins all the days it asked for is bound to take them.
4. Once I have confirmed a day, nobody can take it from me.
5. I only lose a day if I give it up, I miss a deadline, or someone ahead of me confirms it.
6. If I need several stages together, I'm never left with just some of them.
7. An event that's refused changes nothing.

## Other rules that a user would notice
- Events with the same time happen in the order that they're written.
- An answer exactly at its deadline is in time. Of two equal deadlines, the older challenge's is
  enforced first.
- Everyone ahead of a challenger is asked at once. A hold that several challenges ask for one day
  owes its answer by the soonest deadline.
- A forecast's new deadlines are the days that a hold didn't already owe by that same time, whoever
  was asking.
- A challenge is refused if its time to answer wouldn't be over when its first day begins.
- So is a commitment to a day, unless everyone ahead has committed or already owes an answer.
- A hold can't challenge for a day on which it owes an answer, or is already challenging. A day
  that it committed to stops counting as challenged once it's confirmed.
- A challenger can't release or shift off its days while it may still win them all. It still has to
  answer a challenge from behind, and loses the day if it misses that deadline.
- Once a challenger has lost a day, its challenge runs on for the rest, but it may give those up.
  Nobody then owes it an answer for them. Lining up again doesn't revive the challenge.
- A commitment can't be withdrawn, even if the challenger that prompted it leaves.
- An event is refused as a whole if any of its days is, as when one day of a new hold is taken.
- Days before today can't be changed, and stay in the report as they last stood.
- A production can't hold one stage twice on a day. Names are compared exactly as they're spelled.
- A hold's stages can't change, and its name can't be used again.
- Hours are counted on the wall clock, with no allowance for daylight saving. A history is rejected
  as out of order if its times go back with the clocks.
- Events are numbered from 1, and blank lines don't count.
