# Notes

## Rules that must always hold
1. A stage has at most one confirmed production per day.
2. Extending a hold never carries its rank onto the new dates.
3. A challenger that wins all the days it asked for is bound to take them.
4. Once I have confirmed a day, nobody can take it from me.
5. I only lose a day if I give it up, I miss a deadline, or someone ahead of me confirms it.
6. If I need several stages together, I'm never left with just some of them.
7. An event that's refused changes nothing.
8. Adding days on which nobody is ahead of a challenger never shortens my time to answer.
9. While I may still win my whole challenge, no challenge from behind for one of its days falls due
   before mine.
10. I'm on standby only while one of my stages is taken. I come back behind everyone in line, and
    ahead of any later turn that comes back with me.
11. Canceling never frees a challenger from a day that it's bound to take.
12. A `grant` never shortens anyone's time to answer.
13. Answers to a challenge are due by the time that its first day begins.
14. Once I've owed an answer, my `confirm` or `release` with no `days` is only ever about days that
    I owe.
15. While a challenger is waiting for my answer for a day, nothing that it does brings my deadline
    to it forward.
16. Nobody else's `grant` moves the deadline of an answer that's owed to me.

## Other rules that a user would notice
- The holds behind a confirmation leave the line. It's final, unless the studio allows cancellations
  and the hold isn't bound to take the day.
- A hold is bound to take each day of a challenge that it won in full, even one that it had already
  confirmed, and each day that it committed to while it wasn't first.
- A `cancel` is refused first if the studio allows none, and then for the same unknown hold, lack of
  days, or day past or not held as a `confirm`. After that its earliest day that can't be canceled
  refuses it: one that's unconfirmed, bound, or in a challenge that it may still win in full.
- A day that a hold has committed to, but is still waiting for, is unconfirmed and not yet bound. A
  `cancel` that names it gets "it hasn't confirmed DAY", and one with no `days` passes over it.
- A hold goes on standby for a day that it loses to a confirmation, or asks for while it's taken.
  Any commitment ends. One that misses a deadline doesn't go on standby.
- Nobody waits for a stage whose confirmation is final. A request is refused, and a hold that's in
  line or already on standby is out.
- Standby has no rank and owes no answer. `max_holds` and the rule against holding a stage twice
  neither count it nor limit it. For `confirm`, `challenge` and `cancel`, a standby day isn't held.
- An `extend` or `shift` may name a past day for which the hold was in line. One for which it was
  on standby is refused as past.
- A hold that's on standby for several stages is listed under each, even one that's free.
- Turns go by when each hold last lined up for that day, or asked for it while it was taken. Coming
  back is lining up. Asking again while on standby keeps the turn.
- A `release` may name standby days, and one with no `days` gives them up too, unless the hold has
  ever owed an answer. A `shift` drops those that it doesn't name.
- After a `cancel`, each standby hold with no stage still taken lines up last, in turn, as
  tentative. It's out if there's no room, or its production already holds one of the stages. Coming
  back doesn't revive a challenge.
- A forecast says who would go on standby, and nothing of a hold that would stay there or leave.
- A partial win binds nobody. The challenger stays first on the days that it won.
- A challenged day that goes by undecided is lost, unless it was confirmed.
- Silence loses the challenged days.
- A hold is all or nothing across its stages, but each date is won by itself.
- The library stays inside this project.
- Events with the same time happen in the order that they're written.
- An answer exactly at its deadline is in time. Of two equal deadlines, the older challenge's is
  enforced first.
- Everyone ahead of a challenger is asked at once. A hold that several challenges ask for one day
  owes its answer by the soonest deadline.
- A forecast's new deadlines are the days that a hold didn't already owe by that same time, whoever
  was asking.
- "If nobody answers" has only the changes, verdicts and new deadlines that are linked to that
  deadline, and allows for earlier deadlines. The links start from its hold on its days. A hold on a
  day links to those that share a stage with it that day, and, if it's challenging for that day, to
  itself on that challenge's other remaining days. They're followed as far as they go.
- A challenge's hours are chosen by the first of its days on which somebody is ahead. It's refused
  if they wouldn't be over when its very first day begins.
- So is a commitment to a day, unless everyone ahead has committed or already owes an answer.
- A deadline warns when confirming could stop being possible for that reason. Take its days that a
  tentative hold ahead doesn't owe to every challenger that the warned hold owes them to, and leave
  out any before which a full time to answer doesn't fit now. The warning gives the last minute of
  the unbroken stretch, from now, in which a full time to answer fits before each of the rest. It's
  only given if confirming is accepted now, and that minute is before the deadline.
- A new challenge, direct or passed on, is put back to the deadline of any hold ahead that's
  directly challenging for one of the same days and may still win all of its own, if that's later.
  If it then falls after the new challenge's first day begins, it's refused as too late. It waits
  even for a challenger that has committed to the day.
- As a challenge is passed on for a day, it's also put back to its own hold's running challenge for
  that day, even one that has lost other days. One that has lost that very day doesn't count.
- When a hold commits to several days at once, each day's deadline is worked out and put back by
  itself. So putting back never refuses a confirmation.
- A `grant` is about its hold's challenges, direct or passed on, that are waiting for a tentative
  hold's answer. Each that's due before `until` becomes due then, even on a closed day. It may be
  repeated, up to the exact time of the deadline.
- If a challenge that a `grant` moves may still win all of its days, each challenge from behind for
  one of them that's due before `until` moves too, and so on down the line. No other does. So a hold
  that was granted time may still owe an answer sooner to another challenger, even a later one.
- A `grant` is refused for an unknown hold, then if nobody owes it an answer, then if it would give
  no more time, then if a challenge of its own that would move asked for a day that begins before
  `until`, then if it would move another hold's challenge that's owed an answer, and last if one
  from behind asked for such a day. A day counts even if it has since been won or lost. The hold
  that's named as waiting has the oldest such challenge, however far down the line that is.
- While a hold owes any answer, a `confirm` or `release` with no `days`, or null, is about exactly
  the days that it owes, to anyone. If it owes none but once did, that's refused, even if it has no
  days left.
- An excerpt knows only the hold that it was taken for, and those in its lines or on their standby.
  Any other is refused as unknown, even with no `days`.
- A hold can't challenge for a day on which it owes an answer, or is already challenging. A day
  that it committed to stops counting as challenged once it's confirmed.
- A challenger can't release or shift off its days while it may still win them all. It still has to
  answer a challenge from behind, and loses the day if it misses that deadline.
- Once a challenger has lost a day, its challenge runs on for the rest, but it may give those up.
  Nobody then owes it an answer for them. Lining up again doesn't revive the challenge.
- A commitment can't be withdrawn, even if the challenger that prompted it leaves.
- An event is refused as a whole if any of its days is, as when one day of a new hold is full.
- A `hold`, `extend` or `shift` can't line up for a day more than 3,660 days after the event's date.
- Days before today can't be changed, and stay in the report as they last stood.
- A production can't hold one stage twice on a day. Names are compared exactly as they're spelled.
- A hold's stages can't change, and its name can't be used again.
- Hours are counted on the wall clock, with no allowance for daylight saving. A history is rejected
  as out of order if its times go back with the clocks.
- Events are numbered from 1, and blank lines don't count.
