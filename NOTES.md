# Notes

## Open questions
- **Can a confirmed day be canceled?** The spec names no such event, and one would let a challenger
  undo the win that binds it. So a confirmation is final, and the holds behind it leave the line.
- **What does a challenger owe if it wins only some of its days?** Nothing, here. It stays first on
  the days that it won, and may confirm or release them.
- **What does silence mean?** Here, a hold that misses its deadline loses the challenged days.
- **Is a hold on several stages all or nothing across its dates too?** Here, only across its stages.
  It wins or loses each day by itself.

## Rules that must always hold
1. A stage has at most one confirmed production per day.
2. Extending a hold never carries its rank onto the new dates.
3. A challenger that wins all the days it asked for is bound to take them.
4. Once I have confirmed a day, nobody can take it from me.
5. I only lose a day if I give it up, I miss a deadline, or someone ahead of me confirms it.
6. If I need several stages together, I'm never left with just some of them.
7. An event that's refused changes nothing.
