# Notes

## Open questions about the spec
- **What makes all three chariots arrive, if a steward would rather they didn't?** The spec promises
  it and doesn't say how. Here nobody may pass, a group only walks toward a rope, it can't turn round
  until a chariot has rolled, and there are enough pilgrims for even the most wasteful hauls.
- **What if a group is larger than the chariot needs?** Here all of them pull, and all of them count.
  A group is never split.
- **What if the stewards finish level?** Here they share the day.

## Rules that must always hold
1. A chariot only moves forward, and it moves exactly when enough people hold its ropes, whoever's
   they are.
2. All three chariots arrive, however either of us plays. I'm never left on my turn with no move.
3. Everyone who pulled retires happy and is counted once, for their own steward. Nobody else is
   counted, and no pilgrim is lost.
4. When a chariot rolls, its ropes are out of reach of everyone who was about to join.
5. Whoever has given more pilgrims a turn wins.
6. My rival plays by my rules, and after setup nothing is hidden or left to luck.
