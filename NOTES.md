# Notes

## Open questions about the spec
- **What makes all three chariots arrive, if a steward would rather they didn't?** The spec promises
  it and doesn't say how. Here nobody may pass, a group only walks toward a rope, it can't turn round
  until a chariot has rolled, and there are enough pilgrims for even the most wasteful hauls.
- **What if a group is larger than the chariot needs?** Here all of them pull, and all of them count.
  A group is never split.
- **What if the stewards finish level?** Here they share the day.
- **How long may the masterly rival think?** Here he has no time limit, since a clock would make the
  same moves give different games. He usually takes under a second, but about ten in a rare position,
  and prints nothing meanwhile. A deeper look at which move to try first cuts that to about three,
  and makes his usual move about half as slow again.
- **Should moving first be evened out?** Here the player always does. With both sides searching four
  moves ahead, the first won 176 of 300 days.
- **Should the game end once a steward has nobody left waiting?** That steward can't be caught. Here
  it's played out, so that the chariots arrive, which can take the player many more moves.

## Rules that must always hold
1. A chariot only moves forward, and it moves exactly when enough people hold its ropes, whoever's
   they are.
2. All three chariots arrive, however either of us plays. I'm never left on my turn with no move.
3. Everyone who pulled retires happy and is counted once, for their own steward. Nobody else is
   counted, and no pilgrim is lost.
4. When a chariot rolls, its ropes are out of reach of everyone who was about to join.
5. Whoever has given more pilgrims a turn wins.
6. My rival plays by my rules, and after setup nothing is hidden or left to luck.
7. Nobody is hurt, and the deities are never pieces or jokes. The game names only the chariots, and
   nobody owns one.

## Other rules that a player would notice
- At setup a steward has at most two groups at a post, and no crowd of over 1,000 starts at a rope.
- Both stewards start on the same posts, with groups of the same pace shuffled among them.
- Each chariot has its own lane, so one can pass another. Any number of groups can share a post.
- A group counts when its chariot rolls, and not when it takes the rope.
- A refused or misspelled command costs no move. Case doesn't matter, and commas are dropped, so they
  don't separate words. An empty line prints the road again.
- A walk names the post to go to, and never a distance, so `walk 300 1 post` is refused.
- `pull 800` asks which rope only if that group may take either of two.
- A hint is the move that a shrewd rival would make in the player's place, whichever rival is playing.
- Quitting, or the end of the input, ends the game with no winner and exit code 0. Nothing is saved.
  A wrong option, or input that can't be read, gives exit code 2.
