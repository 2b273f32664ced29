# Notes

## Open questions about the spec
None.

## Rules that must always hold
1. A chariot only moves forward, and it moves exactly when enough people hold its ropes, whoever's
   they are.
2. All three chariots arrive, however either of us plays. I'm never left on my turn with no move.
3. Everyone who pulled retires happy and is counted once, for their own steward. Nobody else is
   counted, and no pilgrim is lost.
4. When a chariot rolls, its ropes are out of reach of everyone who was about to join.
5. Whoever has given more pilgrims a turn wins.
6. My rival plays by my rules, and after setup nothing is hidden or left to luck.
7. Nobody is hurt, and the deities are never pieces or jokes. The game names only the chariots, and
   nobody owns one.
8. The prompt names exactly those of my groups that may pull now, and says that nobody is ready only
   when none may.
9. A line is played as the move that it spells out, or else it's refused and changes nothing.
10. The same day and the same moves get the same replies from him as before, however fast the machine
    is.

## Other rules that a player would notice
- At setup a steward has at most two groups at a post, and no crowd of over 1,000 starts at a rope.
- Both stewards start on the same posts, with groups of the same pace shuffled among them.
- Each chariot has its own lane, so one can pass another. Any number of groups can share a post.
- A group counts when its chariot rolls, and not when it takes the rope. It's never split.
- Stewards who finish level share the day.
- A game is played out even when a steward has nobody waiting, because the chariots must arrive.
- A refused or misspelled command costs no move. Case doesn't matter. An empty line prints the road
  again.
- A comma between digits is accepted only as the thousands comma of a group's size, as in `1,100`. Any
  other, even a doubled one as in `1,,0`, gets the line refused. Commas elsewhere are ignored, and
  never separate words.
- A walk names the post to go to, and never a distance, so `walk 300 1 post` is refused.
- `pull 800` asks which rope only if that group may take either of two.
- A hint is the move that a shrewd rival would make in the player's place, whichever rival is playing.
- Quitting, or the end of the input, ends the game with no winner and exit code 0. Nothing is saved.
  A wrong option, or input that can't be read, gives exit code 2.
