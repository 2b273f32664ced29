# Notes

## Open questions about the spec
- Should `undo` be able to take back a roll? The ticket makes no exception, but SPEC.md says that
  chariots move only forward (rule 1), and the ticket doesn't lift that. So `undo` is refused if the
  move, or his reply to it, rolled a chariot. That includes the last move of a journey.

## Rules that must always hold
1. A chariot only moves forward, and it moves exactly when enough people hold its ropes, whoever's
   they are. Not even `undo` moves one back.
2. All three chariots arrive, however either of us plays. I'm never left on my turn with no move.
3. Everyone who pulled retires happy and is counted once, for their own steward. Nobody else is
   counted, and no pilgrim is lost.
4. When a chariot rolls, its ropes are out of reach of everyone who was about to join.
5. Whoever has given more pilgrims a turn wins: the first journey by its own count, and the festival
   by the total of both, whoever did better going home.
6. My rival plays by my rules, and after setup nothing is hidden or left to luck.
7. Nobody is hurt, and the deities are never pieces or jokes. The game names only the chariots, and
   nobody owns one.
8. The prompt names exactly those of my groups that may pull now, and says that nobody is ready only
   when none may.
9. A line is played as the move that it spells out, or else it's refused and changes nothing.
10. The same day and the same moves get the same replies from him as before, however fast the machine
    is.
11. The journey home is the first journey with our places exactly changed, so if each of us plays as
    the other did, the festival is shared.
12. With `--keep`, however the program stops, even if killed, a move that I was told was taken back
    stays gone, no other move whose news I saw is lost, and play goes on word for word as if I'd
    never left.
13. Only my moves that were played, and the `home` that starts that journey, are added to the file,
    and only the line of a move that I take back is removed. A file that's refused is left untouched.
    Without `--keep`, nothing is read or saved.
14. Once a move has been taken back, play goes on word for word as if I'd never made it, in this
    sitting or a later one. Neither `home` nor his opening move is ever taken back.

## Other rules that a player would notice
- At setup a steward has at most two groups at a post, and no crowd of over 1,000 starts at a rope.
- Both stewards start on the same posts, with groups of the same pace shuffled among them.
- Each chariot has its own lane, so one can pass another. Any number of groups can share a post.
- A group counts when its chariot rolls, and not when it takes the rope. It's never split.
- Stewards who finish the first journey level share the day.
- A game is played out even when a steward has nobody waiting, because the chariots must arrive.
- A refused or misspelled command costs no move. Case doesn't matter. An empty line prints the road
  again.
- A comma between digits is accepted only as the thousands comma of a group's size, as in `1,100`. Any
  other, even a doubled one as in `1,,0`, gets the line refused. Commas elsewhere are ignored, and
  never separate words.
- A walk names the post to go to, and never a distance, so `walk 300 1 post` is refused.
- `pull 800` asks which rope only if that group may take either of two.
- A hint is the move that a shrewd rival would make in the player's place, whichever rival is playing.
- Quitting, or the end of the input, ends the game with exit code 0, as does the festival's end.
  A wrong option, input that can't be read, a refused file or a failed save gives exit code 2.
- At the offer of the journey home, any line but `home`, `road`, `help` or `quit`, in any of their
  forms, gets only the offer again. That includes `undo`.
- `undo` answers at once, whichever rival is playing. If it's refused because a chariot has rolled,
  it names the move that stands and says why, and changes nothing.
- His remarks on the journey home carry on from where they'd got to.
- Case and extra spaces don't matter in a kept file's first line, and its day is digits alone. An
  empty file is refused at line 1. A blank line isn't a move, so it's refused, even at the end.
- A save keeps the other lines as I spelled them, and ends a new one with a plain newline.
  It replaces the file in one step, so the file's folder has to be writable too.
- If the file is edited or removed during a sitting, or another sitting saves to it, this sitting's
  next save fails, and overwrites nothing.
