# Notes

## Rules that must always hold
1. A chariot only moves forward, and it moves exactly when enough people hold its ropes, whoever's
   they are. So `undo` never takes back a roll, whoever caused it.
2. All three chariots arrive, however either of us plays. I'm never left on my turn with no move.
3. Everyone who pulled retires happy and is counted once, for their own steward. Nobody else is
   counted, and no pilgrim is lost.
4. When a chariot rolls, its ropes are out of reach of everyone who was about to join.
5. Whoever has given more pilgrims a turn wins: the first journey by its own count, and the festival
   by the total of both, whoever did better going home. If we're level, we share it.
6. My rival plays by my rules, and after setup nothing is hidden or left to luck.
7. Nobody is hurt, and the deities are never pieces or jokes. The game names only the chariots, and
   nobody owns one.
8. The prompt names exactly those of my groups that may pull now, and says that nobody is ready only
   when none may.
9. A line is played as the move that it spells out, or else it's refused and changes nothing.
10. The same day and the same moves get the same replies from him as before, however fast the machine
    is.
11. The journey home is the first journey with our places exactly changed, so if each of us plays as
    the other did, the festival is shared.
12. Play goes on word for word as if I'd made just the moves that stand, in one sitting. A move stands
    from when I see its news until I'm told that it's taken back, and `home` and his opening move
    always stand. However the program stops, even if killed, a kept file gains only the moves and the
    `home` that were played, loses only a move that I take back, and has all that I was told of. A
    file that's refused is left untouched.

## Other rules that a player would notice
- At setup a steward has at most two groups at a post, and no crowd of over 1,000 starts at a rope.
  Both stewards start on the same posts, with groups of the same pace shuffled among them.
- Each chariot has its own lane, so one can pass another. Any number of groups can share a post, and
  a group is never split.
- Case doesn't matter in what's typed. An empty line prints the road again.
- A comma between digits is accepted only as the thousands comma of a group's size, as in `1,100`. Any
  other, even a doubled one as in `1,,0`, gets the line refused. Commas elsewhere are ignored, and
  never separate words.
- A walk names the post to go to, and never a distance, so `walk 300 1 post` is refused.
- `pull 800` asks which rope only if that group may take either of two.
- A hint is the move that a shrewd rival would make in the player's place, whichever rival is playing.
- Quitting, the end of the input and the festival's end give exit code 0. A wrong option, or input
  that can't be read, gives exit code 2.
- At the offer of the journey home, any line but `home`, `road`, `help` or `quit`, in any of their
  forms, gets only the offer again. That includes `undo`.
- `undo` answers at once, whichever rival is playing. If it's refused because a chariot has rolled,
  it names the move that stands and says why.
- His remarks on the journey home carry on from where they'd got to.
- Case and extra spaces don't matter in a kept file's first line, and its day is digits alone. An
  empty file is refused at line 1. A blank line isn't a move, so it's refused, even at the end.
- A save keeps the other lines as I spelled them, and ends a new one with a plain newline. It replaces
  the file in one step, so the file's folder has to be writable too. A save that fails because the
  file was edited, removed or saved by another sitting overwrites nothing.
