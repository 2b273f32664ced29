# A Turn at the Rope

A game for the terminal. You and Madhab Babu, the computer, are rival stewards at Puri's chariot
festival, each with 11,200 pilgrims hoping to pull. The three chariots go out to the temple and home
again, and whoever gives more pilgrims a turn wins. He searches ahead, and is very sorry about it.

    stet build
    tmp/main                            # a new road each time
    tmp/main --day 12 --rival gentle    # the same day always has the same road
    tmp/main --keep puri.txt            # stop when you like, and go on later

The rival is `gentle`, `shrewd` (the default) or `masterly`, and looks 2, 4 or 6 moves ahead, counting
a skipped turn as a move. A journey takes about sixteen moves each. The program reads and prints whole
lines, and needs 80 columns and a font with Braille dots, which are the crowds. This is
`tmp/main --day 12`, after `pull 800`:

```text
 THE GRAND ROAD, PURI                         Turns given: you 0, Madhab Babu 0

  200                                 800                                1500
  700   500   600   300               900         400  1200        1100  2000
  ⢠⡸⠣   ⠑⡤    ⣐⡔     ⡌               ⠄⣜⡉⠕⢗         ⢲    ⠺⢈⣛         ⠾⢨⢔  ⣿⡯⡻⣿⣷
 ─ 0 ─── 1 ─── 2 ─── 3 ─── 4 ─── 5 ─── 6 ─── 7 ─── 8 ─── 9 ─── 10─── 11─── 12─
                           ├▹
                          /┴\               TALADHWAJA
                         /│││\              has 800, needs 600 more
                         ├┴┴┴┤~~~~~~~~~~~~  to roll to post 8
               ├▹        o o o ⠉⠉⠉⠉
              /┴\               DARPADALANA
             /│││\ ⣀⣀⣀⣀⣀        has 1,000, needs 200 more
             ├┴┴┴┤~~~~~~~~~~~~  to roll to post 6
   ├▹        o o o
  /┴\               NANDIGHOSHA
 /│││\              needs 1,600
 ├┴┴┴┤~~~~~~~~~~~~  to roll to post 4
 o o o
 ─ 0 ─── 1 ─── 2 ─── 3 ─── 4 ─── 5 ─── 6 ─── 7 ─── 8 ─── 9 ─── 10─── 11─── 12─
  ⠒⡨⢥    ⣨    ⢜⡇⡁    ⡘    ⣘⠰⠥         ⡅⠓          ⢪⠁    ⣀⠻⠧        ⡮⠫⢡⣃⡖ ⣻⢺⢙⣖⡽
  700   400  1000   300   900         600         500  1100        2000  1500
  200                                                                    1200
 ‹ Lion Gate                                                  Gundicha Temple ›
   ├─────┼─────┼─────┼─────┤          ⠂ is 100 pilgrims: his above, yours below
   0    250   500       1,000 m      ‹ › can't turn round until a chariot rolls
```

## How to play
You have thirteen groups, each named by its size, as `1100` or `1,100`, and you move first on the
way out.

| Type | To |
|-|-|
| `walk 800 to 5`, or `w 800 5` | walk your 800 to post 5 |
| `pull 800`, or `p 800` | hand them a rope. Where two chariots' ropes lie, say which: `pull 800 t` |
| `undo`, or `u` | take back your last move, and his reply |
| `moves`, `hint` | list your moves, or ask him for one |
| `road`, `help`, `quit` | see the road or the rules again, or leave |
| `home` | start the journey home, once the chariots have arrived |

- **Ropes** lie along the two posts ahead of a chariot. A group that takes one holds on until the
  chariot has a hundred pilgrims for each of its wheels, from either side. Then it rolls four posts,
  or as far as the road's end, and everyone who pulled retires and counts, however many there were.
- **Walks** are up to three posts for 200 to 500 pilgrims, two for 600 to 1,000, and one for larger
  crowds. A group walks either way, but only toward a rope and never past the last one. It can't
  turn round until some chariot has rolled.
- **Nobody passes,** but a steward with no group left waiting is skipped.
- **A slip** can be taken back with `undo`, and play goes on as if you'd never made it. Type it again
  for the move before, even one from an earlier sitting. But chariots only move forward, so a move
  stands once a chariot has rolled, whether you rolled it or he did. `home` isn't taken back either.

There are only eight hauls, and a crowd needs one move to reach a rope and another to take it. So
finish a haul with a small party just as his 2,000 get there, or wait where the ropes will be next,
and let his crowds bring them to you.

## The journey home
The ground and the first move count for a lot, so for the journey home you change places. All groups
wait afresh, each of yours where his of that size first started and his where yours did, and he moves
first. Posts now count from the temple, and the rules are the same. The higher total over both
journeys wins the festival, and level totals share it.

## Several sittings
With `--keep FILE`, each of your moves is saved before its news is printed, and `undo` removes the
move's line before it says so. If FILE exists, you go on from there, with its day and rival. He works
out his replies again, so loading takes as long as they did. The file looks like this:

    day 12 gentle
    pull 800 taladhwaja
    walk 2000 to 10

You may edit it between sittings, and spell a move in any way that you could type it. Every line after
the first has to be a move or `home` that's allowed at that point. Otherwise the file is refused and
left as it is, with exit code 2, as it is if it can't be read or disagrees with `--day` or `--rival`.
A save that fails ends the sitting with exit code 2 too, and one fails if something else has changed
the file meanwhile.

## What's proved, and what's tested
**The rules** are proved for every starting position and every way of playing (src/game.stet, with
src/legality.stet, src/turns.stet, src/promises.stet and src/arrival.stet):
- Every new game gives each steward the same thirteen groups, all waiting.
- The stewards take turns, and one is skipped exactly when they have no group left waiting. Neither
  can walk the other's groups or hand them a rope.
- A waiting group can take a rope on its steward's turn exactly when it's at one of the two posts
  ahead of that chariot. It can make exactly the walks described above, and ends up where it was sent.
- A chariot only moves forward, and does so exactly when a pull gives it enough hands: 1,400 for
  Taladhwaja, 1,200 for Darpadalana and 1,600 for Nandighosha. Everyone who stood at its ropes is
  then out of their reach, and is refused if they try to pull.
- All three arrive: until they have, the steward whose turn it is has a legal move, and legal moves
  can't go on for ever. After that, no move is allowed.
- A group retires exactly when a chariot that it's pulling rolls, and stays retired. No group changes
  its size or its side. A steward's score is the total of their retired groups, and the higher leads.
- A refused move changes nothing.

**The festival** is proved to be fair, provided that both journeys are dealt from the same day's setup.
That they are is only tested (src/festival.stet, src/mirror.stet):
- You move first on the way out. For the journey home, each group takes the post of the other
  steward's of that size, and he moves first.
- However the first journey went, each of you may then play as the other did, and if you both do, the
  chariots arrive with the totals level.
- The higher total leads, and nobody does if they're level.

**The search** is proved to finish, to choose a legal move whenever there is one, and to choose as
well as a search of that depth that tries every move (src/search.stet, src/foresight.stet). "As well"
is by his own rating of a position. At the end of a game that's proved to be the real difference in
scores, but whether it's a good guess before then is only tested. Of equally good moves, he's proved
to take the first on his list. That the list begins with those that look best at once is only tested.

**The conversation** is proved as far as which moves get played (src/session.stet):
- Once a line has been read as an order, the move that's put to the rules is the one ordered, for
  your own group of that size. You're only asked which rope when that group may take either.
- If the rules allow your move, it's played. No other line changes the game, except `undo` and `home`.
  `home` starts the journey home exactly when the first has ended, and keeps that one's result.
- If no chariot has rolled since just before your last move, `undo` puts everything back as it was
  then, including his remarks and what the next `undo` would do. It never searches, and never goes
  back past the start of a journey. Whatever you type, no chariot goes backward during a journey.
- Every other move is his, made on his turn and through the same rules, and is the one that his
  search found at his skill's depth. He has always finished before you're asked again.
- The move that a hint spells out comes from a search of four moves.
- The program keeps a list of your moves and `home`. Playing one adds it to the list, and taking a
  move back removes the last. Any other line changes nothing, not even his remarks, except that you
  may have left.
- With a file, a line that changes that list gets no answer until a save has succeeded, and no other
  line causes a save (src/main.stet, src/keeping.stet). What a save writes is only tested.
- A file is only accepted if every line after its first was played, as a move or `home`
  (src/history_text.stet).

The compiler checks that dealing a numbered day, working out the answer to a line and replaying saved
moves use no clock, random source or file, so nothing after setup is left to luck.

**Only tested:**
- Where the groups stand at setup.
- Reading the words of a typed line, that `--day`, `--rival` and `--keep` take effect, that the three
  rivals look 2, 4 and 6 moves ahead, and the exit codes.
- That a save adds your move to the file, or for `undo` removes it, and leaves the other lines alone.
- That a saved line reads back as the same move, so that a later sitting goes on word for word, and
  which files are refused.
- That a kill, a power cut, a failing disk or a second sitting never loses a move that you were told
  of, or brings back one that you were told was taken back.
- That `undo` never lowers a score.
- That he answers promptly when a steward is running out of groups, and in some positions where the
  moves that look best at once are poor. He has no clock, so nothing limits his time in general.
- That his replies and hints stay the same from one version to the next, in a few recorded games.
- All that's printed: the picture with its scores, crowds and captions, the news, hints, refusals and
  prompts, who's announced as the winner, and his apologies and last word.
- That nobody is hurt, no deity is named and no chariot has an owner. The test only looks for a list
  of words, so new wording still needs a reader.
- That the program doesn't crash. Only playing a move by the rules is proved not to. The rest has
  checks that stop the program if a bug is reached, and the proofs cover the calls that get past them.

Whole games are also compared with a separate model of the rules, and test/play.sh plays the built
program against each rival. test/sittings.sh kills it between every two moves of a festival, and
test/undo.sh just after an `undo`.
