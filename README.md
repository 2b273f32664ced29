# A Turn at the Rope

This is a game for the terminal. You and Madhab Babu, the computer, are rival stewards at Puri's
chariot festival, each with 11,200 pilgrims hoping to pull. The three chariots go out to the temple
and home again, and whoever gives more pilgrims a turn wins. He searches ahead, and is very sorry
about it.

## A first move
The game reads and prints whole lines. It needs 80 columns and a font with Braille dots, which are the
crowds. Build it and start it like this:

    stet build
    tmp/main --day 12

It draws the road and asks for your move. Type `pull 800`, and it answers:

```text
 THE GRAND ROAD, PURI                         Turns given: you 0, Madhab Babu 0

  200                                 800                                1500
  700   500   600   300               900         400  1200        1100  2000
  ⢠⡸⠣   ⠑⡤    ⣐⡔     ⡌               ⠄⣜⡉⠕⢗         ⢲    ⠺⢈⣛         ⠾⢨⢔  ⣿⡯⡻⣿⣷
 ─ 0 ─── 1 ─── 2 ─── 3 ─── 4 ─── 5 ─── 6 ─── 7 ─── 8 ─── 9 ─── 10─── 11─── 12─
                           ├▹
                          /┴\               TALADHWAJA
                         /│││\              has 800, needs 600 more
                         ├┴┴┴┤~~~~~~~~~~~~  to roll to post 8
               ├▹        o o o ⠉⠉⠉⠉
              /┴\               DARPADALANA
             /│││\ ⣀⣀⣀⣀⣀        has 1,000, needs 200 more
             ├┴┴┴┤~~~~~~~~~~~~  to roll to post 6
   ├▹        o o o
  /┴\               NANDIGHOSHA
 /│││\              needs 1,600
 ├┴┴┴┤~~~~~~~~~~~~  to roll to post 4
 o o o
 ─ 0 ─── 1 ─── 2 ─── 3 ─── 4 ─── 5 ─── 6 ─── 7 ─── 8 ─── 9 ─── 10─── 11─── 12─
  ⠒⡨⢥    ⣨    ⢜⡇⡁    ⡘    ⣘⠰⠥         ⡅⠓          ⢪⠁    ⣀⠻⠧        ⡮⠫⢡⣃⡖ ⣻⢺⢙⣖⡽
  700   400  1000   300   900         600         500  1100        2000  1500
  200                                                                    1200
 ‹ Lion Gate                                                  Gundicha Temple ›
   ├─────┼─────┼─────┼─────┤          ⠂ is 100 pilgrims: his above, yours below
   0    250   500       1,000 m      ‹ › can't turn round until a chariot rolls

Your 800 from Bhadrak take up a rope of Taladhwaja. It needs 600 more.

Madhab Babu's 1,000 from Guwahati take up a rope of Darpadalana. It needs 200
more.

Your move. Ready to pull: 300, 400, 600, 900, 1000.
```

His pilgrims wait above the road and yours below it, beside the numbered posts. Your 800 stood at
post 6, where Taladhwaja's ropes (`~~~`) lie, and now they're holding one.

The same day always has the same road, and without `--day` you get a random one. You can choose your
rival with `--rival gentle`, `--rival shrewd` or `--rival masterly`. They look 2, 4 and 6 moves ahead,
counting a skipped turn as a move, and the shrewd one plays unless you ask for another.

## How to play
You have thirteen groups, each named by its size, as `1100` or `1,100`. On your move, you walk one
group or hand it a rope. You move first on the way out, and a journey takes about sixteen moves each.

| Type | To |
|-|-|
| `walk 800 to 5`, or `w 800 5` | walk your 800 to post 5 |
| `pull 800`, or `p 800` | hand them a rope. Where two chariots' ropes lie, say which: `pull 800 t` |
| `undo`, or `u` | take back your last move, and his reply |
| `moves`, `hint` | list your moves, or ask him for one |
| `road`, `help`, `quit` | see the road or the rules again, or leave |
| `home` | start the journey home, once the chariots have arrived |

- **Ropes** lie along the two posts ahead of a chariot. A group that takes one holds on until the
  chariot has a hundred pilgrims for each of its wheels, from either side. Then it rolls four posts,
  or as far as the road's end, and everyone who pulled retires and counts, however many there were.
- **Walks** are up to three posts for 200 to 500 pilgrims, two for 600 to 1,000, and one for larger
  crowds. A group walks either way, but only toward a rope and never past the last one. It can't
  turn round until some chariot has rolled.
- **Nobody passes,** but a steward with no group left waiting is skipped.
- **A slip** can be taken back with `undo`, and play goes on as if you'd never made it. Type it again
  for the move before, even one from an earlier sitting. But chariots only move forward, so a move
  stands once a chariot has rolled, whether you rolled it or he did. `home` isn't taken back either.

There are only eight hauls, and a crowd needs one move to reach a rope and another to take it. So
finish a haul with a small party just as his 2,000 get there, or wait where the ropes will be next,
and let his crowds bring them to you.

## The journey home
The ground and the first move count for a lot, so for the journey home you change places. All groups
wait afresh, each of yours where his of that size first started and his where yours did, and he moves
first. Posts now count from the temple, and the rules are the same. The higher total over both
journeys wins the festival, and level totals share it.

## Several sittings
To stop when you like and go on later, start the game with `tmp/main --keep puri.txt`, or any other
file's name. Each of your moves is then saved before its news is printed, and `undo` removes the
move's line before it says so. Without `--keep`, no file is read or saved.

If the file exists, you go on from there, with its day and rival. He works out his replies again, so
loading takes as long as they did. The file looks like this:

    day 12 gentle
    pull 800 taladhwaja
    walk 2000 to 10

You may edit it between sittings, and spell a move in any way that you could type it. Every line after
the first has to be a move or `home` that's allowed at that point. Otherwise the file is refused and
left as it is, with exit code 2, as it is if it can't be read or disagrees with `--day` or `--rival`.
A save that fails ends the sitting with exit code 2 too, and one fails if something else has changed
the file meanwhile.

## What's proved, and what's only tested
What's proved holds in every game, however it's played. What's tested has held in the games tried.

- **The rules are proved.** You can make just the moves described above. A chariot rolls exactly when
  enough people pull, never goes backward, and leaves behind whoever was about to join. All three
  arrive, everyone who pulled counts once, and the higher total wins.
- **He's proved to play fair.** He moves only on his turn and by your rules, and nothing after setup
  depends on luck or the clock. He chooses as well as if he'd tried every move as far as he looks,
  judging by his own guess at who's ahead. That it's a good guess, how far each rival looks, and that
  he answers promptly and as he always has are only tested. Nothing limits his thinking time.
- **Changing places is proved to be fair.** If each of you plays on the way home as the other did on
  the way out, you finish level. Where the groups stand at setup, and that both journeys start from
  the same setup, are only tested.
- **Your move is proved to be the one you ordered,** once your words have been read, and a refused
  move costs you nothing. Unless a chariot has rolled, `undo` puts everything back as it was. Reading
  your words and the options is only tested.
- **Saving is proved to come first.** With `--keep`, you only hear of a move or an `undo` once a
  save has succeeded, and loading never skips a line. What a save writes, that a later sitting goes
  on word for word, and that a kill, a power cut or a second sitting loses nothing you were told of
  are only tested.

All that's printed is only tested, including the picture, the prompt, the hints and the announcement
of the winner. So is the promise that nobody is hurt and no deity is named, by a search for a list of
words. The program as a whole isn't proved never to crash, and the proofs say what happens when it
doesn't.
