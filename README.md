# A Turn at the Rope

A game for the terminal. You and Madhab Babu, the computer, are rival stewards at Puri's chariot
festival, each with 11,200 pilgrims hoping to pull. Whoever has given more of them a turn when all
three chariots arrive wins. He searches ahead, and is very sorry about it.

    stet build
    tmp/main                            # a new road each time
    tmp/main --day 12 --rival gentle    # the same day always has the same road

The rival is `gentle`, `shrewd` (the default) or `masterly`, and looks 2, 4 or 6 moves ahead. A game
takes about sixteen moves each. The program reads and prints whole lines, and needs 80 columns and a
font with Braille dots, which are the crowds. This is `tmp/main --day 12`, after `pull 800`:

```text
 THE GRAND ROAD, PURI                         Turns given: you 0, Madhab Babu 0

  200                                 800                                1500
  700   500   600   300               900         400  1200        1100  2000
  ⢠⡸⠣   ⠑⡤    ⣐⡔     ⡌               ⠄⣜⡉⠕⢗         ⢲    ⠺⢈⣛         ⠾⢨⢔  ⣿⡯⡻⣿⣷
 ─ 0 ─── 1 ─── 2 ─── 3 ─── 4 ─── 5 ─── 6 ─── 7 ─── 8 ─── 9 ─── 10─── 11─── 12─
                           ├▹
                          /┴\               TALADHWAJA
                         /│││\              has 800, needs 600 more
                         ├┴┴┴┤~~~~~~~~~~~~  to roll to post 8
               ├▹        o o o ⠉⠉⠉⠉
              /┴\               DARPADALANA
             /│││\ ⣀⣀⣀⣀⣀        has 1,000, needs 200 more
             ├┴┴┴┤~~~~~~~~~~~~  to roll to post 6
   ├▹        o o o
  /┴\               NANDIGHOSHA
 /│││\              needs 1,600
 ├┴┴┴┤~~~~~~~~~~~~  to roll to post 4
 o o o
 ─ 0 ─── 1 ─── 2 ─── 3 ─── 4 ─── 5 ─── 6 ─── 7 ─── 8 ─── 9 ─── 10─── 11─── 12─
  ⠒⡨⢥    ⣨    ⢜⡇⡁    ⡘    ⣘⠰⠥         ⡅⠓          ⢪⠁    ⣀⠻⠧        ⡮⠫⢡⣃⡖ ⣻⢺⢙⣖⡽
  700   400  1000   300   900         600         500  1100        2000  1500
  200                                                                    1200
 ‹ Lion Gate                                                  Gundicha Temple ›
   ├─────┼─────┼─────┼─────┤          ⠂ is 100 pilgrims: his above, yours below
   0    250   500       1,000 m      ‹ › can't turn round until a chariot rolls
```

## How to play
You have thirteen groups, each named by its size, and you move first.

| Type | To |
|-|-|
| `walk 800 to 5`, or `w 800 5` | walk your 800 to post 5 |
| `pull 800`, or `p 800` | hand them a rope. Where two chariots' ropes lie, say which: `pull 800 t` |
| `moves`, `hint` | list your moves, or ask him for one |
| `road`, `help`, `quit` | see the road or the rules again, or leave |

- **Ropes** lie along the two posts ahead of a chariot. A group that takes one holds on until the
  chariot has a hundred pilgrims for each of its wheels, from either side. Then it rolls four posts,
  or as far as the temple, and everyone who pulled retires and counts, however many there were.
- **Walks** are up to three posts for 200 to 500 pilgrims, two for 600 to 1,000, and one for larger
  crowds. A group walks either way, but only toward a rope and never past the last one. It can't
  turn round until some chariot has rolled.
- **Nobody passes,** but a steward with no group left waiting is skipped.

There are only eight hauls, and a crowd needs one move to reach a rope and another to take it. So
finish a haul with a small party just as his 2,000 get there, or wait where the ropes will be next,
and let his crowds bring them to you.

## What's proved, and what's tested
Proved, for every starting position and every way of playing (src/promises.stet, src/arrival.stet
and the claims in src/game.stet and src/search.stet):
- A chariot only moves forward, and does so exactly when a pull gives it enough hands.
- All three arrive: until they have, the steward whose turn it is has a legal move, and legal moves
  can't go on for ever.
- A group retires exactly when a chariot that it's pulling rolls, and stays retired. No group changes
  its size or its side. A steward's score is the total of their retired groups, and the higher leads.
- After a roll, that chariot's ropes reach none of the posts that they reached before.
- Both stewards' moves go through the same rules, a refused move changes nothing, and any move that
  the search chooses is legal.

The compiler checks that answering a line uses no clock, random source or file, so nothing after
setup is left to luck.

Only tested:
- That the walks, the reach of the ropes and the order of turns are the ones described above. Whole
  games are compared with a separate model.
- The setup, the reading of commands, the words that announce each move and the winner, and that the
  picture shows every group that's waiting.
- That the search finishes, and chooses as well as one that skips nothing.
