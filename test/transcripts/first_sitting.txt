printf 'p 800\nw 2000 13\nw 2,000 10\nq\n' | rope --day 12 --rival gentle --keep puri.txt

A TURN AT THE ROPE: day 12, against a gentle rival

 THE GRAND ROAD, PURI                         Turns given: you 0, Madhab Babu 0

  200                                 800                                1500
  700   500   600   300  1000         900         400  1200        1100  2000
  ⢠⡸⠣   ⠑⡤    ⣐⡔     ⡌    ⠛⠤⣑        ⠄⣜⡉⠕⢗         ⢲    ⠺⢈⣛         ⠾⢨⢔  ⣿⡯⡻⣿⣷
 ─ 0 ─── 1 ─── 2 ─── 3 ─── 4 ─── 5 ─── 6 ─── 7 ─── 8 ─── 9 ─── 10─── 11─── 12─
                           ├▹
                          /┴\               TALADHWAJA
                         /│││\              needs 1,400
                         ├┴┴┴┤~~~~~~~~~~~~  to roll to post 8
               ├▹        o o o
              /┴\               DARPADALANA
             /│││\              needs 1,200
             ├┴┴┴┤~~~~~~~~~~~~  to roll to post 6
   ├▹        o o o
  /┴\               NANDIGHOSHA
 /│││\              needs 1,600
 ├┴┴┴┤~~~~~~~~~~~~  to roll to post 4
 o o o
 ─ 0 ─── 1 ─── 2 ─── 3 ─── 4 ─── 5 ─── 6 ─── 7 ─── 8 ─── 9 ─── 10─── 11─── 12─
  ⠒⡨⢥    ⣨    ⢜⡇⡁    ⡘    ⣘⠰⠥        ⢍⢬⣂⣂         ⢪⠁    ⣀⠻⠧        ⡮⠫⢡⣃⡖ ⣻⢺⢙⣖⡽
  700   400  1000   300   900         800         500  1100        2000  1500
  200                                 600                                1200
 ‹ Lion Gate                                                  Gundicha Temple ›
   ├─────┼─────┼─────┼─────┤          ⠂ is 100 pilgrims: his above, yours below
   0    250   500       1,000 m      ‹ › can't turn round until a chariot rolls

You and Madhab Babu are rival stewards. A chariot rolls once it has enough
hands, from either side, and takes its ropes with it. Whoever has given more
pilgrims a turn when all three arrive wins.

  walk 800 to 5   walks your group of 800 to post 5 (or: w 800 5)
  pull 800        hands it a rope, if one (~~~) lies at its post (or: p 800)
  moves, hint, undo, road, help, quit

    Madhab Babu: "After you, please. And may I say now, to save time later, how
    sorry I am."

Your move. Ready to pull: 300, 400, 600, 800, 900, 1000.

 THE GRAND ROAD, PURI                     Turns given: you 800, Madhab Babu 900

  200                                                                    1500
  700   500   600   300  1000         800         400  1200        1100  2000
  ⢠⡸⠣   ⠑⡤    ⣐⡔     ⡌    ⠛⠤⣑         ⢣⡩           ⢲    ⠺⢈⣛         ⠾⢨⢔  ⣿⡯⡻⣿⣷
 ─ 0 ─── 1 ─── 2 ─── 3 ─── 4 ─── 5 ─── 6 ─── 7 ─── 8 ─── 9 ─── 10─── 11─── 12─
                                                   ├▹
                                     TALADHWAJA   /┴\
                                    needs 1,400  /│││\
                             to roll to post 12  ├┴┴┴┤~~~~~~~~~~~~
               ├▹                                o o o
              /┴\               DARPADALANA
             /│││\              needs 1,200
             ├┴┴┴┤~~~~~~~~~~~~  to roll to post 6
   ├▹        o o o
  /┴\               NANDIGHOSHA
 /│││\              needs 1,600
 ├┴┴┴┤~~~~~~~~~~~~  to roll to post 4
 o o o
 ─ 0 ─── 1 ─── 2 ─── 3 ─── 4 ─── 5 ─── 6 ─── 7 ─── 8 ─── 9 ─── 10─── 11─── 12─
  ⠒⡨⢥    ⣨    ⢜⡇⡁    ⡘    ⣘⠰⠥         ⡅⠓          ⢪⠁    ⣀⠻⠧        ⡮⠫⢡⣃⡖ ⣻⢺⢙⣖⡽
  700   400  1000   300   900         600         500  1100        2000  1500
  200                                                                    1200
 ‹ Lion Gate                                                  Gundicha Temple ›
   ├─────┼─────┼─────┼─────┤          ⠂ is 100 pilgrims: his above, yours below
   0    250   500       1,000 m      ‹ › can't turn round until a chariot rolls

Your 800 from Bhadrak take up a rope of Taladhwaja. It needs 600 more.

Madhab Babu's 900 from Balangir take up a rope of Taladhwaja. Gongs ring, 14
wheels turn, and it rolls to post 8! 800 of yours and 900 of his retire happy.
The ropes slide away from 600 of yours and 800 of his, who are left holding
their coconuts.
    Madhab Babu: "Your 600, and so very near! I shall think of them whenever I
    see a coconut, and I live in Puri."

Your move. Ready to pull: 300, 400, 900, 1000, 1100.
The posts are numbered from 0 to 12.

 THE GRAND ROAD, PURI                     Turns given: you 800, Madhab Babu 900

  200                                                                    1500
  700   500   600   300  1000         800         400              1100  2000
  ⢠⡸⠣   ⠑⡤    ⣐⡔     ⡌    ⠛⠤⣑         ⢣⡩           ⢲                ⠾⢨⢔  ⣿⡯⡻⣿⣷
 ─ 0 ─── 1 ─── 2 ─── 3 ─── 4 ─── 5 ─── 6 ─── 7 ─── 8 ─── 9 ─── 10─── 11─── 12─
                                                   ├▹
                                     TALADHWAJA   /┴\
                      has 1,200, needs 200 more  /│││\ ⣀⣀⣀⣀⣀⣀
                             to roll to post 12  ├┴┴┴┤~~~~~~~~~~~~
               ├▹                                o o o
              /┴\               DARPADALANA
             /│││\              needs 1,200
             ├┴┴┴┤~~~~~~~~~~~~  to roll to post 6
   ├▹        o o o
  /┴\               NANDIGHOSHA
 /│││\              needs 1,600
 ├┴┴┴┤~~~~~~~~~~~~  to roll to post 4
 o o o
 ─ 0 ─── 1 ─── 2 ─── 3 ─── 4 ─── 5 ─── 6 ─── 7 ─── 8 ─── 9 ─── 10─── 11─── 12─
  ⠒⡨⢥    ⣨    ⢜⡇⡁    ⡘    ⣘⠰⠥         ⡅⠓          ⢪⠁    ⣀⠻⠧  ⣼⠓⢌⣝⢐       ⣻⢺⢙⣖⡽
  700   400  1000   300   900         600         500  1100  ‹2000       1500
  200                                                                    1200
 ‹ Lion Gate                                                  Gundicha Temple ›
   ├─────┼─────┼─────┼─────┤          ⠂ is 100 pilgrims: his above, yours below
   0    250   500       1,000 m      ‹ › can't turn round until a chariot rolls

Your 2,000 from Cuttack walk from post 11 to post 10, beside the ropes of
Taladhwaja.

Madhab Babu's 1,200 from Berhampur take up a rope of Taladhwaja. It needs 200
more.

Your move. Ready to pull: 300, 400, 900, 1000, 1100, 2000.
Madhab Babu bows, and will keep your place. To go on, use --keep puri.txt.
