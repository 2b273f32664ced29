printf 'pull 800\nwalk 500 to 6\nundo\nwalk 600 to 4\nundo\nundo\n' | rope --day 12

A TURN AT THE ROPE: day 12, against a shrewd rival

 THE GRAND ROAD, PURI                         Turns given: you 0, Madhab Babu 0

  200                                 800                                1500
  700   500   600   300  1000         900         400  1200        1100  2000
  ⢠⡸⠣   ⠑⡤    ⣐⡔     ⡌    ⠛⠤⣑        ⠄⣜⡉⠕⢗         ⢲    ⠺⢈⣛         ⠾⢨⢔  ⣿⡯⡻⣿⣷
 ─ 0 ─── 1 ─── 2 ─── 3 ─── 4 ─── 5 ─── 6 ─── 7 ─── 8 ─── 9 ─── 10─── 11─── 12─
                           ├▹
                          /┴\               TALADHWAJA
                         /│││\              needs 1,400
                         ├┴┴┴┤~~~~~~~~~~~~  to roll to post 8
               ├▹        o o o
              /┴\               DARPADALANA
             /│││\              needs 1,200
             ├┴┴┴┤~~~~~~~~~~~~  to roll to post 6
   ├▹        o o o
  /┴\               NANDIGHOSHA
 /│││\              needs 1,600
 ├┴┴┴┤~~~~~~~~~~~~  to roll to post 4
 o o o
 ─ 0 ─── 1 ─── 2 ─── 3 ─── 4 ─── 5 ─── 6 ─── 7 ─── 8 ─── 9 ─── 10─── 11─── 12─
  ⠒⡨⢥    ⣨    ⢜⡇⡁    ⡘    ⣘⠰⠥        ⢍⢬⣂⣂         ⢪⠁    ⣀⠻⠧        ⡮⠫⢡⣃⡖ ⣻⢺⢙⣖⡽
  700   400  1000   300   900         800         500  1100        2000  1500
  200                                 600                                1200
 ‹ Lion Gate                                                  Gundicha Temple ›
   ├─────┼─────┼─────┼─────┤          ⠂ is 100 pilgrims: his above, yours below
   0    250   500       1,000 m      ‹ › can't turn round until a chariot rolls

You and Madhab Babu are rival stewards. A chariot rolls once it has enough
hands, from either side, and takes its ropes with it. Whoever has given more
pilgrims a turn when all three arrive wins.

  walk 800 to 5   walks your group of 800 to post 5 (or: w 800 5)
  pull 800        hands it a rope, if one (~~~) lies at its post (or: p 800)
  moves, hint, undo, road, help, quit

    Madhab Babu: "After you, please. And may I say now, to save time later, how
    sorry I am."

Your move. Ready to pull: 300, 400, 600, 800, 900, 1000.

 THE GRAND ROAD, PURI                         Turns given: you 0, Madhab Babu 0

  200                                 800                                1500
  700   500   600   300               900         400  1200        1100  2000
  ⢠⡸⠣   ⠑⡤    ⣐⡔     ⡌               ⠄⣜⡉⠕⢗         ⢲    ⠺⢈⣛         ⠾⢨⢔  ⣿⡯⡻⣿⣷
 ─ 0 ─── 1 ─── 2 ─── 3 ─── 4 ─── 5 ─── 6 ─── 7 ─── 8 ─── 9 ─── 10─── 11─── 12─
                           ├▹
                          /┴\               TALADHWAJA
                         /│││\              has 800, needs 600 more
                         ├┴┴┴┤~~~~~~~~~~~~  to roll to post 8
               ├▹        o o o ⠉⠉⠉⠉
              /┴\               DARPADALANA
             /│││\ ⣀⣀⣀⣀⣀        has 1,000, needs 200 more
             ├┴┴┴┤~~~~~~~~~~~~  to roll to post 6
   ├▹        o o o
  /┴\               NANDIGHOSHA
 /│││\              needs 1,600
 ├┴┴┴┤~~~~~~~~~~~~  to roll to post 4
 o o o
 ─ 0 ─── 1 ─── 2 ─── 3 ─── 4 ─── 5 ─── 6 ─── 7 ─── 8 ─── 9 ─── 10─── 11─── 12─
  ⠒⡨⢥    ⣨    ⢜⡇⡁    ⡘    ⣘⠰⠥         ⡅⠓          ⢪⠁    ⣀⠻⠧        ⡮⠫⢡⣃⡖ ⣻⢺⢙⣖⡽
  700   400  1000   300   900         600         500  1100        2000  1500
  200                                                                    1200
 ‹ Lion Gate                                                  Gundicha Temple ›
   ├─────┼─────┼─────┼─────┤          ⠂ is 100 pilgrims: his above, yours below
   0    250   500       1,000 m      ‹ › can't turn round until a chariot rolls

Your 800 from Bhadrak take up a rope of Taladhwaja. It needs 600 more.

Madhab Babu's 1,000 from Guwahati take up a rope of Darpadalana. It needs 200
more.

Your move. Ready to pull: 300, 400, 600, 900, 1000.

 THE GRAND ROAD, PURI                     Turns given: you 0, Madhab Babu 1,300

  200                                 800                                1500
  700   500   600                     900         400  1200        1100  2000
  ⢠⡸⠣   ⠑⡤    ⣐⡔                     ⠄⣜⡉⠕⢗         ⢲    ⠺⢈⣛         ⠾⢨⢔  ⣿⡯⡻⣿⣷
 ─ 0 ─── 1 ─── 2 ─── 3 ─── 4 ─── 5 ─── 6 ─── 7 ─── 8 ─── 9 ─── 10─── 11─── 12─
                           ├▹
                          /┴\               TALADHWAJA
                         /│││\              has 800, needs 600 more
                         ├┴┴┴┤~~~~~~~~~~~~  to roll to post 8
                         o o o ⠉⠉⠉⠉    ├▹
                        DARPADALANA   /┴\
                        needs 1,200  /│││\
                 to roll to post 10  ├┴┴┴┤~~~~~~~~~~~~
   ├▹                                o o o
  /┴\               NANDIGHOSHA
 /│││\              needs 1,600
 ├┴┴┴┤~~~~~~~~~~~~  to roll to post 4
 o o o
 ─ 0 ─── 1 ─── 2 ─── 3 ─── 4 ─── 5 ─── 6 ─── 7 ─── 8 ─── 9 ─── 10─── 11─── 12─
  ⠒⡨⢥    ⣨    ⢜⡇⡁    ⡘    ⣘⠰⠥         ⡝⠭⠌               ⣀⠻⠧        ⡮⠫⢡⣃⡖ ⣻⢺⢙⣖⡽
  700   400  1000   300   900         600              1100        2000  1500
  200                                 500                                1200
 ‹ Lion Gate                                                  Gundicha Temple ›
   ├─────┼─────┼─────┼─────┤          ⠂ is 100 pilgrims: his above, yours below
   0    250   500       1,000 m      ‹ › can't turn round until a chariot rolls

Your 500 from Koraput walk from post 8 to post 6, beside the ropes of
Taladhwaja.

Madhab Babu's 300 from Gopalpur take up a rope of Darpadalana. Gongs ring, 12
wheels turn, and it rolls to post 6! 1,300 of his retire happy. The ropes slide
away from 1,200 of yours, who are left holding their coconuts.
    Madhab Babu: "Your 1,200, and so very near! I shall think of them whenever
    I see a coconut, and I live in Puri."

Your move. Ready to pull: 400, 500, 600, 1000.
A chariot has rolled, and chariots only move forward, so 'walk 500 to 6'
stands.

 THE GRAND ROAD, PURI                     Turns given: you 0, Madhab Babu 1,300

  200                                 800                                1500
  700   500                           900         400  1200        1100  2000
  ⢠⡸⠣   ⠑⡤                           ⠄⣜⡉⠕⢗         ⢲    ⠺⢈⣛         ⠾⢨⢔  ⣿⡯⡻⣿⣷
 ─ 0 ─── 1 ─── 2 ─── 3 ─── 4 ─── 5 ─── 6 ─── 7 ─── 8 ─── 9 ─── 10─── 11─── 12─
                           ├▹
                          /┴\               TALADHWAJA
                         /│││\              has 800, needs 600 more
                         ├┴┴┴┤~~~~~~~~~~~~  to roll to post 8
                         o o o ⠉⠉⠉⠉    ├▹
                        DARPADALANA   /┴\
                        needs 1,200  /│││\
                 to roll to post 10  ├┴┴┴┤~~~~~~~~~~~~
   ├▹                                o o o
  /┴\               NANDIGHOSHA
 /│││\ ⣀⣀⣀          has 600, needs 1,000 more
 ├┴┴┴┤~~~~~~~~~~~~  to roll to post 4
 o o o
 ─ 0 ─── 1 ─── 2 ─── 3 ─── 4 ─── 5 ─── 6 ─── 7 ─── 8 ─── 9 ─── 10─── 11─── 12─
  ⠒⡨⢥    ⣨    ⢜⡇⡁    ⡘   ⠚⡅⡓⡹         ⠅⠓                ⣀⠻⠧        ⡮⠫⢡⣃⡖ ⣻⢺⢙⣖⡽
  700   400  1000   300   900         500              1100        2000  1500
  200                    ‹600                                            1200
 ‹ Lion Gate                                                  Gundicha Temple ›
   ├─────┼─────┼─────┼─────┤          ⠂ is 100 pilgrims: his above, yours below
   0    250   500       1,000 m      ‹ › can't turn round until a chariot rolls

Your 600 from Angul walk from post 6 to post 4.

Madhab Babu's 600 from Dhenkanal take up a rope of Nandighosha. It needs 1,000
more.

Your move. Ready to pull: 400, 500, 1000.

 THE GRAND ROAD, PURI                     Turns given: you 0, Madhab Babu 1,300

  200                                 800                                1500
  700   500   600                     900         400  1200        1100  2000
  ⢠⡸⠣   ⠑⡤    ⣐⡔                     ⠄⣜⡉⠕⢗         ⢲    ⠺⢈⣛         ⠾⢨⢔  ⣿⡯⡻⣿⣷
 ─ 0 ─── 1 ─── 2 ─── 3 ─── 4 ─── 5 ─── 6 ─── 7 ─── 8 ─── 9 ─── 10─── 11─── 12─
                           ├▹
                          /┴\               TALADHWAJA
                         /│││\              has 800, needs 600 more
                         ├┴┴┴┤~~~~~~~~~~~~  to roll to post 8
                         o o o ⠉⠉⠉⠉    ├▹
                        DARPADALANA   /┴\
                        needs 1,200  /│││\
                 to roll to post 10  ├┴┴┴┤~~~~~~~~~~~~
   ├▹                                o o o
  /┴\               NANDIGHOSHA
 /│││\              needs 1,600
 ├┴┴┴┤~~~~~~~~~~~~  to roll to post 4
 o o o
 ─ 0 ─── 1 ─── 2 ─── 3 ─── 4 ─── 5 ─── 6 ─── 7 ─── 8 ─── 9 ─── 10─── 11─── 12─
  ⠒⡨⢥    ⣨    ⢜⡇⡁    ⡘    ⣘⠰⠥         ⡝⠭⠌               ⣀⠻⠧        ⡮⠫⢡⣃⡖ ⣻⢺⢙⣖⡽
  700   400  1000   300   900         600              1100        2000  1500
  200                                 500                                1200
 ‹ Lion Gate                                                  Gundicha Temple ›
   ├─────┼─────┼─────┼─────┤          ⠂ is 100 pilgrims: his above, yours below
   0    250   500       1,000 m      ‹ › can't turn round until a chariot rolls

You take back 'walk 600 to 4'. Madhab Babu has seen nothing.

Your move. Ready to pull: 400, 500, 600, 1000.
A chariot has rolled, and chariots only move forward, so 'walk 500 to 6'
stands.
Madhab Babu bows, and will see the chariots home. To play this road again, use
--day 12.
