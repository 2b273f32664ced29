printf 'walk 2000 to 11\nwalk 2000 to 9\nwalk 900 to 1\nwalk 800 to 7\npull 2000 taladhwaja\nwalk 300 to 5\nwalk 300 to 4\npull 800 taladhwaja\npull 400 nandighosha\nwalk 400 to 2\npull 800 taladhwaja\n' | rope --day 12 --rival gentle

A TURN AT THE ROPE: day 12, against a gentle rival

 THE GRAND ROAD, PURI                         Turns given: you 0, Madhab Babu 0

  200                                 800                                1500
  700   500   600   300  1000         900         400  1200        1100  2000
  ⢠⡸⠣   ⠑⡤    ⣐⡔     ⡌    ⠛⠤⣑        ⠄⣜⡉⠕⢗         ⢲    ⠺⢈⣛         ⠾⢨⢔  ⣿⡯⡻⣿⣷
 ─ 0 ─── 1 ─── 2 ─── 3 ─── 4 ─── 5 ─── 6 ─── 7 ─── 8 ─── 9 ─── 10─── 11─── 12─
                           ├▹
                          /┴\               TALADHWAJA
                         /│││\              needs 1,400
                         ├┴┴┴┤~~~~~~~~~~~~  to roll to post 8
               ├▹        o o o
              /┴\               DARPADALANA
             /│││\              needs 1,200
             ├┴┴┴┤~~~~~~~~~~~~  to roll to post 6
   ├▹        o o o
  /┴\               NANDIGHOSHA
 /│││\              needs 1,600
 ├┴┴┴┤~~~~~~~~~~~~  to roll to post 4
 o o o
 ─ 0 ─── 1 ─── 2 ─── 3 ─── 4 ─── 5 ─── 6 ─── 7 ─── 8 ─── 9 ─── 10─── 11─── 12─
  ⠒⡨⢥    ⣨    ⢜⡇⡁    ⡘    ⣘⠰⠥        ⢍⢬⣂⣂         ⢪⠁    ⣀⠻⠧        ⡮⠫⢡⣃⡖ ⣻⢺⢙⣖⡽
  700   400  1000   300   900         800         500  1100        2000  1500
  200                                 600                                1200
 ‹ Lion Gate                                                  Gundicha Temple ›
   ├─────┼─────┼─────┼─────┤          ⠂ is 100 pilgrims: his above, yours below
   0    250   500       1,000 m      ‹ › can't turn round until a chariot rolls

You and Madhab Babu are rival stewards. A chariot rolls once it has enough
hands, from either side, and takes its ropes with it. Whoever has given more
pilgrims a turn when all three arrive wins.

  walk 800 to 5   walks your group of 800 to post 5 (or: w 800 5)
  pull 800        hands it a rope, if one (~~~) lies at its post (or: p 800)
  moves, hint, undo, road, help, quit

    Madhab Babu: "After you, please. And may I say now, to save time later, how
    sorry I am."

Your move. Ready to pull: 300, 400, 600, 800, 900, 1000.
Your 2,000 are at post 11 already.
Your 2,000 are at post 11, and can only walk 1 post at a time.
Your 900 are at post 4, and can only walk 2 posts at a time.
Your 800 will only walk toward a rope, and there's none at that post or beyond
it.
Your 2,000 can't reach the rope from post 11. A chariot's ropes lie along the
two posts ahead of it.

 THE GRAND ROAD, PURI                         Turns given: you 0, Madhab Babu 0

  200                                 800                                1500
  700   500   600   300               900         400  1200        1100  2000
  ⢠⡸⠣   ⠑⡤    ⣐⡔     ⡌               ⠄⣜⡉⠕⢗         ⢲    ⠺⢈⣛         ⠾⢨⢔  ⣿⡯⡻⣿⣷
 ─ 0 ─── 1 ─── 2 ─── 3 ─── 4 ─── 5 ─── 6 ─── 7 ─── 8 ─── 9 ─── 10─── 11─── 12─
                           ├▹
                          /┴\               TALADHWAJA
                         /│││\              needs 1,400
                         ├┴┴┴┤~~~~~~~~~~~~  to roll to post 8
               ├▹        o o o
              /┴\               DARPADALANA
             /│││\ ⣀⣀⣀⣀⣀        has 1,000, needs 200 more
             ├┴┴┴┤~~~~~~~~~~~~  to roll to post 6
   ├▹        o o o
  /┴\               NANDIGHOSHA
 /│││\              needs 1,600
 ├┴┴┴┤~~~~~~~~~~~~  to roll to post 4
 o o o
 ─ 0 ─── 1 ─── 2 ─── 3 ─── 4 ─── 5 ─── 6 ─── 7 ─── 8 ─── 9 ─── 10─── 11─── 12─
  ⠒⡨⢥    ⣨    ⢜⡇⡁         ⣘⠰⠥    ⡤   ⢍⢬⣂⣂         ⢪⠁    ⣀⠻⠧        ⡮⠫⢡⣃⡖ ⣻⢺⢙⣖⡽
  700   400  1000         900   300›  800         500  1100        2000  1500
  200                                 600                                1200
 ‹ Lion Gate                                                  Gundicha Temple ›
   ├─────┼─────┼─────┼─────┤          ⠂ is 100 pilgrims: his above, yours below
   0    250   500       1,000 m      ‹ › can't turn round until a chariot rolls

Your 300 from Konark walk from post 3 to post 5, beside the ropes of
Taladhwaja.

Madhab Babu's 1,000 from Guwahati take up a rope of Darpadalana. It needs 200
more.

Your move. Ready to pull: 300, 400, 600, 800, 900, 1000.
Your 300 have set off the other way, and can't turn round until a chariot
rolls.

 THE GRAND ROAD, PURI                     Turns given: you 800, Madhab Babu 900

  200                                                                    1500
  700   500   600   300               800         400  1200        1100  2000
  ⢠⡸⠣   ⠑⡤    ⣐⡔     ⡌                ⢣⡩           ⢲    ⠺⢈⣛         ⠾⢨⢔  ⣿⡯⡻⣿⣷
 ─ 0 ─── 1 ─── 2 ─── 3 ─── 4 ─── 5 ─── 6 ─── 7 ─── 8 ─── 9 ─── 10─── 11─── 12─
                                                   ├▹
                                     TALADHWAJA   /┴\
                                    needs 1,400  /│││\
                             to roll to post 12  ├┴┴┴┤~~~~~~~~~~~~
               ├▹                                o o o
              /┴\               DARPADALANA
             /│││\ ⣀⣀⣀⣀⣀        has 1,000, needs 200 more
             ├┴┴┴┤~~~~~~~~~~~~  to roll to post 6
   ├▹        o o o
  /┴\               NANDIGHOSHA
 /│││\              needs 1,600
 ├┴┴┴┤~~~~~~~~~~~~  to roll to post 4
 o o o
 ─ 0 ─── 1 ─── 2 ─── 3 ─── 4 ─── 5 ─── 6 ─── 7 ─── 8 ─── 9 ─── 10─── 11─── 12─
  ⠒⡨⢥    ⣨    ⢜⡇⡁         ⣘⠰⠥    ⡤    ⡅⠓          ⢪⠁    ⣀⠻⠧        ⡮⠫⢡⣃⡖ ⣻⢺⢙⣖⡽
  700   400  1000         900   300   600         500  1100        2000  1500
  200                                                                    1200
 ‹ Lion Gate                                                  Gundicha Temple ›
   ├─────┼─────┼─────┼─────┤          ⠂ is 100 pilgrims: his above, yours below
   0    250   500       1,000 m      ‹ › can't turn round until a chariot rolls

Your 800 from Bhadrak take up a rope of Taladhwaja. It needs 600 more.

Madhab Babu's 900 from Balangir take up a rope of Taladhwaja. Gongs ring, 14
wheels turn, and it rolls to post 8! 800 of yours and 900 of his retire happy.
The ropes slide away from 900 of yours and 800 of his, who are left holding
their coconuts.
    Madhab Babu: "Your 900, and so very near! I shall think of them whenever I
    see a coconut, and I live in Puri."

Your move. Ready to pull: 400, 900, 1000, 1100.

 THE GRAND ROAD, PURI                     Turns given: you 800, Madhab Babu 900

  200                                                                    1500
  700   500   600   300               800         400              1100  2000
  ⢠⡸⠣   ⠑⡤    ⣐⡔     ⡌                ⢣⡩           ⢲                ⠾⢨⢔  ⣿⡯⡻⣿⣷
 ─ 0 ─── 1 ─── 2 ─── 3 ─── 4 ─── 5 ─── 6 ─── 7 ─── 8 ─── 9 ─── 10─── 11─── 12─
                                                   ├▹
                                     TALADHWAJA   /┴\
                      has 1,200, needs 200 more  /│││\ ⣀⣀⣀⣀⣀⣀
                             to roll to post 12  ├┴┴┴┤~~~~~~~~~~~~
               ├▹                                o o o
              /┴\               DARPADALANA
             /│││\ ⣀⣀⣀⣀⣀        has 1,000, needs 200 more
             ├┴┴┴┤~~~~~~~~~~~~  to roll to post 6
   ├▹        o o o
  /┴\               NANDIGHOSHA
 /│││\              has 400, needs 1,200 more
 ├┴┴┴┤~~~~~~~~~~~~  to roll to post 4
 o o o ⠉⠉
 ─ 0 ─── 1 ─── 2 ─── 3 ─── 4 ─── 5 ─── 6 ─── 7 ─── 8 ─── 9 ─── 10─── 11─── 12─
  ⠒⡨⢥         ⢜⡇⡁         ⣘⠰⠥    ⡤    ⡅⠓          ⢪⠁    ⣀⠻⠧        ⡮⠫⢡⣃⡖ ⣻⢺⢙⣖⡽
  700        1000         900   300   600         500  1100        2000  1500
  200                                                                    1200
 ‹ Lion Gate                                                  Gundicha Temple ›
   ├─────┼─────┼─────┼─────┤          ⠂ is 100 pilgrims: his above, yours below
   0    250   500       1,000 m      ‹ › can't turn round until a chariot rolls

Your 400 from Nayagarh take up a rope of Nandighosha. It needs 1,200 more.

Madhab Babu's 1,200 from Berhampur take up a rope of Taladhwaja. It needs 200
more.

Your move. Ready to pull: 900, 1000, 1100.
Your 400 have a rope, and nothing will persuade them to let go of it.
Your 800 have had their turn, and are telling everyone about it.
Madhab Babu bows, and will see the chariots home. To play this road again, use
--day 12.
