printf 'day 12 gentle\npull 800 taladhwaja\nwalk 2000 to 10\n' > 'puri.txt'; printf 'walk 1100 to 8\n' | rope --keep puri.txt

A TURN AT THE ROPE: day 12, against a gentle rival

 THE GRAND ROAD, PURI                     Turns given: you 800, Madhab Babu 900

  200                                                                    1500
  700   500   600   300  1000         800         400              1100  2000
  ⢠⡸⠣   ⠑⡤    ⣐⡔     ⡌    ⠛⠤⣑         ⢣⡩           ⢲                ⠾⢨⢔  ⣿⡯⡻⣿⣷
 ─ 0 ─── 1 ─── 2 ─── 3 ─── 4 ─── 5 ─── 6 ─── 7 ─── 8 ─── 9 ─── 10─── 11─── 12─
                                                   ├▹
                                     TALADHWAJA   /┴\
                      has 1,200, needs 200 more  /│││\ ⣀⣀⣀⣀⣀⣀
                             to roll to post 12  ├┴┴┴┤~~~~~~~~~~~~
               ├▹                                o o o
              /┴\               DARPADALANA
             /│││\              needs 1,200
             ├┴┴┴┤~~~~~~~~~~~~  to roll to post 6
   ├▹        o o o
  /┴\               NANDIGHOSHA
 /│││\              needs 1,600
 ├┴┴┴┤~~~~~~~~~~~~  to roll to post 4
 o o o
 ─ 0 ─── 1 ─── 2 ─── 3 ─── 4 ─── 5 ─── 6 ─── 7 ─── 8 ─── 9 ─── 10─── 11─── 12─
  ⠒⡨⢥    ⣨    ⢜⡇⡁    ⡘    ⣘⠰⠥         ⡅⠓          ⢪⠁    ⣀⠻⠧  ⣼⠓⢌⣝⢐       ⣻⢺⢙⣖⡽
  700   400  1000   300   900         600         500  1100  ‹2000       1500
  200                                                                    1200
 ‹ Lion Gate                                                  Gundicha Temple ›
   ├─────┼─────┼─────┼─────┤          ⠂ is 100 pilgrims: his above, yours below
   0    250   500       1,000 m      ‹ › can't turn round until a chariot rolls

Your move. Ready to pull: 300, 400, 900, 1000, 1100, 2000.

 THE GRAND ROAD, PURI                     Turns given: you 800, Madhab Babu 900

  200                                                                    1500
  700   500   600   300               800         400              1100  2000
  ⢠⡸⠣   ⠑⡤    ⣐⡔     ⡌                ⢣⡩           ⢲                ⠾⢨⢔  ⣿⡯⡻⣿⣷
 ─ 0 ─── 1 ─── 2 ─── 3 ─── 4 ─── 5 ─── 6 ─── 7 ─── 8 ─── 9 ─── 10─── 11─── 12─
                                                   ├▹
                                     TALADHWAJA   /┴\
                      has 1,200, needs 200 more  /│││\ ⣀⣀⣀⣀⣀⣀
                             to roll to post 12  ├┴┴┴┤~~~~~~~~~~~~
               ├▹                                o o o
              /┴\               DARPADALANA
             /│││\ ⣀⣀⣀⣀⣀        has 1,000, needs 200 more
             ├┴┴┴┤~~~~~~~~~~~~  to roll to post 6
   ├▹        o o o
  /┴\               NANDIGHOSHA
 /│││\              needs 1,600
 ├┴┴┴┤~~~~~~~~~~~~  to roll to post 4
 o o o
 ─ 0 ─── 1 ─── 2 ─── 3 ─── 4 ─── 5 ─── 6 ─── 7 ─── 8 ─── 9 ─── 10─── 11─── 12─
  ⠒⡨⢥    ⣨    ⢜⡇⡁    ⡘    ⣘⠰⠥         ⡅⠓         ⢰⡣⡋⡺        ⣼⠓⢌⣝⢐       ⣻⢺⢙⣖⡽
  700   400  1000   300   900         600        ‹1100       ‹2000       1500
  200                                             500                    1200
 ‹ Lion Gate                                                  Gundicha Temple ›
   ├─────┼─────┼─────┼─────┤          ⠂ is 100 pilgrims: his above, yours below
   0    250   500       1,000 m      ‹ › can't turn round until a chariot rolls

Your 1,100 from Balasore walk from post 9 to post 8.

Madhab Babu's 1,000 from Guwahati take up a rope of Darpadalana. It needs 200
more.

Your move. Ready to pull: 300, 400, 900, 1000, 2000.
Madhab Babu bows, and will keep your place. To go on, use --keep puri.txt.
