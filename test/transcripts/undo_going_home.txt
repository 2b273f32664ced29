printf 'day 21 gentle\nwalk 2000 to 6\npull 2000 taladhwaja\npull 800 darpadalana\nwalk 1500 to 1\npull 1500 nandighosha\npull 1000 nandighosha\npull 400 darpadalana\npull 300 nandighosha\nwalk 900 to 7\npull 1200 darpadalana\nwalk 1100 to 10\npull 1100 nandighosha\nhome\n' > 'puri.txt'; printf 'undo\nwalk 2000 to 10\nundo\nundo\n' | rope --keep puri.txt

THE JOURNEY HOME: day 21, against a gentle rival

 THE GRAND ROAD, PURI                         Turns given: you 0, Madhab Babu 0
                                    Both journeys: you 8,300, Madhab Babu 7,900
                                      200
                                500  1000
 1500   600   700   800         900  ‹2000  400               300  1100  1200
 ⢀⡅⣫⣓   ⠕⡤    ⣐⡜    ⣲⣈         ⢼⠻⠡⡂  ⣕⣼⣟⣿⣗   ⡥                 ⡅    ⠾⢨⢔   ⠎⢹⠛
 ─ 0 ─── 1 ─── 2 ─── 3 ─── 4 ─── 5 ─── 6 ─── 7 ─── 8 ─── 9 ─── 10─── 11─── 12─
                           ├▹
                          /┴\               TALADHWAJA
                         /│││\              needs 1,400
                         ├┴┴┴┤~~~~~~~~~~~~  to roll to post 8
               ├▹        o o o
              /┴\               DARPADALANA
             /│││\              needs 1,200
             ├┴┴┴┤~~~~~~~~~~~~  to roll to post 6
   ├▹        o o o
  /┴\               NANDIGHOSHA
 /│││\              needs 1,600
 ├┴┴┴┤~~~~~~~~~~~~  to roll to post 4
 o o o
 ─ 0 ─── 1 ─── 2 ─── 3 ─── 4 ─── 5 ─── 6 ─── 7 ─── 8 ─── 9 ─── 10─── 11─── 12─
  ⠚⡨⣥   ⡇⡖    ⢜⡇⡁   ⢒⠖⣄         ⢱⡖    ⡝⠭⠌  ⠕⣓⠖⠼⡹               ⠬   ⡮⠫⢡⣃⡖  ⠑⡍⣞
 1100   800  1000   900         600   700  1500               300  2000  1200
                                200   400   500
 ‹ Gundicha Temple                                                  Lion Gate ›
   ├─────┼─────┼─────┼─────┤          ⠂ is 100 pilgrims: his above, yours below
   0    250   500       1,000 m      ‹ › can't turn round until a chariot rolls

Your move. Ready to pull: 200, 400, 600, 700, 800, 900, 1000.
There's no move to take back.

 THE GRAND ROAD, PURI                         Turns given: you 0, Madhab Babu 0
                                    Both journeys: you 8,300, Madhab Babu 7,900
                                      200
        600                     500  1000
       1500›  700   800         900  ‹2000  400               300  1100  1200
       ⠩⡶⣪⡄⢟  ⣐⡜    ⣲⣈         ⢼⠻⠡⡂  ⣕⣼⣟⣿⣗   ⡥                 ⡅    ⠾⢨⢔   ⠎⢹⠛
 ─ 0 ─── 1 ─── 2 ─── 3 ─── 4 ─── 5 ─── 6 ─── 7 ─── 8 ─── 9 ─── 10─── 11─── 12─
                           ├▹
                          /┴\               TALADHWAJA
                         /│││\              needs 1,400
                         ├┴┴┴┤~~~~~~~~~~~~  to roll to post 8
               ├▹        o o o
              /┴\               DARPADALANA
             /│││\              needs 1,200
             ├┴┴┴┤~~~~~~~~~~~~  to roll to post 6
   ├▹        o o o
  /┴\               NANDIGHOSHA
 /│││\              needs 1,600
 ├┴┴┴┤~~~~~~~~~~~~  to roll to post 4
 o o o
 ─ 0 ─── 1 ─── 2 ─── 3 ─── 4 ─── 5 ─── 6 ─── 7 ─── 8 ─── 9 ─── 10─── 11─── 12─
  ⠚⡨⣥   ⡇⡖    ⢜⡇⡁   ⢒⠖⣄         ⢱⡖    ⡝⠭⠌  ⠕⣓⠖⠼⡹             ⣼⠛⢌⣝⣒        ⠑⡍⣞
 1100   800  1000   900         600   700  1500              ‹2000       1200
                                200   400   500               300
 ‹ Gundicha Temple                                                  Lion Gate ›
   ├─────┼─────┼─────┼─────┤          ⠂ is 100 pilgrims: his above, yours below
   0    250   500       1,000 m      ‹ › can't turn round until a chariot rolls

Your 2,000 from Cuttack walk from post 11 to post 10.

Madhab Babu's 1,500 from Kolkata walk from post 0 to post 1, beside the ropes
of Nandighosha.

Your move. Ready to pull: 200, 400, 600, 700, 800, 900, 1000.

 THE GRAND ROAD, PURI                         Turns given: you 0, Madhab Babu 0
                                    Both journeys: you 8,300, Madhab Babu 7,900
                                      200
                                500  1000
 1500   600   700   800         900  ‹2000  400               300  1100  1200
 ⢀⡅⣫⣓   ⠕⡤    ⣐⡜    ⣲⣈         ⢼⠻⠡⡂  ⣕⣼⣟⣿⣗   ⡥                 ⡅    ⠾⢨⢔   ⠎⢹⠛
 ─ 0 ─── 1 ─── 2 ─── 3 ─── 4 ─── 5 ─── 6 ─── 7 ─── 8 ─── 9 ─── 10─── 11─── 12─
                           ├▹
                          /┴\               TALADHWAJA
                         /│││\              needs 1,400
                         ├┴┴┴┤~~~~~~~~~~~~  to roll to post 8
               ├▹        o o o
              /┴\               DARPADALANA
             /│││\              needs 1,200
             ├┴┴┴┤~~~~~~~~~~~~  to roll to post 6
   ├▹        o o o
  /┴\               NANDIGHOSHA
 /│││\              needs 1,600
 ├┴┴┴┤~~~~~~~~~~~~  to roll to post 4
 o o o
 ─ 0 ─── 1 ─── 2 ─── 3 ─── 4 ─── 5 ─── 6 ─── 7 ─── 8 ─── 9 ─── 10─── 11─── 12─
  ⠚⡨⣥   ⡇⡖    ⢜⡇⡁   ⢒⠖⣄         ⢱⡖    ⡝⠭⠌  ⠕⣓⠖⠼⡹               ⠬   ⡮⠫⢡⣃⡖  ⠑⡍⣞
 1100   800  1000   900         600   700  1500               300  2000  1200
                                200   400   500
 ‹ Gundicha Temple                                                  Lion Gate ›
   ├─────┼─────┼─────┼─────┤          ⠂ is 100 pilgrims: his above, yours below
   0    250   500       1,000 m      ‹ › can't turn round until a chariot rolls

You take back 'walk 2000 to 10'. Madhab Babu has seen nothing.

Your move. Ready to pull: 200, 400, 600, 700, 800, 900, 1000.
There's no move to take back.
Madhab Babu bows, and will keep your place. To go on, use --keep puri.txt.
