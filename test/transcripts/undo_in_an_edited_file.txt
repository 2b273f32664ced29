printf 'day 7 gentle\r\npull 1000 taladhwaja\r\npull 800 nandighosha\r\nwalk 2000 to 6\r\nW 1,100 1' > 'puri.txt'; printf 'undo\n' | rope --keep puri.txt

A TURN AT THE ROPE: day 7, against a gentle rival

 THE GRAND ROAD, PURI                 Turns given: you 1,800, Madhab Babu 3,000

                                                  400
 1100   700   300         600   500        1500  1200               900   200
  ⢰⡸⢣   ⡕⡤     ⡘          ⣘⢁    ⢸⢀         ⡁⡗⡨⣪  ⡶⢋⡎⠜               ⠞⢨⢄    ⠃
 ─ 0 ─── 1 ─── 2 ─── 3 ─── 4 ─── 5 ─── 6 ─── 7 ─── 8 ─── 9 ─── 10─── 11─── 12─
                                                   ├▹
                                     TALADHWAJA   /┴\
                                    needs 1,400  /│││\
                             to roll to post 12  ├┴┴┴┤~~~~~~~~~~~~
               ├▹                                o o o
              /┴\               DARPADALANA
             /│││\              needs 1,200
             ├┴┴┴┤~~~~~~~~~~~~  to roll to post 6
             o o o         ├▹
                          /┴\               NANDIGHOSHA
                         /│││\ ⣀⣀⣀⣀         has 800, needs 800 more
                         ├┴┴┴┤~~~~~~~~~~~~  to roll to post 8
                         o o o
 ─ 0 ─── 1 ─── 2 ─── 3 ─── 4 ─── 5 ─── 6 ─── 7 ─── 8 ─── 9 ─── 10─── 11─── 12─
        ⡆⣪⠣   ⢜⡃⡁         ⣘⠰⠥    ⡄   ⠷⡙⠵⢴⡡ ⣒⠶⣣⠤  ⣂⡋⠓⢃⠺              ⢔⢥     ⡕
       1100›  600         900   200  2000  1500  1200               700   400
              300                                 500
 ‹ Lion Gate                                                  Gundicha Temple ›
   ├─────┼─────┼─────┼─────┤          ⠂ is 100 pilgrims: his above, yours below
   0    250   500       1,000 m      ‹ › can't turn round until a chariot rolls

Your move. Ready to pull: 200, 900, 2000.

 THE GRAND ROAD, PURI                 Turns given: you 1,800, Madhab Babu 3,000

                                                  400
 1100   700   300         600   500   800  1500  1200               900   200
  ⢰⡸⢣   ⡕⡤     ⡘          ⣘⢁    ⢸⢀    ⢣⡩   ⡁⡗⡨⣪  ⡶⢋⡎⠜               ⠞⢨⢄    ⠃
 ─ 0 ─── 1 ─── 2 ─── 3 ─── 4 ─── 5 ─── 6 ─── 7 ─── 8 ─── 9 ─── 10─── 11─── 12─
                                                   ├▹
                                     TALADHWAJA   /┴\
                                    needs 1,400  /│││\
                             to roll to post 12  ├┴┴┴┤~~~~~~~~~~~~
               ├▹                                o o o
              /┴\               DARPADALANA
             /│││\              needs 1,200
             ├┴┴┴┤~~~~~~~~~~~~  to roll to post 6
             o o o         ├▹
                          /┴\               NANDIGHOSHA
                         /│││\              needs 1,600
                         ├┴┴┴┤~~~~~~~~~~~~  to roll to post 8
                         o o o
 ─ 0 ─── 1 ─── 2 ─── 3 ─── 4 ─── 5 ─── 6 ─── 7 ─── 8 ─── 9 ─── 10─── 11─── 12─
  ⠚⡨⣥         ⢜⡃⡁         ⣘⠰⠥    ⡄   ⠷⡙⠵⢴⡡ ⣒⠶⣣⠤  ⣂⡋⠓⢃⠺              ⢔⢥     ⡕
 1100         600         900   200  2000  1500  1200               700   400
              300                                 500
 ‹ Lion Gate                                                  Gundicha Temple ›
   ├─────┼─────┼─────┼─────┤          ⠂ is 100 pilgrims: his above, yours below
   0    250   500       1,000 m      ‹ › can't turn round until a chariot rolls

You take back 'walk 1100 to 1'. Madhab Babu has seen nothing.

Your move. Ready to pull: 200, 900, 2000.
Madhab Babu bows, and will keep your place. To go on, use --keep puri.txt.
