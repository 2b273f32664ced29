printf 'day 57 gentle\npull 1000 darpadalana\npull 1100 darpadalana\npull 900 nandighosha\npull 600 taladhwaja\npull 1500 taladhwaja\npull 500 nandighosha\npull 300 darpadalana\nwalk 2000 to 10\npull 2000 nandighosha\nhome\npull 1000 darpadalana\npull 900 taladhwaja\npull 800 nandighosha\npull 700 darpadalana\npull 1500 darpadalana\npull 400 nandighosha\npull 200 nandighosha\nwalk 600 to 5\npull 1100 nandighosha\n' > 'puri.txt'; printf 'walk 1200 to 10\npull 1200 nandighosha\n' | rope --keep puri.txt

THE JOURNEY HOME: day 57, against a gentle rival

 THE GRAND ROAD, PURI                 Turns given: you 5,500, Madhab Babu 8,000
                                  Both journeys: you 13,400, Madhab Babu 15,300
              200   800   700                     300              ‹1200
               ⠘    ⣲⣈    ⣘⢃                       ⢰                ⠾⢬⢔
 ─ 0 ─── 1 ─── 2 ─── 3 ─── 4 ─── 5 ─── 6 ─── 7 ─── 8 ─── 9 ─── 10─── 11─── 12─
                                                                           ├▹
                                                             TALADHWAJA   /┴\
                                                            has arrived  /│││\
                                                                         ├┴┴┴┤
                                                                         o ├▹o
                                                            DARPADALANA   /┴\
                                                            has arrived  /│││\
                                                                         ├┴┴┴┤
                                                   ├▹                    o o o
                                    NANDIGHOSHA   /┴\
                      has 1,100, needs 500 more  /│││\
                             to roll to post 12  ├┴┴┴┤~~~~~~~~~~~~
                                                 o o o ⠉⠉⠉⠉⠉⠁
 ─ 0 ─── 1 ─── 2 ─── 3 ─── 4 ─── 5 ─── 6 ─── 7 ─── 8 ─── 9 ─── 10─── 11─── 12─
               ⠥                ⠱⠖                ⢪⠁                ⠼⢲⡸  ⡹⢲⢀⣖⡵
              300               600               500              1200  2000
 ‹ Gundicha Temple                                                  Lion Gate ›
   ├─────┼─────┼─────┼─────┤          ⠂ is 100 pilgrims: his above, yours below
   0    250   500       1,000 m      ‹ › can't turn round until a chariot rolls

Your move. Nobody of yours is ready to pull.

 THE GRAND ROAD, PURI                 Turns given: you 5,500, Madhab Babu 8,000
                                  Both journeys: you 13,400, Madhab Babu 15,300
              200   800   700                     300        ‹1200
               ⠘    ⣲⣈    ⣘⢃                       ⢰          ⠎⣜⠺
 ─ 0 ─── 1 ─── 2 ─── 3 ─── 4 ─── 5 ─── 6 ─── 7 ─── 8 ─── 9 ─── 10─── 11─── 12─
                                                                           ├▹
                                                             TALADHWAJA   /┴\
                                                            has arrived  /│││\
                                                                         ├┴┴┴┤
                                                                         o ├▹o
                                                            DARPADALANA   /┴\
                                                            has arrived  /│││\
                                                                         ├┴┴┴┤
                                                   ├▹                    o o o
                                    NANDIGHOSHA   /┴\
                      has 1,100, needs 500 more  /│││\
                             to roll to post 12  ├┴┴┴┤~~~~~~~~~~~~
                                                 o o o ⠉⠉⠉⠉⠉⠁
 ─ 0 ─── 1 ─── 2 ─── 3 ─── 4 ─── 5 ─── 6 ─── 7 ─── 8 ─── 9 ─── 10─── 11─── 12─
               ⠥                ⠱⠖                ⢪⠁          ⣸⡎⢅        ⡹⢲⢀⣖⡵
              300               600               500        ‹1200       2000
 ‹ Gundicha Temple                                                  Lion Gate ›
   ├─────┼─────┼─────┼─────┤          ⠂ is 100 pilgrims: his above, yours below
   0    250   500       1,000 m      ‹ › can't turn round until a chariot rolls

Your 1,200 from Sambalpur walk from post 11 to post 10, beside the ropes of
Nandighosha.

Madhab Babu's 1,200 from Berhampur walk from post 11 to post 10, beside the
ropes of Nandighosha.

Your move. Ready to pull: 1200.

 THE GRAND ROAD, PURI                 Turns given: you 7,800, Madhab Babu 8,000
                                  Both journeys: you 15,700, Madhab Babu 15,300
              200   800   700                     300        1200
               ⠘    ⣲⣈    ⣘⢃                       ⢰          ⠎⣜⠺
 ─ 0 ─── 1 ─── 2 ─── 3 ─── 4 ─── 5 ─── 6 ─── 7 ─── 8 ─── 9 ─── 10─── 11─── 12─
                                                                           ├▹
                                                             TALADHWAJA   /┴\
                                                            has arrived  /│││\
                                                                         ├┴┴┴┤
                                                                         o ├▹o
                                                            DARPADALANA   /┴\
                                                            has arrived  /│││\
                                                                         ├┴┴┴┤
                                                                         o ├▹o
                                                            NANDIGHOSHA   /┴\
                                                            has arrived  /│││\
                                                                         ├┴┴┴┤
                                                                         o o o
 ─ 0 ─── 1 ─── 2 ─── 3 ─── 4 ─── 5 ─── 6 ─── 7 ─── 8 ─── 9 ─── 10─── 11─── 12─
               ⠥                ⠱⠖                ⢪⠁                     ⡹⢲⢀⣖⡵
              300               600               500                    2000
 ‹ Gundicha Temple                                                  Lion Gate ›
   ├─────┼─────┼─────┼─────┤          ⠂ is 100 pilgrims: his above, yours below
   0    250   500       1,000 m      ‹ › can't turn round until a chariot rolls

Your 1,200 from Sambalpur take up a rope of Nandighosha. Conches sound, and it
arrives at the Lion Gate! 2,300 of yours retire happy. The ropes slide away
from 1,200 of his, who are left holding their coconuts.
    Madhab Babu: "No, no, do not apologize. My 1,200 were just saying how well
    one sees it from behind."

All three chariots have arrived. You gave 7,800 pilgrims a turn, and Madhab
Babu gave 8,000. Over both journeys you gave 15,700, and he gave 15,300. You
win the festival!
Everyone who's still waiting is promised another chance next year.
    Madhab Babu: "I apologize for having been so much in your way. You must let
    me buy the khaja."
