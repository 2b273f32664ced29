printf 'day 12 shrewd\npull 1000 nandighosha\npull 800 taladhwaja\nwalk 2000 to 10\npull 900 darpadalana\npull 2000 taladhwaja\npull 600 nandighosha\npull 500 darpadalana\nwalk 1500 to 11\nwalk 300 to 5\nwalk 1500 to 10\npull 1500 nandighosha\nwalk 1100 to 8\nwalk 1200 to 11\nwalk 1200 to 10\npull 1100 darpadalana\nwalk 1200 to 11\nhome\npull 900 taladhwaja\npull 1200 taladhwaja\npull 1000 darpadalana\npull 600 nandighosha\npull 800 nandighosha\npull 400 darpadalana\nwalk 2000 to 11\nwalk 300 to 5\nwalk 2000 to 10\npull 300 nandighosha\npull 2000 nandighosha\nwalk 1500 to 11\nwalk 500 to 4\nwalk 500 to 7\npull 1100 darpadalana\npull 1500 darpadalana\n' > 'puri.txt'; printf '' | rope --keep puri.txt

THE JOURNEY HOME: day 12, against a shrewd rival

 THE GRAND ROAD, PURI                 Turns given: you 9,800, Madhab Babu 8,400
                                  Both journeys: you 18,200, Madhab Babu 18,200
  200
  700   400                     300                                1200
  ⢠⡸⠣    ⣌                       ⢊                                  ⠾⢬⢔
 ─ 0 ─── 1 ─── 2 ─── 3 ─── 4 ─── 5 ─── 6 ─── 7 ─── 8 ─── 9 ─── 10─── 11─── 12─
                                                                           ├▹
                                                             TALADHWAJA   /┴\
                                                            has arrived  /│││\
                                                                         ├┴┴┴┤
                                                                         o ├▹o
                                                            DARPADALANA   /┴\
                                                            has arrived  /│││\
                                                                         ├┴┴┴┤
                                                                         o ├▹o
                                                            NANDIGHOSHA   /┴\
                                                            has arrived  /│││\
                                                                         ├┴┴┴┤
                                                                         o o o
 ─ 0 ─── 1 ─── 2 ─── 3 ─── 4 ─── 5 ─── 6 ─── 7 ─── 8 ─── 9 ─── 10─── 11─── 12─
  ⠒⡨⢥                                       ⢘⠨
  700                                       500
  200
 ‹ Gundicha Temple                                                  Lion Gate ›
   ├─────┼─────┼─────┼─────┤          ⠂ is 100 pilgrims: his above, yours below
   0    250   500       1,000 m      ‹ › can't turn round until a chariot rolls

All three chariots have arrived. You gave 9,800 pilgrims a turn, and Madhab
Babu gave 8,400. Over both journeys you gave 18,200, and he gave 18,200. You
share the festival.
Everyone who's still waiting is promised another chance next year.
    Madhab Babu: "Level! Then neither of us need apologize. I hardly know what
    to do with my evening."
