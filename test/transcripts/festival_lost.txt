printf 'day 18 gentle\npull 1000 nandighosha\npull 800 taladhwaja\npull 1200 taladhwaja\npull 700 nandighosha\npull 600 darpadalana\npull 1100 darpadalana\npull 200 nandighosha\nwalk 1500 to 9\npull 1500 nandighosha\nhome\npull 1000 taladhwaja\npull 900 darpadalana\npull 800 taladhwaja\npull 2000 taladhwaja\nwalk 1100 to 9\npull 1100 nandighosha\nwalk 700 to 3\npull 700 darpadalana\n' > 'puri.txt'; printf 'pull 1200 darpadalana\n' | rope --keep puri.txt --day 18

THE JOURNEY HOME: day 18, against a gentle rival

 THE GRAND ROAD, PURI                 Turns given: you 6,500, Madhab Babu 6,600
                                  Both journeys: you 13,600, Madhab Babu 15,800
                          700
  400   300   500   600   800   200                                1100
   ⠳     ⣄    ⣐⡐    ⡲⢈   ⠳⠦⠙⣦    ⢈                                  ⠾⢨⢔
 ─ 0 ─── 1 ─── 2 ─── 3 ─── 4 ─── 5 ─── 6 ─── 7 ─── 8 ─── 9 ─── 10─── 11─── 12─
                                                                           ├▹
                                                             TALADHWAJA   /┴\
                                                            has arrived  /│││\
                                                                         ├┴┴┴┤
                                                               ├▹        o o o
                                                DARPADALANA   /┴\
                                                needs 1,200  /│││\
                                         to roll to post 12  ├┴┴┴┤~~~~~~~~~~~~
                                                             o o o         ├▹
                                                            NANDIGHOSHA   /┴\
                                                            has arrived  /│││\
                                                                         ├┴┴┴┤
                                                                         o o o
 ─ 0 ─── 1 ─── 2 ─── 3 ─── 4 ─── 5 ─── 6 ─── 7 ─── 8 ─── 9 ─── 10─── 11─── 12─
   ⡐    ⡆⣪⠣    ⠥                 ⡴         ⣒⠶⣣⠤                           ⠑⡍⣞
  200   600   300               400        1500                          1200
        500
 ‹ Gundicha Temple                                                  Lion Gate ›
   ├─────┼─────┼─────┼─────┤          ⠂ is 100 pilgrims: his above, yours below
   0    250   500       1,000 m      ‹ › can't turn round until a chariot rolls

Your move. Ready to pull: 1200.

 THE GRAND ROAD, PURI                 Turns given: you 7,700, Madhab Babu 6,600
                                  Both journeys: you 14,800, Madhab Babu 15,800
                          700
  400   300   500   600   800   200                                1100
   ⠳     ⣄    ⣐⡐    ⡲⢈   ⠳⠦⠙⣦    ⢈                                  ⠾⢨⢔
 ─ 0 ─── 1 ─── 2 ─── 3 ─── 4 ─── 5 ─── 6 ─── 7 ─── 8 ─── 9 ─── 10─── 11─── 12─
                                                                           ├▹
                                                             TALADHWAJA   /┴\
                                                            has arrived  /│││\
                                                                         ├┴┴┴┤
                                                                         o ├▹o
                                                            DARPADALANA   /┴\
                                                            has arrived  /│││\
                                                                         ├┴┴┴┤
                                                                         o ├▹o
                                                            NANDIGHOSHA   /┴\
                                                            has arrived  /│││\
                                                                         ├┴┴┴┤
                                                                         o o o
 ─ 0 ─── 1 ─── 2 ─── 3 ─── 4 ─── 5 ─── 6 ─── 7 ─── 8 ─── 9 ─── 10─── 11─── 12─
   ⡐    ⡆⣪⠣    ⠥                 ⡴         ⣒⠶⣣⠤
  200   600   300               400        1500
        500
 ‹ Gundicha Temple                                                  Lion Gate ›
   ├─────┼─────┼─────┼─────┤          ⠂ is 100 pilgrims: his above, yours below
   0    250   500       1,000 m      ‹ › can't turn round until a chariot rolls

Your 1,200 from Sambalpur take up a rope of Darpadalana. Conches sound, and it
arrives at the Lion Gate! 1,200 of yours retire happy. The ropes slide away
from 1,100 of his, who are left holding their coconuts.
    Madhab Babu: "Beautifully timed. I am only sorry that my 1,100 were
    standing about in your view."

All three chariots have arrived. You gave 7,700 pilgrims a turn, and Madhab
Babu gave 6,600. Over both journeys you gave 14,800, and he gave 15,800. Madhab
Babu wins the festival.
Everyone who's still waiting is promised another chance next year.
    Madhab Babu: "I am mortified. Come next year, and give me the chance to
    lose properly."
