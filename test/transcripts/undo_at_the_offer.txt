printf 'Day  2 GENTLE\npull 1000 darpadalana\npull 900 darpadalana\npull 700 nandighosha\npull 600 taladhwaja\nwalk 500 to 5\nwalk 1200 to 6\npull 1200 taladhwaja\nwalk 1500 to 10\npull 1500 taladhwaja\npull 500 nandighosha\nwalk 800 to 10\npull 200 darpadalana\npull 800 nandighosha\n' > 'our festival at Puri.txt'; printf 'undo\nmoves\ndance\nquit\n' | rope --keep 'our festival at Puri.txt'

A TURN AT THE ROPE: day 2, against a gentle rival

 THE GRAND ROAD, PURI                 Turns given: you 7,400, Madhab Babu 7,400

  500        1500   300                           400         200         900
  ⠂⠝         ⢒⣸⢜⠪    ⡌                             ⢲           ⡁          ⠆⢰⠛
 ─ 0 ─── 1 ─── 2 ─── 3 ─── 4 ─── 5 ─── 6 ─── 7 ─── 8 ─── 9 ─── 10─── 11─── 12─
                                                                           ├▹
                                                             TALADHWAJA   /┴\
                                                            has arrived  /│││\
                                                                         ├┴┴┴┤
                                                                         o ├▹o
                                                            DARPADALANA   /┴\
                                                            has arrived  /│││\
                                                                         ├┴┴┴┤
                                                                         o ├▹o
                                                            NANDIGHOSHA   /┴\
                                                            has arrived  /│││\
                                                                         ├┴┴┴┤
                                                                         o o o
 ─ 0 ─── 1 ─── 2 ─── 3 ─── 4 ─── 5 ─── 6 ─── 7 ─── 8 ─── 9 ─── 10─── 11─── 12─
 ⠢⣔⡙⣓                                                          ⠬         ⡹⢲⢀⣖⡵
 1100                                                         300        2000
  400
 ‹ Lion Gate                                                  Gundicha Temple ›
   ├─────┼─────┼─────┼─────┤          ⠂ is 100 pilgrims: his above, yours below
   0    250   500       1,000 m      ‹ › can't turn round until a chariot rolls

All three chariots have arrived. You gave 7,400 pilgrims a turn, and Madhab
Babu gave 7,400. You share the day.
Everyone who's still waiting is promised another chance on the journey home.
    Madhab Babu: "Level! Then neither of us need apologize. I hardly know what
    to do with my evening."

Type 'home' for the journey home, or 'quit'.
Type 'home' for the journey home, or 'quit'.
Type 'home' for the journey home, or 'quit'.
Type 'home' for the journey home, or 'quit'.
Madhab Babu bows, and will keep your place. To go on, use --keep
our festival at Puri.txt.
