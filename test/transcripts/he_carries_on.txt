printf 'day 2466 gentle\npull 1000 nandighosha\npull 900 darpadalana\nwalk 2000 to 8\npull 2000 darpadalana\npull 500 darpadalana\npull 400 taladhwaja\nwalk 800 to 5\npull 800 nandighosha\nwalk 700 to 5\npull 700 nandighosha\nwalk 1500 to 9\nwalk 1200 to 1\nwalk 1200 to 2\nwalk 1200 to 3\nwalk 1200 to 4\nwalk 1200 to 5\npull 1200 taladhwaja\npull 1100 taladhwaja\npull 1500 taladhwaja\nwalk 300 to 5\nwalk 200 to 9\npull 200 nandighosha\nwalk 600 to 3\nwalk 600 to 5\nwalk 600 to 7\nwalk 600 to 9\npull 600 nandighosha\nwalk 300 to 6\nwalk 300 to 9\n' > 'puri.txt'; printf 'pull 300 nandighosha\n' | rope --keep puri.txt

A TURN AT THE ROPE: day 2466, against a gentle rival

 THE GRAND ROAD, PURI                Turns given: you 10,100, Madhab Babu 6,000

                                600                    1100›
              700               800                    1500›              200
              ⣐⡜               ⢼⠻⠡⡂                    ⢕⡸⣇⡭⣿               ⠃
 ─ 0 ─── 1 ─── 2 ─── 3 ─── 4 ─── 5 ─── 6 ─── 7 ─── 8 ─── 9 ─── 10─── 11─── 12─
                                                                           ├▹
                                                             TALADHWAJA   /┴\
                                                            has arrived  /│││\
                                                                         ├┴┴┴┤
                                                                         o ├▹o
                                                            DARPADALANA   /┴\
                                                            has arrived  /│││\
                                                                         ├┴┴┴┤
                                                   ├▹                    o o o
                                    NANDIGHOSHA   /┴\
                      has 1,100, needs 500 more  /│││\ ⣀⡀
                             to roll to post 12  ├┴┴┴┤~~~~~~~~~~~~
                                                 o o o ⠉⠉⠉⠉
 ─ 0 ─── 1 ─── 2 ─── 3 ─── 4 ─── 5 ─── 6 ─── 7 ─── 8 ─── 9 ─── 10─── 11─── 12─
                                                         ⠜
                                                        300›
 ‹ Lion Gate                                                  Gundicha Temple ›
   ├─────┼─────┼─────┼─────┤          ⠂ is 100 pilgrims: his above, yours below
   0    250   500       1,000 m      ‹ › can't turn round until a chariot rolls

Your move. Ready to pull: 300.

 THE GRAND ROAD, PURI                Turns given: you 11,200, Madhab Babu 7,800

                                                              600
                                                              700
                                                              800
                                                        200  1100
                                                         ⡄   ⠳⢽⣿⣝⣿
 ─ 0 ─── 1 ─── 2 ─── 3 ─── 4 ─── 5 ─── 6 ─── 7 ─── 8 ─── 9 ─── 10─── 11─── 12─
                                                                           ├▹
                                                             TALADHWAJA   /┴\
                                                            has arrived  /│││\
                                                                         ├┴┴┴┤
                                                                         o ├▹o
                                                            DARPADALANA   /┴\
                                                            has arrived  /│││\
                                                                         ├┴┴┴┤
                                                                         o ├▹o
                                                            NANDIGHOSHA   /┴\
                                                            has arrived  /│││\
                                                                         ├┴┴┴┤
                                                                         o o o
 ─ 0 ─── 1 ─── 2 ─── 3 ─── 4 ─── 5 ─── 6 ─── 7 ─── 8 ─── 9 ─── 10─── 11─── 12─
 ‹ Lion Gate                                                  Gundicha Temple ›
   ├─────┼─────┼─────┼─────┤          ⠂ is 100 pilgrims: his above, yours below
   0    250   500       1,000 m      ‹ › can't turn round until a chariot rolls

Your 300 from Konark take up a rope of Nandighosha. It needs 200 more.

Madhab Babu's 800 from Bargarh walk from post 5 to post 7.

You have nobody left waiting, so he carries on.

Madhab Babu's 800 from Bargarh walk from post 7 to post 9, beside the ropes of
Nandighosha.

Madhab Babu's 700 from Keonjhar walk from post 2 to post 3.

Madhab Babu's 700 from Keonjhar walk from post 3 to post 5.

Madhab Babu's 700 from Keonjhar walk from post 5 to post 7.

Madhab Babu's 700 from Keonjhar walk from post 7 to post 9, beside the ropes of
Nandighosha.

Madhab Babu's 200 from Raghurajpur walk from post 12 to post 9, beside the
ropes of Nandighosha.

Madhab Babu's 600 from Dhenkanal walk from post 5 to post 7.

Madhab Babu's 600 from Dhenkanal walk from post 7 to post 9, beside the ropes
of Nandighosha.

Madhab Babu's 600 from Dhenkanal walk from post 9 to post 10, beside the ropes
of Nandighosha.

Madhab Babu's 700 from Keonjhar walk from post 9 to post 10, beside the ropes
of Nandighosha.

Madhab Babu's 800 from Bargarh walk from post 9 to post 10, beside the ropes of
Nandighosha.

Madhab Babu's 1,100 from Rourkela walk from post 9 to post 10, beside the ropes
of Nandighosha.

Madhab Babu's 1,500 from Kolkata walk from post 9 to post 10, beside the ropes
of Nandighosha.

Madhab Babu's 1,500 from Kolkata take up a rope of Nandighosha. Conches sound,
and it arrives at the Gundicha Temple! 1,100 of yours and 1,800 of his retire
happy. The ropes slide away from 3,400 of his, who are left holding their
coconuts.
    Madhab Babu: "Your 1,100 did all the waiting, and mine have merely arrived
    in time to be thanked. I blush for us."

All three chariots have arrived. You gave 11,200 pilgrims a turn, and Madhab
Babu gave 7,800. You win!
Everyone who's still waiting is promised another chance on the journey home.
    Madhab Babu: "I apologize for having been so much in your way. You must let
    me buy the khaja."

Type 'home' for the journey home, or 'quit'.
Madhab Babu bows, and will keep your place. To go on, use --keep puri.txt.
