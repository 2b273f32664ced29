printf 'home\npull 1000 darpadalana\npull 900 taladhwaja\npull 800 nandighosha\npull 500 darpadalana\npull 1100 darpadalana\npull 300 nandighosha\nwalk 2000 to 6\npull 2000 nandighosha\npull 1200 nandighosha\nhint\npull 800\nroad\nHOME\nhome\npull 1000 darpadalana\nhint\nquit\n' | rope --day 58 --rival gentle

A TURN AT THE ROPE: day 58, against a gentle rival

 THE GRAND ROAD, PURI                         Turns given: you 0, Madhab Babu 0

              400                          1200               600
  200         700   300  1000   800        2000         900  1500  1100   500
   ⠰          ⠒⡮⡋    ⡌    ⠛⠤⣑   ⢾⢁         ⣿⡽⣞⢯⣞        ⠚⢈⠛  ⠳⢵⢮⢘⠝  ⠾⢨⢔   ⠋⠆
 ─ 0 ─── 1 ─── 2 ─── 3 ─── 4 ─── 5 ─── 6 ─── 7 ─── 8 ─── 9 ─── 10─── 11─── 12─
                           ├▹
                          /┴\               TALADHWAJA
                         /│││\              needs 1,400
                         ├┴┴┴┤~~~~~~~~~~~~  to roll to post 8
               ├▹        o o o
              /┴\               DARPADALANA
             /│││\              needs 1,200
             ├┴┴┴┤~~~~~~~~~~~~  to roll to post 6
   ├▹        o o o
  /┴\               NANDIGHOSHA
 /│││\              needs 1,600
 ├┴┴┴┤~~~~~~~~~~~~  to roll to post 4
 o o o
 ─ 0 ─── 1 ─── 2 ─── 3 ─── 4 ─── 5 ─── 6 ─── 7 ─── 8 ─── 9 ─── 10─── 11─── 12─
   ⡐          ⢜⡇⡑   ⢖⠐    ⣘⠰⡥   ⣀⡡⠺        ⠿⣷⡿⢿⣿        ⢓⠙   ⢸⠓⢌⣝⢐  ⠼⢒⡸    ⡕
  200         800   500  1000   900        2000         700  1200  1100   400
              300                          1500               600
 ‹ Lion Gate                                                  Gundicha Temple ›
   ├─────┼─────┼─────┼─────┤          ⠂ is 100 pilgrims: his above, yours below
   0    250   500       1,000 m      ‹ › can't turn round until a chariot rolls

You and Madhab Babu are rival stewards. A chariot rolls once it has enough
hands, from either side, and takes its ropes with it. Whoever has given more
pilgrims a turn when all three arrive wins.

  walk 800 to 5   walks your group of 800 to post 5 (or: w 800 5)
  pull 800        hands it a rope, if one (~~~) lies at its post (or: p 800)
  moves, hint, undo, road, help, quit

    Madhab Babu: "After you, please. And may I say now, to save time later, how
    sorry I am."

Your move. Ready to pull: 300, 500, 800, 900, 1000.
The chariots have to arrive first.

 THE GRAND ROAD, PURI                         Turns given: you 0, Madhab Babu 0

              400                          1200               600
  200         700   300  1000              2000         900  1500  1100   500
   ⠰          ⠒⡮⡋    ⡌    ⠛⠤⣑              ⣿⡽⣞⢯⣞        ⠚⢈⠛  ⠳⢵⢮⢘⠝  ⠾⢨⢔   ⠋⠆
 ─ 0 ─── 1 ─── 2 ─── 3 ─── 4 ─── 5 ─── 6 ─── 7 ─── 8 ─── 9 ─── 10─── 11─── 12─
                           ├▹
                          /┴\               TALADHWAJA
                         /│││\ ⣀⣀⣀⣀         has 800, needs 600 more
                         ├┴┴┴┤~~~~~~~~~~~~  to roll to post 8
               ├▹        o o o
              /┴\               DARPADALANA
             /│││\              has 1,000, needs 200 more
             ├┴┴┴┤~~~~~~~~~~~~  to roll to post 6
   ├▹        o o o ⠉⠉⠉⠉⠉
  /┴\               NANDIGHOSHA
 /│││\              needs 1,600
 ├┴┴┴┤~~~~~~~~~~~~  to roll to post 4
 o o o
 ─ 0 ─── 1 ─── 2 ─── 3 ─── 4 ─── 5 ─── 6 ─── 7 ─── 8 ─── 9 ─── 10─── 11─── 12─
   ⡐          ⢜⡇⡑   ⢖⠐          ⣀⡡⠺        ⠿⣷⡿⢿⣿        ⢓⠙   ⢸⠓⢌⣝⢐  ⠼⢒⡸    ⡕
  200         800   500         900        2000         700  1200  1100   400
              300                          1500               600
 ‹ Lion Gate                                                  Gundicha Temple ›
   ├─────┼─────┼─────┼─────┤          ⠂ is 100 pilgrims: his above, yours below
   0    250   500       1,000 m      ‹ › can't turn round until a chariot rolls

Your 1,000 from Ranchi take up a rope of Darpadalana. It needs 200 more.

Madhab Babu's 800 from Bargarh take up a rope of Taladhwaja. It needs 600 more.

Your move. Ready to pull: 300, 500, 800, 900.

 THE GRAND ROAD, PURI                   Turns given: you 900, Madhab Babu 2,300

              400                          1200
  200         700   300  1000              2000         900   600  1100   500
   ⠰          ⠒⡮⡋    ⡌    ⠛⠤⣑              ⣿⡽⣞⢯⣞        ⠚⢈⠛   ⠋⡢    ⠾⢨⢔   ⠋⠆
 ─ 0 ─── 1 ─── 2 ─── 3 ─── 4 ─── 5 ─── 6 ─── 7 ─── 8 ─── 9 ─── 10─── 11─── 12─
                                                                           ├▹
                                                             TALADHWAJA   /┴\
                                                            has arrived  /│││\
                                                                         ├┴┴┴┤
               ├▹                                                        o o o
              /┴\               DARPADALANA
             /│││\              has 1,000, needs 200 more
             ├┴┴┴┤~~~~~~~~~~~~  to roll to post 6
   ├▹        o o o ⠉⠉⠉⠉⠉
  /┴\               NANDIGHOSHA
 /│││\              needs 1,600
 ├┴┴┴┤~~~~~~~~~~~~  to roll to post 4
 o o o
 ─ 0 ─── 1 ─── 2 ─── 3 ─── 4 ─── 5 ─── 6 ─── 7 ─── 8 ─── 9 ─── 10─── 11─── 12─
   ⡐          ⢜⡇⡑   ⢖⠐                     ⠿⣷⡿⢿⣿        ⢓⠙   ⢸⠓⢌⣝⢐  ⠼⢒⡸    ⡕
  200         800   500                    2000         700  1200  1100   400
              300                          1500               600
 ‹ Lion Gate                                                  Gundicha Temple ›
   ├─────┼─────┼─────┼─────┤          ⠂ is 100 pilgrims: his above, yours below
   0    250   500       1,000 m      ‹ › can't turn round until a chariot rolls

Your 900 from Baripada take up a rope of Taladhwaja. Gongs ring, 14 wheels
turn, and it rolls to post 8! 900 of yours and 800 of his retire happy.
    Madhab Babu: "What is mine is yours. I had not expected you to notice so
    soon."

Madhab Babu's 1,500 from Kolkata take up a rope of Taladhwaja. Conches sound,
and it arrives at the Gundicha Temple! 1,500 of his retire happy. The ropes
slide away from 2,500 of yours and 1,500 of his, who are left holding their
coconuts.
    Madhab Babu: "I have sent my nephew to your 2,500 with buttermilk. It is
    not a rope. I know that it is not a rope."

Your move. Ready to pull: 300, 500, 800.

 THE GRAND ROAD, PURI                   Turns given: you 900, Madhab Babu 2,300

                                           1200
  200         400   300  1000              2000         900   600  1100   500
   ⠰           ⣘     ⡌    ⠛⠤⣑              ⣿⡽⣞⢯⣞        ⠚⢈⠛   ⠋⡢    ⠾⢨⢔   ⠋⠆
 ─ 0 ─── 1 ─── 2 ─── 3 ─── 4 ─── 5 ─── 6 ─── 7 ─── 8 ─── 9 ─── 10─── 11─── 12─
                                                                           ├▹
                                                             TALADHWAJA   /┴\
                                                            has arrived  /│││\
                                                                         ├┴┴┴┤
               ├▹                                                        o o o
              /┴\               DARPADALANA
             /│││\              has 1,000, needs 200 more
             ├┴┴┴┤~~~~~~~~~~~~  to roll to post 6
   ├▹        o o o ⠉⠉⠉⠉⠉
  /┴\               NANDIGHOSHA
 /│││\ ⣀⣀⣀⡀         has 1,500, needs 100 more
 ├┴┴┴┤~~~~~~~~~~~~  to roll to post 4
 o o o ⠉⠉⠉⠉
 ─ 0 ─── 1 ─── 2 ─── 3 ─── 4 ─── 5 ─── 6 ─── 7 ─── 8 ─── 9 ─── 10─── 11─── 12─
   ⡐           ⠥    ⢖⠐                     ⠿⣷⡿⢿⣿        ⢓⠙   ⢸⠓⢌⣝⢐  ⠼⢒⡸    ⡕
  200         300   500                    2000         700  1200  1100   400
                                           1500               600
 ‹ Lion Gate                                                  Gundicha Temple ›
   ├─────┼─────┼─────┼─────┤          ⠂ is 100 pilgrims: his above, yours below
   0    250   500       1,000 m      ‹ › can't turn round until a chariot rolls

Your 800 from Bhadrak take up a rope of Nandighosha. It needs 800 more.

Madhab Babu's 700 from Keonjhar take up a rope of Nandighosha. It needs 100
more.
    Madhab Babu: "Do excuse us. Your 800 looked like such good company."

Your move. Ready to pull: 300, 500.

 THE GRAND ROAD, PURI                 Turns given: you 2,400, Madhab Babu 4,300

  200         400   300  1000              1200         900   600  1100   500
   ⠰           ⣘     ⡌    ⠛⠤⣑               ⢉⢋⡝         ⠚⢈⠛   ⠋⡢    ⠾⢨⢔   ⠋⠆
 ─ 0 ─── 1 ─── 2 ─── 3 ─── 4 ─── 5 ─── 6 ─── 7 ─── 8 ─── 9 ─── 10─── 11─── 12─
                                                                           ├▹
                                                             TALADHWAJA   /┴\
                                                            has arrived  /│││\
                                                                         ├┴┴┴┤
                                                               ├▹        o o o
                                                DARPADALANA   /┴\
                                                needs 1,200  /│││\
                                         to roll to post 12  ├┴┴┴┤~~~~~~~~~~~~
   ├▹                                                        o o o
  /┴\               NANDIGHOSHA
 /│││\ ⣀⣀⣀⡀         has 1,500, needs 100 more
 ├┴┴┴┤~~~~~~~~~~~~  to roll to post 4
 o o o ⠉⠉⠉⠉
 ─ 0 ─── 1 ─── 2 ─── 3 ─── 4 ─── 5 ─── 6 ─── 7 ─── 8 ─── 9 ─── 10─── 11─── 12─
   ⡐           ⠥                           ⠿⣷⡿⢿⣿        ⢓⠙   ⢸⠓⢌⣝⢐  ⠼⢒⡸    ⡕
  200         300                          2000         700  1200  1100   400
                                           1500               600
 ‹ Lion Gate                                                  Gundicha Temple ›
   ├─────┼─────┼─────┼─────┤          ⠂ is 100 pilgrims: his above, yours below
   0    250   500       1,000 m      ‹ › can't turn round until a chariot rolls

Your 500 from Koraput take up a rope of Darpadalana. Gongs ring, 12 wheels
turn, and it rolls to post 6! 1,500 of yours retire happy. The ropes slide away
from 1,300 of his, who are left holding their coconuts.
    Madhab Babu: "Beautifully timed. I am only sorry that my 1,300 were
    standing about in your view."

Madhab Babu's 2,000 from Bhubaneswar take up a rope of Darpadalana. Gongs ring,
12 wheels turn, and it rolls to post 10! 2,000 of his retire happy. The ropes
slide away from 3,500 of yours and 1,200 of his, who are left holding their
coconuts.
    Madhab Babu: "The sea here goes out just as one reaches it. I have always
    thought that rude, and now I have done it to your 3,500."

Your move. Ready to pull: 300, 400, 1100.

 THE GRAND ROAD, PURI                 Turns given: you 3,500, Madhab Babu 5,400

  200         400   300  1000              1200         900   600         500
   ⠰           ⣘     ⡌    ⠛⠤⣑               ⢉⢋⡝         ⠚⢈⠛   ⠋⡢          ⠋⠆
 ─ 0 ─── 1 ─── 2 ─── 3 ─── 4 ─── 5 ─── 6 ─── 7 ─── 8 ─── 9 ─── 10─── 11─── 12─
                                                                           ├▹
                                                             TALADHWAJA   /┴\
                                                            has arrived  /│││\
                                                                         ├┴┴┴┤
                                                                         o ├▹o
                                                            DARPADALANA   /┴\
                                                            has arrived  /│││\
                                                                         ├┴┴┴┤
   ├▹                                                                    o o o
  /┴\               NANDIGHOSHA
 /│││\ ⣀⣀⣀⡀         has 1,500, needs 100 more
 ├┴┴┴┤~~~~~~~~~~~~  to roll to post 4
 o o o ⠉⠉⠉⠉
 ─ 0 ─── 1 ─── 2 ─── 3 ─── 4 ─── 5 ─── 6 ─── 7 ─── 8 ─── 9 ─── 10─── 11─── 12─
   ⡐           ⠥                           ⠿⣷⡿⢿⣿        ⢓⠙   ⢸⠓⢌⣝⢐         ⡕
  200         300                          2000         700  1200         400
                                           1500               600
 ‹ Lion Gate                                                  Gundicha Temple ›
   ├─────┼─────┼─────┼─────┤          ⠂ is 100 pilgrims: his above, yours below
   0    250   500       1,000 m      ‹ › can't turn round until a chariot rolls

Your 1,100 from Balasore take up a rope of Darpadalana. It needs 100 more.

Madhab Babu's 1,100 from Rourkela take up a rope of Darpadalana. Conches sound,
and it arrives at the Gundicha Temple! 1,100 of yours and 1,100 of his retire
happy. The ropes slide away from 400 of yours and 500 of his, who are left
holding their coconuts.
    Madhab Babu: "Your 400, and so very near! I shall think of them whenever I
    see a coconut, and I live in Puri."

Your move. Ready to pull: 300.

 THE GRAND ROAD, PURI                 Turns given: you 4,600, Madhab Babu 6,100

  200         400   300  1000        ‹1200              900   600         500
   ⠰           ⣘     ⡌    ⠛⠤⣑         ⠗⣎⠲               ⠚⢈⠛   ⠋⡢          ⠋⠆
 ─ 0 ─── 1 ─── 2 ─── 3 ─── 4 ─── 5 ─── 6 ─── 7 ─── 8 ─── 9 ─── 10─── 11─── 12─
                                                                           ├▹
                                                             TALADHWAJA   /┴\
                                                            has arrived  /│││\
                                                                         ├┴┴┴┤
                                                                         o ├▹o
                                                            DARPADALANA   /┴\
                                                            has arrived  /│││\
                                                                         ├┴┴┴┤
                           ├▹                                            o o o
                          /┴\               NANDIGHOSHA
                         /│││\              needs 1,600
                         ├┴┴┴┤~~~~~~~~~~~~  to roll to post 8
                         o o o
 ─ 0 ─── 1 ─── 2 ─── 3 ─── 4 ─── 5 ─── 6 ─── 7 ─── 8 ─── 9 ─── 10─── 11─── 12─
   ⡐                                       ⠿⣷⡿⢿⣿        ⢓⠙   ⢸⠓⢌⣝⢐         ⡕
  200                                      2000         700  1200         400
                                           1500               600
 ‹ Lion Gate                                                  Gundicha Temple ›
   ├─────┼─────┼─────┼─────┤          ⠂ is 100 pilgrims: his above, yours below
   0    250   500       1,000 m      ‹ › can't turn round until a chariot rolls

Your 300 from Konark take up a rope of Nandighosha. Gongs ring, 16 wheels turn,
and it rolls to post 4! 1,100 of yours and 700 of his retire happy. The ropes
slide away from 400 of his, who are left holding their coconuts.
    Madhab Babu: "I must go and explain this to my 400. May I say that you
    looked sad?"

Madhab Babu's 1,200 from Berhampur walk from post 7 to post 6, beside the ropes
of Nandighosha.

Your move. Nobody of yours is ready to pull.

 THE GRAND ROAD, PURI                 Turns given: you 4,600, Madhab Babu 6,100

  200         400   300  1000                           900   600         500
   ⠰           ⣘     ⡌    ⠛⠤⣑                           ⠚⢈⠛   ⠋⡢          ⠋⠆
 ─ 0 ─── 1 ─── 2 ─── 3 ─── 4 ─── 5 ─── 6 ─── 7 ─── 8 ─── 9 ─── 10─── 11─── 12─
                                                                           ├▹
                                                             TALADHWAJA   /┴\
                                                            has arrived  /│││\
                                                                         ├┴┴┴┤
                                                                         o ├▹o
                                                            DARPADALANA   /┴\
                                                            has arrived  /│││\
                                                                         ├┴┴┴┤
                           ├▹                                            o o o
                          /┴\               NANDIGHOSHA
                         /│││\ ⣀⣀⣀⣀⣀⣀       has 1,200, needs 400 more
                         ├┴┴┴┤~~~~~~~~~~~~  to roll to post 8
                         o o o
 ─ 0 ─── 1 ─── 2 ─── 3 ─── 4 ─── 5 ─── 6 ─── 7 ─── 8 ─── 9 ─── 10─── 11─── 12─
   ⡐                                 ⠷⡙⠵⢴⡡ ⣒⠶⣣⠤         ⢓⠙   ⢸⠓⢌⣝⢐         ⡕
  200                                ‹2000 1500         700  1200         400
                                                              600
 ‹ Lion Gate                                                  Gundicha Temple ›
   ├─────┼─────┼─────┼─────┤          ⠂ is 100 pilgrims: his above, yours below
   0    250   500       1,000 m      ‹ › can't turn round until a chariot rolls

Your 2,000 from Cuttack walk from post 7 to post 6, beside the ropes of
Nandighosha.

Madhab Babu's 1,200 from Berhampur take up a rope of Nandighosha. It needs 400
more.

Your move. Ready to pull: 2000.

 THE GRAND ROAD, PURI                 Turns given: you 6,600, Madhab Babu 7,300

  200         400   300  1000                                 600         500
   ⠰           ⣘     ⡌    ⠛⠤⣑                                 ⠋⡢          ⠋⠆
 ─ 0 ─── 1 ─── 2 ─── 3 ─── 4 ─── 5 ─── 6 ─── 7 ─── 8 ─── 9 ─── 10─── 11─── 12─
                                                                           ├▹
                                                             TALADHWAJA   /┴\
                                                            has arrived  /│││\
                                                                         ├┴┴┴┤
                                                                         o ├▹o
                                                            DARPADALANA   /┴\
                                                            has arrived  /│││\
                                                                         ├┴┴┴┤
                                                   ├▹                    o o o
                                    NANDIGHOSHA   /┴\
                        has 900, needs 700 more  /│││\ ⣀⣀⣀⣀⡀
                             to roll to post 12  ├┴┴┴┤~~~~~~~~~~~~
                                                 o o o
 ─ 0 ─── 1 ─── 2 ─── 3 ─── 4 ─── 5 ─── 6 ─── 7 ─── 8 ─── 9 ─── 10─── 11─── 12─
   ⡐                                       ⣒⠶⣣⠤         ⢓⠙   ⢸⠓⢌⣝⢐         ⡕
  200                                      1500         700  1200         400
                                                              600
 ‹ Lion Gate                                                  Gundicha Temple ›
   ├─────┼─────┼─────┼─────┤          ⠂ is 100 pilgrims: his above, yours below
   0    250   500       1,000 m      ‹ › can't turn round until a chariot rolls

Your 2,000 from Cuttack take up a rope of Nandighosha. Gongs ring, 16 wheels
turn, and it rolls to post 8! 2,000 of yours and 1,200 of his retire happy.
    Madhab Babu: "How well our people pull together! Forgive me if I try to
    prevent it in future."

Madhab Babu's 900 from Balangir take up a rope of Nandighosha. It needs 700
more.

Your move. Ready to pull: 600, 700, 1200.

 THE GRAND ROAD, PURI                 Turns given: you 7,800, Madhab Babu 8,200

  200         400   300  1000                                 600         500
   ⠰           ⣘     ⡌    ⠛⠤⣑                                 ⠋⡢          ⠋⠆
 ─ 0 ─── 1 ─── 2 ─── 3 ─── 4 ─── 5 ─── 6 ─── 7 ─── 8 ─── 9 ─── 10─── 11─── 12─
                                                                           ├▹
                                                             TALADHWAJA   /┴\
                                                            has arrived  /│││\
                                                                         ├┴┴┴┤
                                                                         o ├▹o
                                                            DARPADALANA   /┴\
                                                            has arrived  /│││\
                                                                         ├┴┴┴┤
                                                                         o ├▹o
                                                            NANDIGHOSHA   /┴\
                                                            has arrived  /│││\
                                                                         ├┴┴┴┤
                                                                         o o o
 ─ 0 ─── 1 ─── 2 ─── 3 ─── 4 ─── 5 ─── 6 ─── 7 ─── 8 ─── 9 ─── 10─── 11─── 12─
   ⡐                                       ⣒⠶⣣⠤         ⢓⠙    ⢤⠜           ⡕
  200                                      1500         700   600         400
 ‹ Lion Gate                                                  Gundicha Temple ›
   ├─────┼─────┼─────┼─────┤          ⠂ is 100 pilgrims: his above, yours below
   0    250   500       1,000 m      ‹ › can't turn round until a chariot rolls

Your 1,200 from Sambalpur take up a rope of Nandighosha. Conches sound, and it
arrives at the Gundicha Temple! 1,200 of yours and 900 of his retire happy. The
ropes slide away from 1,300 of yours and 600 of his, who are left holding their
coconuts.
    Madhab Babu: "No, no, do not apologize. My 600 were just saying how well
    one sees it from behind."

All three chariots have arrived. You gave 7,800 pilgrims a turn, and Madhab
Babu gave 8,200. Madhab Babu wins.
Everyone who's still waiting is promised another chance on the journey home.
    Madhab Babu: "I am mortified. Come on the journey home, and give me the
    chance to lose properly."

Type 'home' for the journey home, or 'quit'.
Type 'home' for the journey home, or 'quit'.
Type 'home' for the journey home, or 'quit'.

 THE GRAND ROAD, PURI                 Turns given: you 7,800, Madhab Babu 8,200

  200         400   300  1000                                 600         500
   ⠰           ⣘     ⡌    ⠛⠤⣑                                 ⠋⡢          ⠋⠆
 ─ 0 ─── 1 ─── 2 ─── 3 ─── 4 ─── 5 ─── 6 ─── 7 ─── 8 ─── 9 ─── 10─── 11─── 12─
                                                                           ├▹
                                                             TALADHWAJA   /┴\
                                                            has arrived  /│││\
                                                                         ├┴┴┴┤
                                                                         o ├▹o
                                                            DARPADALANA   /┴\
                                                            has arrived  /│││\
                                                                         ├┴┴┴┤
                                                                         o ├▹o
                                                            NANDIGHOSHA   /┴\
                                                            has arrived  /│││\
                                                                         ├┴┴┴┤
                                                                         o o o
 ─ 0 ─── 1 ─── 2 ─── 3 ─── 4 ─── 5 ─── 6 ─── 7 ─── 8 ─── 9 ─── 10─── 11─── 12─
   ⡐                                       ⣒⠶⣣⠤         ⢓⠙    ⢤⠜           ⡕
  200                                      1500         700   600         400
 ‹ Lion Gate                                                  Gundicha Temple ›
   ├─────┼─────┼─────┼─────┤          ⠂ is 100 pilgrims: his above, yours below
   0    250   500       1,000 m      ‹ › can't turn round until a chariot rolls

Type 'home' for the journey home, or 'quit'.

THE JOURNEY HOME: day 58, against a gentle rival

 THE GRAND ROAD, PURI                         Turns given: you 0, Madhab Babu 0
                                    Both journeys: you 7,800, Madhab Babu 8,200
              300                                             600
  200         800   500  1000   900  ‹2000 1500         700  1200  1100   400
   ⠰          ⠒⡮⡋   ⡒⢈    ⠛⠤⣑   ⢮⠇⡀  ⠅⣜⡙⠕⣗ ⡁⡗⡨⣪         ⠝⠸   ⠲⠵⢪⢘⠝  ⠾⢨⢔    ⠧
 ─ 0 ─── 1 ─── 2 ─── 3 ─── 4 ─── 5 ─── 6 ─── 7 ─── 8 ─── 9 ─── 10─── 11─── 12─
                           ├▹
                          /┴\               TALADHWAJA
                         /│││\              needs 1,400
                         ├┴┴┴┤~~~~~~~~~~~~  to roll to post 8
               ├▹        o o o
              /┴\               DARPADALANA
             /│││\              needs 1,200
             ├┴┴┴┤~~~~~~~~~~~~  to roll to post 6
   ├▹        o o o
  /┴\               NANDIGHOSHA
 /│││\              needs 1,600
 ├┴┴┴┤~~~~~~~~~~~~  to roll to post 4
 o o o
 ─ 0 ─── 1 ─── 2 ─── 3 ─── 4 ─── 5 ─── 6 ─── 7 ─── 8 ─── 9 ─── 10─── 11─── 12─
   ⡐          ⢜⡇⡑    ⡘    ⣘⠰⡥   ⢱⡖         ⠷⣗⡿⢾⣿        ⣀⠻⠃  ⣼⠓⢌⣝⣐  ⠼⢒⡸   ⠁⡲
  200         700   300  1000   800        2000         900  1500  1100   500
              400                          1200               600
 ‹ Gundicha Temple                                                  Lion Gate ›
   ├─────┼─────┼─────┼─────┤          ⠂ is 100 pilgrims: his above, yours below
   0    250   500       1,000 m      ‹ › can't turn round until a chariot rolls

The chariots have been turned. You change places, and he moves first.

Madhab Babu's 2,000 from Bhubaneswar walk from post 7 to post 6, beside the
ropes of Taladhwaja.

Your move. Ready to pull: 300, 400, 700, 800, 1000.
This is the journey home.

 THE GRAND ROAD, PURI                     Turns given: you 0, Madhab Babu 2,000
                                   Both journeys: you 7,800, Madhab Babu 10,200
              300                                             600
  200         800   500  1000   900        1500         700  1200  1100   400
   ⠰          ⠒⡮⡋   ⡒⢈    ⠛⠤⣑   ⢮⠇⡀        ⡁⡗⡨⣪         ⠝⠸   ⠲⠵⢪⢘⠝  ⠾⢨⢔    ⠧
 ─ 0 ─── 1 ─── 2 ─── 3 ─── 4 ─── 5 ─── 6 ─── 7 ─── 8 ─── 9 ─── 10─── 11─── 12─
                                                   ├▹
                                     TALADHWAJA   /┴\
                                    needs 1,400  /│││\
                             to roll to post 12  ├┴┴┴┤~~~~~~~~~~~~
               ├▹                                o o o
              /┴\               DARPADALANA
             /│││\              has 1,000, needs 200 more
             ├┴┴┴┤~~~~~~~~~~~~  to roll to post 6
   ├▹        o o o ⠉⠉⠉⠉⠉
  /┴\               NANDIGHOSHA
 /│││\              needs 1,600
 ├┴┴┴┤~~~~~~~~~~~~  to roll to post 4
 o o o
 ─ 0 ─── 1 ─── 2 ─── 3 ─── 4 ─── 5 ─── 6 ─── 7 ─── 8 ─── 9 ─── 10─── 11─── 12─
   ⡐          ⢜⡇⡑    ⡘          ⢱⡖         ⠷⣗⡿⢾⣿        ⣀⠻⠃  ⣼⠓⢌⣝⣐  ⠼⢒⡸   ⠁⡲
  200         700   300         800        2000         900  1500  1100   500
              400                          1200               600
 ‹ Gundicha Temple                                                  Lion Gate ›
   ├─────┼─────┼─────┼─────┤          ⠂ is 100 pilgrims: his above, yours below
   0    250   500       1,000 m      ‹ › can't turn round until a chariot rolls

Your 1,000 from Ranchi take up a rope of Darpadalana. It needs 200 more.

Madhab Babu's 2,000 from Bhubaneswar take up a rope of Taladhwaja. Gongs ring,
14 wheels turn, and it rolls to post 8! 2,000 of his retire happy. The ropes
slide away from 800 of yours and 900 of his, who are left holding their
coconuts.
    Madhab Babu: "Forgive me. I saw your 800 coming, and in my delight I must
    have raised an arm."

Your move. Ready to pull: 300, 400, 600, 700, 900, 1500.
Madhab Babu lowers his voice. "In your place, I should pull 1500."
Madhab Babu bows, and will see the chariots home. To play this road again, use
--day 58.
