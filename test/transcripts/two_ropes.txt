printf 'pull 1000 darpadalana\npull 800 nandighosha\npull 500\npull 500 x\nPULL 500 to Nandi\n\n' | rope --day 1 --rival gentle

A TURN AT THE ROPE: day 1, against a gentle rival

 THE GRAND ROAD, PURI                         Turns given: you 0, Madhab Babu 0

              300               200
 2000   700   600   900   500   800  1000        1100  1200  1500         400
 ⢹⠍⢺⢴⡨  ⡕⡤    ⠐⡎⡋   ⡃⠣⢒   ⣈⢁    ⢮⠇⡈   ⠇⣆⠲         ⠳⡶⠨   ⠺⢈⣛  ⠹⠜⡋⠮          ⠧
 ─ 0 ─── 1 ─── 2 ─── 3 ─── 4 ─── 5 ─── 6 ─── 7 ─── 8 ─── 9 ─── 10─── 11─── 12─
                           ├▹
                          /┴\               TALADHWAJA
                         /│││\              needs 1,400
                         ├┴┴┴┤~~~~~~~~~~~~  to roll to post 8
               ├▹        o o o
              /┴\               DARPADALANA
             /│││\              needs 1,200
             ├┴┴┴┤~~~~~~~~~~~~  to roll to post 6
   ├▹        o o o
  /┴\               NANDIGHOSHA
 /│││\              needs 1,600
 ├┴┴┴┤~~~~~~~~~~~~  to roll to post 4
 o o o
 ─ 0 ─── 1 ─── 2 ─── 3 ─── 4 ─── 5 ─── 6 ─── 7 ─── 8 ─── 9 ─── 10─── 11─── 12─
  ⠚⡬⣥   ⡆⡖    ⣜⡇⡑   ⢒⠖⣤    ⠨    ⣆⡡⠺   ⡝⠩⠈         ⣡⢜⡘  ⢫⠮⡩⠉  ⣼⠓⢌⣝⢐         ⡑
 1200   700   800  1000   200   600   900        1100  1500  2000         300
              400               500
 ‹ Lion Gate                                                  Gundicha Temple ›
   ├─────┼─────┼─────┼─────┤          ⠂ is 100 pilgrims: his above, yours below
   0    250   500       1,000 m      ‹ › can't turn round until a chariot rolls

You and Madhab Babu are rival stewards. A chariot rolls once it has enough
hands, from either side, and takes its ropes with it. Whoever has given more
pilgrims a turn when all three arrive wins.

  walk 800 to 5   walks your group of 800 to post 5 (or: w 800 5)
  pull 800        hands it a rope, if one (~~~) lies at its post (or: p 800)
  moves, hint, undo, road, help, quit

    Madhab Babu: "After you, please. And may I say now, to save time later, how
    sorry I am."

Your move. Ready to pull: 200, 400, 500, 600, 700, 800, 900, 1000.

 THE GRAND ROAD, PURI                         Turns given: you 0, Madhab Babu 0

        700   300               200
       2000›  600   900   500   800  1000        1100  1200  1500         400
       ⠫⡾⣫⡜⣟  ⠐⡎⡋   ⡃⠣⢒   ⣈⢁    ⢮⠇⡈   ⠇⣆⠲         ⠳⡶⠨   ⠺⢈⣛  ⠹⠜⡋⠮          ⠧
 ─ 0 ─── 1 ─── 2 ─── 3 ─── 4 ─── 5 ─── 6 ─── 7 ─── 8 ─── 9 ─── 10─── 11─── 12─
                           ├▹
                          /┴\               TALADHWAJA
                         /│││\              needs 1,400
                         ├┴┴┴┤~~~~~~~~~~~~  to roll to post 8
               ├▹        o o o
              /┴\               DARPADALANA
             /│││\              has 1,000, needs 200 more
             ├┴┴┴┤~~~~~~~~~~~~  to roll to post 6
   ├▹        o o o ⠉⠉⠉⠉⠉
  /┴\               NANDIGHOSHA
 /│││\              needs 1,600
 ├┴┴┴┤~~~~~~~~~~~~  to roll to post 4
 o o o
 ─ 0 ─── 1 ─── 2 ─── 3 ─── 4 ─── 5 ─── 6 ─── 7 ─── 8 ─── 9 ─── 10─── 11─── 12─
  ⠚⡬⣥   ⡆⡖    ⣜⡇⡑          ⠨    ⣆⡡⠺   ⡝⠩⠈         ⣡⢜⡘  ⢫⠮⡩⠉  ⣼⠓⢌⣝⢐         ⡑
 1200   700   800         200   600   900        1100  1500  2000         300
              400               500
 ‹ Lion Gate                                                  Gundicha Temple ›
   ├─────┼─────┼─────┼─────┤          ⠂ is 100 pilgrims: his above, yours below
   0    250   500       1,000 m      ‹ › can't turn round until a chariot rolls

Your 1,000 from Ranchi take up a rope of Darpadalana. It needs 200 more.

Madhab Babu's 2,000 from Bhubaneswar walk from post 0 to post 1, beside the
ropes of Nandighosha.

Your move. Ready to pull: 200, 400, 500, 600, 700, 800, 900.

 THE GRAND ROAD, PURI                   Turns given: you 800, Madhab Babu 2,000

              300               200
        700   600   900   500   800  1000        1100  1200  1500         400
        ⡕⡤    ⠐⡎⡋   ⡃⠣⢒   ⣈⢁    ⢮⠇⡈   ⠇⣆⠲         ⠳⡶⠨   ⠺⢈⣛  ⠹⠜⡋⠮          ⠧
 ─ 0 ─── 1 ─── 2 ─── 3 ─── 4 ─── 5 ─── 6 ─── 7 ─── 8 ─── 9 ─── 10─── 11─── 12─
                           ├▹
                          /┴\               TALADHWAJA
                         /│││\              needs 1,400
                         ├┴┴┴┤~~~~~~~~~~~~  to roll to post 8
               ├▹        o o o
              /┴\               DARPADALANA
             /│││\              has 1,000, needs 200 more
             ├┴┴┴┤~~~~~~~~~~~~  to roll to post 6
             o o o ⠉⠉⠉⠉⠉   ├▹
                          /┴\               NANDIGHOSHA
                         /│││\              needs 1,600
                         ├┴┴┴┤~~~~~~~~~~~~  to roll to post 8
                         o o o
 ─ 0 ─── 1 ─── 2 ─── 3 ─── 4 ─── 5 ─── 6 ─── 7 ─── 8 ─── 9 ─── 10─── 11─── 12─
  ⠚⡬⣥   ⡆⡖     ⢥           ⠨    ⣆⡡⠺   ⡝⠩⠈         ⣡⢜⡘  ⢫⠮⡩⠉  ⣼⠓⢌⣝⢐         ⡑
 1200   700   400         200   600   900        1100  1500  2000         300
                                500
 ‹ Lion Gate                                                  Gundicha Temple ›
   ├─────┼─────┼─────┼─────┤          ⠂ is 100 pilgrims: his above, yours below
   0    250   500       1,000 m      ‹ › can't turn round until a chariot rolls

Your 800 from Bhadrak take up a rope of Nandighosha. It needs 800 more.

Madhab Babu's 2,000 from Bhubaneswar take up a rope of Nandighosha. Gongs ring,
16 wheels turn, and it rolls to post 4! 800 of yours and 2,000 of his retire
happy. The ropes slide away from 1,100 of yours and 1,600 of his, who are left
holding their coconuts.
    Madhab Babu: "Forgive me. I saw your 1,100 coming, and in my delight I must
    have raised an arm."

Your move. Ready to pull: 200, 500, 600, 900.
Two chariots' ropes lie there. Add the name of one, or its first letter.
The chariots are Taladhwaja, Darpadalana and Nandighosha, or t, d and n.

 THE GRAND ROAD, PURI                 Turns given: you 1,800, Madhab Babu 2,900

              300               200
        700   600         500   800  1000        1100  1200  1500         400
        ⡕⡤    ⠐⡎⡋         ⣈⢁    ⢮⠇⡈   ⠇⣆⠲         ⠳⡶⠨   ⠺⢈⣛  ⠹⠜⡋⠮          ⠧
 ─ 0 ─── 1 ─── 2 ─── 3 ─── 4 ─── 5 ─── 6 ─── 7 ─── 8 ─── 9 ─── 10─── 11─── 12─
                           ├▹
                          /┴\               TALADHWAJA
                         /│││\              needs 1,400
                         ├┴┴┴┤~~~~~~~~~~~~  to roll to post 8
                         o o o         ├▹
                        DARPADALANA   /┴\
                        needs 1,200  /│││\
                 to roll to post 10  ├┴┴┴┤~~~~~~~~~~~~
                           ├▹        o o o
                          /┴\               NANDIGHOSHA
                         /│││\              has 500, needs 1,100 more
                         ├┴┴┴┤~~~~~~~~~~~~  to roll to post 8
                         o o o ⠉⠉⠁
 ─ 0 ─── 1 ─── 2 ─── 3 ─── 4 ─── 5 ─── 6 ─── 7 ─── 8 ─── 9 ─── 10─── 11─── 12─
  ⠚⡬⣥   ⡆⡖     ⢥           ⠨    ⠱⠖    ⡝⠩⠈         ⣡⢜⡘  ⢫⠮⡩⠉  ⣼⠓⢌⣝⢐         ⡑
 1200   700   400         200   600   900        1100  1500  2000         300
 ‹ Lion Gate                                                  Gundicha Temple ›
   ├─────┼─────┼─────┼─────┤          ⠂ is 100 pilgrims: his above, yours below
   0    250   500       1,000 m      ‹ › can't turn round until a chariot rolls

Your 500 from Koraput take up a rope of Nandighosha. It needs 1,100 more.

Madhab Babu's 900 from Balangir take up a rope of Darpadalana. Gongs ring, 12
wheels turn, and it rolls to post 6! 1,000 of yours and 900 of his retire
happy. The ropes slide away from 200 of yours and 500 of his, who are left
holding their coconuts.
    Madhab Babu: "Please tell your 200 that the fault is wholly mine. I
    considered every other course, and each was kinder."

Your move. Ready to pull: 600, 900, 1100.

 THE GRAND ROAD, PURI                 Turns given: you 1,800, Madhab Babu 2,900

              300               200
        700   600         500   800  1000        1100  1200  1500         400
        ⡕⡤    ⠐⡎⡋         ⣈⢁    ⢮⠇⡈   ⠇⣆⠲         ⠳⡶⠨   ⠺⢈⣛  ⠹⠜⡋⠮          ⠧
 ─ 0 ─── 1 ─── 2 ─── 3 ─── 4 ─── 5 ─── 6 ─── 7 ─── 8 ─── 9 ─── 10─── 11─── 12─
                           ├▹
                          /┴\               TALADHWAJA
                         /│││\              needs 1,400
                         ├┴┴┴┤~~~~~~~~~~~~  to roll to post 8
                         o o o         ├▹
                        DARPADALANA   /┴\
                        needs 1,200  /│││\
                 to roll to post 10  ├┴┴┴┤~~~~~~~~~~~~
                           ├▹        o o o
                          /┴\               NANDIGHOSHA
                         /│││\              has 500, needs 1,100 more
                         ├┴┴┴┤~~~~~~~~~~~~  to roll to post 8
                         o o o ⠉⠉⠁
 ─ 0 ─── 1 ─── 2 ─── 3 ─── 4 ─── 5 ─── 6 ─── 7 ─── 8 ─── 9 ─── 10─── 11─── 12─
  ⠚⡬⣥   ⡆⡖     ⢥           ⠨    ⠱⠖    ⡝⠩⠈         ⣡⢜⡘  ⢫⠮⡩⠉  ⣼⠓⢌⣝⢐         ⡑
 1200   700   400         200   600   900        1100  1500  2000         300
 ‹ Lion Gate                                                  Gundicha Temple ›
   ├─────┼─────┼─────┼─────┤          ⠂ is 100 pilgrims: his above, yours below
   0    250   500       1,000 m      ‹ › can't turn round until a chariot rolls

Your move. Ready to pull: 600, 900, 1100.
Madhab Babu bows, and will see the chariots home. To play this road again, use
--day 1.
