printf 'p 200 d\nhint\nundo 2\nU\npull 200 darpadalana\n' | rope --day 1 --rival gentle

A TURN AT THE ROPE: day 1, against a gentle rival

 THE GRAND ROAD, PURI                         Turns given: you 0, Madhab Babu 0

              300               200
 2000   700   600   900   500   800  1000        1100  1200  1500         400
 ⢹⠍⢺⢴⡨  ⡕⡤    ⠐⡎⡋   ⡃⠣⢒   ⣈⢁    ⢮⠇⡈   ⠇⣆⠲         ⠳⡶⠨   ⠺⢈⣛  ⠹⠜⡋⠮          ⠧
 ─ 0 ─── 1 ─── 2 ─── 3 ─── 4 ─── 5 ─── 6 ─── 7 ─── 8 ─── 9 ─── 10─── 11─── 12─
                           ├▹
                          /┴\               TALADHWAJA
                         /│││\              needs 1,400
                         ├┴┴┴┤~~~~~~~~~~~~  to roll to post 8
               ├▹        o o o
              /┴\               DARPADALANA
             /│││\              needs 1,200
             ├┴┴┴┤~~~~~~~~~~~~  to roll to post 6
   ├▹        o o o
  /┴\               NANDIGHOSHA
 /│││\              needs 1,600
 ├┴┴┴┤~~~~~~~~~~~~  to roll to post 4
 o o o
 ─ 0 ─── 1 ─── 2 ─── 3 ─── 4 ─── 5 ─── 6 ─── 7 ─── 8 ─── 9 ─── 10─── 11─── 12─
  ⠚⡬⣥   ⡆⡖    ⣜⡇⡑   ⢒⠖⣤    ⠨    ⣆⡡⠺   ⡝⠩⠈         ⣡⢜⡘  ⢫⠮⡩⠉  ⣼⠓⢌⣝⢐         ⡑
 1200   700   800  1000   200   600   900        1100  1500  2000         300
              400               500
 ‹ Lion Gate                                                  Gundicha Temple ›
   ├─────┼─────┼─────┼─────┤          ⠂ is 100 pilgrims: his above, yours below
   0    250   500       1,000 m      ‹ › can't turn round until a chariot rolls

You and Madhab Babu are rival stewards. A chariot rolls once it has enough
hands, from either side, and takes its ropes with it. Whoever has given more
pilgrims a turn when all three arrive wins.

  walk 800 to 5   walks your group of 800 to post 5 (or: w 800 5)
  pull 800        hands it a rope, if one (~~~) lies at its post (or: p 800)
  moves, hint, undo, road, help, quit

    Madhab Babu: "After you, please. And may I say now, to save time later, how
    sorry I am."

Your move. Ready to pull: 200, 400, 500, 600, 700, 800, 900, 1000.

 THE GRAND ROAD, PURI                         Turns given: you 0, Madhab Babu 0

              300               200
 2000   700   600         500   800  1000        1100  1200  1500         400
 ⢹⠍⢺⢴⡨  ⡕⡤    ⠐⡎⡋         ⣈⢁    ⢮⠇⡈   ⠇⣆⠲         ⠳⡶⠨   ⠺⢈⣛  ⠹⠜⡋⠮          ⠧
 ─ 0 ─── 1 ─── 2 ─── 3 ─── 4 ─── 5 ─── 6 ─── 7 ─── 8 ─── 9 ─── 10─── 11─── 12─
                           ├▹
                          /┴\               TALADHWAJA
                         /│││\              needs 1,400
                         ├┴┴┴┤~~~~~~~~~~~~  to roll to post 8
               ├▹        o o o
              /┴\               DARPADALANA
             /│││\ ⣀⣀⣀⣀⡀        has 1,100, needs 100 more
             ├┴┴┴┤~~~~~~~~~~~~  to roll to post 6
   ├▹        o o o ⠉
  /┴\               NANDIGHOSHA
 /│││\              needs 1,600
 ├┴┴┴┤~~~~~~~~~~~~  to roll to post 4
 o o o
 ─ 0 ─── 1 ─── 2 ─── 3 ─── 4 ─── 5 ─── 6 ─── 7 ─── 8 ─── 9 ─── 10─── 11─── 12─
  ⠚⡬⣥   ⡆⡖    ⣜⡇⡑   ⢒⠖⣤         ⣆⡡⠺   ⡝⠩⠈         ⣡⢜⡘  ⢫⠮⡩⠉  ⣼⠓⢌⣝⢐         ⡑
 1200   700   800  1000         600   900        1100  1500  2000         300
              400               500
 ‹ Lion Gate                                                  Gundicha Temple ›
   ├─────┼─────┼─────┼─────┤          ⠂ is 100 pilgrims: his above, yours below
   0    250   500       1,000 m      ‹ › can't turn round until a chariot rolls

Your 200 from Pipili take up a rope of Darpadalana. It needs 1,000 more.

Madhab Babu's 900 from Balangir take up a rope of Darpadalana. It needs 100
more.
    Madhab Babu: "Do excuse us. Your 200 looked like such good company."

Your move. Ready to pull: 400, 500, 600, 700, 800, 900, 1000.
Madhab Babu lowers his voice. "In your place, I should pull 1000."
Try 'walk 800 to 5', 'pull 800', 'moves', 'hint', 'road', 'help' or 'quit'.

 THE GRAND ROAD, PURI                         Turns given: you 0, Madhab Babu 0

              300               200
 2000   700   600   900   500   800  1000        1100  1200  1500         400
 ⢹⠍⢺⢴⡨  ⡕⡤    ⠐⡎⡋   ⡃⠣⢒   ⣈⢁    ⢮⠇⡈   ⠇⣆⠲         ⠳⡶⠨   ⠺⢈⣛  ⠹⠜⡋⠮          ⠧
 ─ 0 ─── 1 ─── 2 ─── 3 ─── 4 ─── 5 ─── 6 ─── 7 ─── 8 ─── 9 ─── 10─── 11─── 12─
                           ├▹
                          /┴\               TALADHWAJA
                         /│││\              needs 1,400
                         ├┴┴┴┤~~~~~~~~~~~~  to roll to post 8
               ├▹        o o o
              /┴\               DARPADALANA
             /│││\              needs 1,200
             ├┴┴┴┤~~~~~~~~~~~~  to roll to post 6
   ├▹        o o o
  /┴\               NANDIGHOSHA
 /│││\              needs 1,600
 ├┴┴┴┤~~~~~~~~~~~~  to roll to post 4
 o o o
 ─ 0 ─── 1 ─── 2 ─── 3 ─── 4 ─── 5 ─── 6 ─── 7 ─── 8 ─── 9 ─── 10─── 11─── 12─
  ⠚⡬⣥   ⡆⡖    ⣜⡇⡑   ⢒⠖⣤    ⠨    ⣆⡡⠺   ⡝⠩⠈         ⣡⢜⡘  ⢫⠮⡩⠉  ⣼⠓⢌⣝⢐         ⡑
 1200   700   800  1000   200   600   900        1100  1500  2000         300
              400               500
 ‹ Lion Gate                                                  Gundicha Temple ›
   ├─────┼─────┼─────┼─────┤          ⠂ is 100 pilgrims: his above, yours below
   0    250   500       1,000 m      ‹ › can't turn round until a chariot rolls

You take back 'pull 200 darpadalana'. Madhab Babu has seen nothing.

Your move. Ready to pull: 200, 400, 500, 600, 700, 800, 900, 1000.

 THE GRAND ROAD, PURI                         Turns given: you 0, Madhab Babu 0

              300               200
 2000   700   600         500   800  1000        1100  1200  1500         400
 ⢹⠍⢺⢴⡨  ⡕⡤    ⠐⡎⡋         ⣈⢁    ⢮⠇⡈   ⠇⣆⠲         ⠳⡶⠨   ⠺⢈⣛  ⠹⠜⡋⠮          ⠧
 ─ 0 ─── 1 ─── 2 ─── 3 ─── 4 ─── 5 ─── 6 ─── 7 ─── 8 ─── 9 ─── 10─── 11─── 12─
                           ├▹
                          /┴\               TALADHWAJA
                         /│││\              needs 1,400
                         ├┴┴┴┤~~~~~~~~~~~~  to roll to post 8
               ├▹        o o o
              /┴\               DARPADALANA
             /│││\ ⣀⣀⣀⣀⡀        has 1,100, needs 100 more
             ├┴┴┴┤~~~~~~~~~~~~  to roll to post 6
   ├▹        o o o ⠉
  /┴\               NANDIGHOSHA
 /│││\              needs 1,600
 ├┴┴┴┤~~~~~~~~~~~~  to roll to post 4
 o o o
 ─ 0 ─── 1 ─── 2 ─── 3 ─── 4 ─── 5 ─── 6 ─── 7 ─── 8 ─── 9 ─── 10─── 11─── 12─
  ⠚⡬⣥   ⡆⡖    ⣜⡇⡑   ⢒⠖⣤         ⣆⡡⠺   ⡝⠩⠈         ⣡⢜⡘  ⢫⠮⡩⠉  ⣼⠓⢌⣝⢐         ⡑
 1200   700   800  1000         600   900        1100  1500  2000         300
              400               500
 ‹ Lion Gate                                                  Gundicha Temple ›
   ├─────┼─────┼─────┼─────┤          ⠂ is 100 pilgrims: his above, yours below
   0    250   500       1,000 m      ‹ › can't turn round until a chariot rolls

Your 200 from Pipili take up a rope of Darpadalana. It needs 1,000 more.

Madhab Babu's 900 from Balangir take up a rope of Darpadalana. It needs 100
more.
    Madhab Babu: "Do excuse us. Your 200 looked like such good company."

Your move. Ready to pull: 400, 500, 600, 700, 800, 900, 1000.
Madhab Babu bows, and will see the chariots home. To play this road again, use
--day 1.
