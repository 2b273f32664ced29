printf 'walk 1000 to 2\npull 200 darpadalana\nwalk 2000 to 10\nundo\nu\n' | rope --day 24 --rival gentle --keep puri.txt

A TURN AT THE ROPE: day 24, against a gentle rival

 THE GRAND ROAD, PURI                         Turns given: you 0, Madhab Babu 0

              200   300                          1200
        800   400   700   600  1000   900  1100  2000              1500   500
        ⡵⡤    ⣐⡔    ⡓⠣⢒   ⣘⢁    ⢮⠇⡈   ⠅⣆⠲   ⢁⢋⡝  ⣶⣿⣭⢹⢿             ⠖⠴⢖⣍   ⠋⠆
 ─ 0 ─── 1 ─── 2 ─── 3 ─── 4 ─── 5 ─── 6 ─── 7 ─── 8 ─── 9 ─── 10─── 11─── 12─
                           ├▹
                          /┴\               TALADHWAJA
                         /│││\              needs 1,400
                         ├┴┴┴┤~~~~~~~~~~~~  to roll to post 8
               ├▹        o o o
              /┴\               DARPADALANA
             /│││\              needs 1,200
             ├┴┴┴┤~~~~~~~~~~~~  to roll to post 6
   ├▹        o o o
  /┴\               NANDIGHOSHA
 /│││\              needs 1,600
 ├┴┴┴┤~~~~~~~~~~~~  to roll to post 4
 o o o
 ─ 0 ─── 1 ─── 2 ─── 3 ─── 4 ─── 5 ─── 6 ─── 7 ─── 8 ─── 9 ─── 10─── 11─── 12─
        ⡆⡖    ⣙⢊    ⣖⢒    ⣘⠰⡥   ⢱⡖    ⡝⠩⠈   ⡠⠾⠗  ⣆⣯⢓⢏⣾             ⡮⠫⢡⣃⡖   ⡕
        700   500   600  1000   800   900  1100  1500              2000   400
              300   200                          1200
 ‹ Lion Gate                                                  Gundicha Temple ›
   ├─────┼─────┼─────┼─────┤          ⠂ is 100 pilgrims: his above, yours below
   0    250   500       1,000 m      ‹ › can't turn round until a chariot rolls

You and Madhab Babu are rival stewards. A chariot rolls once it has enough
hands, from either side, and takes its ropes with it. Whoever has given more
pilgrims a turn when all three arrive wins.

  walk 800 to 5   walks your group of 800 to post 5 (or: w 800 5)
  pull 800        hands it a rope, if one (~~~) lies at its post (or: p 800)
  moves, hint, undo, road, help, quit

    Madhab Babu: "After you, please. And may I say now, to save time later, how
    sorry I am."

Your move. Ready to pull: 200, 300, 500, 600, 700, 800, 900, 1000.

 THE GRAND ROAD, PURI                         Turns given: you 0, Madhab Babu 0

              200   300                          1200
              400   700   600  1000   900  1100  2000              1500   500
              ⣐⡔    ⡓⠣⢒   ⣘⢁    ⢮⠇⡈   ⠅⣆⠲   ⢁⢋⡝  ⣶⣿⣭⢹⢿             ⠖⠴⢖⣍   ⠋⠆
 ─ 0 ─── 1 ─── 2 ─── 3 ─── 4 ─── 5 ─── 6 ─── 7 ─── 8 ─── 9 ─── 10─── 11─── 12─
                           ├▹
                          /┴\               TALADHWAJA
                         /│││\              needs 1,400
                         ├┴┴┴┤~~~~~~~~~~~~  to roll to post 8
               ├▹        o o o
              /┴\               DARPADALANA
             /│││\              needs 1,200
             ├┴┴┴┤~~~~~~~~~~~~  to roll to post 6
   ├▹        o o o
  /┴\               NANDIGHOSHA
 /│││\ ⣀⣀⣀⣀         has 800, needs 800 more
 ├┴┴┴┤~~~~~~~~~~~~  to roll to post 4
 o o o
 ─ 0 ─── 1 ─── 2 ─── 3 ─── 4 ─── 5 ─── 6 ─── 7 ─── 8 ─── 9 ─── 10─── 11─── 12─
        ⡆⡖   ⡀⡯⣐⠜⣱  ⣖⢒          ⢱⡖    ⡝⠩⠈   ⡠⠾⠗  ⣆⣯⢓⢏⣾             ⡮⠫⢡⣃⡖   ⡕
        700  ‹1000  600         800   900  1100  1500              2000   400
              500   200                          1200
              300
 ‹ Lion Gate                                                  Gundicha Temple ›
   ├─────┼─────┼─────┼─────┤          ⠂ is 100 pilgrims: his above, yours below
   0    250   500       1,000 m      ‹ › can't turn round until a chariot rolls

Your 1,000 from Ranchi walk from post 4 to post 2, beside the ropes of
Nandighosha.

Madhab Babu's 800 from Bargarh take up a rope of Nandighosha. It needs 800
more.

Your move. Ready to pull: 200, 300, 500, 600, 700, 800, 900, 1000.

 THE GRAND ROAD, PURI                         Turns given: you 0, Madhab Babu 0

              200   300                          1200
              400   700   600         900  1100  2000              1500   500
              ⣐⡔    ⡓⠣⢒   ⣘⢁          ⠅⣆⠲   ⢁⢋⡝  ⣶⣿⣭⢹⢿             ⠖⠴⢖⣍   ⠋⠆
 ─ 0 ─── 1 ─── 2 ─── 3 ─── 4 ─── 5 ─── 6 ─── 7 ─── 8 ─── 9 ─── 10─── 11─── 12─
                           ├▹
                          /┴\               TALADHWAJA
                         /│││\ ⣀⣀⣀⣀⣀        has 1,000, needs 400 more
                         ├┴┴┴┤~~~~~~~~~~~~  to roll to post 8
               ├▹        o o o
              /┴\               DARPADALANA
             /│││\              has 200, needs 1,000 more
             ├┴┴┴┤~~~~~~~~~~~~  to roll to post 6
   ├▹        o o o ⠉
  /┴\               NANDIGHOSHA
 /│││\ ⣀⣀⣀⣀         has 800, needs 800 more
 ├┴┴┴┤~~~~~~~~~~~~  to roll to post 4
 o o o
 ─ 0 ─── 1 ─── 2 ─── 3 ─── 4 ─── 5 ─── 6 ─── 7 ─── 8 ─── 9 ─── 10─── 11─── 12─
        ⡆⡖   ⡀⡯⣐⠜⣱  ⢖⠒          ⢱⡖    ⡝⠩⠈   ⡠⠾⠗  ⣆⣯⢓⢏⣾             ⡮⠫⢡⣃⡖   ⡕
        700  ‹1000  600         800   900  1100  1500              2000   400
              500                                1200
              300
 ‹ Lion Gate                                                  Gundicha Temple ›
   ├─────┼─────┼─────┼─────┤          ⠂ is 100 pilgrims: his above, yours below
   0    250   500       1,000 m      ‹ › can't turn round until a chariot rolls

Your 200 from Pipili take up a rope of Darpadalana. It needs 1,000 more.

Madhab Babu's 1,000 from Guwahati take up a rope of Taladhwaja. It needs 400
more.

Your move. Ready to pull: 300, 500, 600, 700, 800, 900, 1000.

 THE GRAND ROAD, PURI                         Turns given: you 0, Madhab Babu 0

              200   300                          1200
              400   700   600         900  1100  2000        ‹1500        500
              ⣐⡔    ⡓⠣⢒   ⣘⢁          ⠅⣆⠲   ⢁⢋⡝  ⣶⣿⣭⢹⢿       ⠹⠜⡋⠮         ⠋⠆
 ─ 0 ─── 1 ─── 2 ─── 3 ─── 4 ─── 5 ─── 6 ─── 7 ─── 8 ─── 9 ─── 10─── 11─── 12─
                           ├▹
                          /┴\               TALADHWAJA
                         /│││\ ⣀⣀⣀⣀⣀        has 1,000, needs 400 more
                         ├┴┴┴┤~~~~~~~~~~~~  to roll to post 8
               ├▹        o o o
              /┴\               DARPADALANA
             /│││\              has 200, needs 1,000 more
             ├┴┴┴┤~~~~~~~~~~~~  to roll to post 6
   ├▹        o o o ⠉
  /┴\               NANDIGHOSHA
 /│││\ ⣀⣀⣀⣀         has 800, needs 800 more
 ├┴┴┴┤~~~~~~~~~~~~  to roll to post 4
 o o o
 ─ 0 ─── 1 ─── 2 ─── 3 ─── 4 ─── 5 ─── 6 ─── 7 ─── 8 ─── 9 ─── 10─── 11─── 12─
        ⡆⡖   ⡀⡯⣐⠜⣱  ⢖⠒          ⢱⡖    ⡝⠩⠈   ⡠⠾⠗  ⣆⣯⢓⢏⣾       ⣼⠓⢌⣝⢐         ⡕
        700  ‹1000  600         800   900  1100  1500        ‹2000        400
              500                                1200
              300
 ‹ Lion Gate                                                  Gundicha Temple ›
   ├─────┼─────┼─────┼─────┤          ⠂ is 100 pilgrims: his above, yours below
   0    250   500       1,000 m      ‹ › can't turn round until a chariot rolls

Your 2,000 from Cuttack walk from post 11 to post 10.

Madhab Babu's 1,500 from Kolkata walk from post 11 to post 10.

Your move. Ready to pull: 300, 500, 600, 700, 800, 900, 1000.

 THE GRAND ROAD, PURI                         Turns given: you 0, Madhab Babu 0

              200   300                          1200
              400   700   600         900  1100  2000              1500   500
              ⣐⡔    ⡓⠣⢒   ⣘⢁          ⠅⣆⠲   ⢁⢋⡝  ⣶⣿⣭⢹⢿             ⠖⠴⢖⣍   ⠋⠆
 ─ 0 ─── 1 ─── 2 ─── 3 ─── 4 ─── 5 ─── 6 ─── 7 ─── 8 ─── 9 ─── 10─── 11─── 12─
                           ├▹
                          /┴\               TALADHWAJA
                         /│││\ ⣀⣀⣀⣀⣀        has 1,000, needs 400 more
                         ├┴┴┴┤~~~~~~~~~~~~  to roll to post 8
               ├▹        o o o
              /┴\               DARPADALANA
             /│││\              has 200, needs 1,000 more
             ├┴┴┴┤~~~~~~~~~~~~  to roll to post 6
   ├▹        o o o ⠉
  /┴\               NANDIGHOSHA
 /│││\ ⣀⣀⣀⣀         has 800, needs 800 more
 ├┴┴┴┤~~~~~~~~~~~~  to roll to post 4
 o o o
 ─ 0 ─── 1 ─── 2 ─── 3 ─── 4 ─── 5 ─── 6 ─── 7 ─── 8 ─── 9 ─── 10─── 11─── 12─
        ⡆⡖   ⡀⡯⣐⠜⣱  ⢖⠒          ⢱⡖    ⡝⠩⠈   ⡠⠾⠗  ⣆⣯⢓⢏⣾             ⡮⠫⢡⣃⡖   ⡕
        700  ‹1000  600         800   900  1100  1500              2000   400
              500                                1200
              300
 ‹ Lion Gate                                                  Gundicha Temple ›
   ├─────┼─────┼─────┼─────┤          ⠂ is 100 pilgrims: his above, yours below
   0    250   500       1,000 m      ‹ › can't turn round until a chariot rolls

You take back 'walk 2000 to 10'. Madhab Babu has seen nothing.

Your move. Ready to pull: 300, 500, 600, 700, 800, 900, 1000.

 THE GRAND ROAD, PURI                         Turns given: you 0, Madhab Babu 0

              200   300                          1200
              400   700   600  1000   900  1100  2000              1500   500
              ⣐⡔    ⡓⠣⢒   ⣘⢁    ⢮⠇⡈   ⠅⣆⠲   ⢁⢋⡝  ⣶⣿⣭⢹⢿             ⠖⠴⢖⣍   ⠋⠆
 ─ 0 ─── 1 ─── 2 ─── 3 ─── 4 ─── 5 ─── 6 ─── 7 ─── 8 ─── 9 ─── 10─── 11─── 12─
                           ├▹
                          /┴\               TALADHWAJA
                         /│││\              needs 1,400
                         ├┴┴┴┤~~~~~~~~~~~~  to roll to post 8
               ├▹        o o o
              /┴\               DARPADALANA
             /│││\              needs 1,200
             ├┴┴┴┤~~~~~~~~~~~~  to roll to post 6
   ├▹        o o o
  /┴\               NANDIGHOSHA
 /│││\ ⣀⣀⣀⣀         has 800, needs 800 more
 ├┴┴┴┤~~~~~~~~~~~~  to roll to post 4
 o o o
 ─ 0 ─── 1 ─── 2 ─── 3 ─── 4 ─── 5 ─── 6 ─── 7 ─── 8 ─── 9 ─── 10─── 11─── 12─
        ⡆⡖   ⡀⡯⣐⠜⣱  ⣖⢒          ⢱⡖    ⡝⠩⠈   ⡠⠾⠗  ⣆⣯⢓⢏⣾             ⡮⠫⢡⣃⡖   ⡕
        700  ‹1000  600         800   900  1100  1500              2000   400
              500   200                          1200
              300
 ‹ Lion Gate                                                  Gundicha Temple ›
   ├─────┼─────┼─────┼─────┤          ⠂ is 100 pilgrims: his above, yours below
   0    250   500       1,000 m      ‹ › can't turn round until a chariot rolls

You take back 'pull 200 darpadalana'. Madhab Babu has seen nothing.

Your move. Ready to pull: 200, 300, 500, 600, 700, 800, 900, 1000.
Madhab Babu bows, and will keep your place. To go on, use --keep puri.txt.
