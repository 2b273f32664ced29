printf 'day 24 gentle\nwalk 1000 to 2\n' > 'puri.txt'; printf 'undo\nundo\n' | rope --keep puri.txt

A TURN AT THE ROPE: day 24, against a gentle rival

 THE GRAND ROAD, PURI                         Turns given: you 0, Madhab Babu 0

              200   300                          1200
              400   700   600  1000   900  1100  2000              1500   500
              ⣐⡔    ⡓⠣⢒   ⣘⢁    ⢮⠇⡈   ⠅⣆⠲   ⢁⢋⡝  ⣶⣿⣭⢹⢿             ⠖⠴⢖⣍   ⠋⠆
 ─ 0 ─── 1 ─── 2 ─── 3 ─── 4 ─── 5 ─── 6 ─── 7 ─── 8 ─── 9 ─── 10─── 11─── 12─
                           ├▹
                          /┴\               TALADHWAJA
                         /│││\              needs 1,400
                         ├┴┴┴┤~~~~~~~~~~~~  to roll to post 8
               ├▹        o o o
              /┴\               DARPADALANA
             /│││\              needs 1,200
             ├┴┴┴┤~~~~~~~~~~~~  to roll to post 6
   ├▹        o o o
  /┴\               NANDIGHOSHA
 /│││\ ⣀⣀⣀⣀         has 800, needs 800 more
 ├┴┴┴┤~~~~~~~~~~~~  to roll to post 4
 o o o
 ─ 0 ─── 1 ─── 2 ─── 3 ─── 4 ─── 5 ─── 6 ─── 7 ─── 8 ─── 9 ─── 10─── 11─── 12─
        ⡆⡖   ⡀⡯⣐⠜⣱  ⣖⢒          ⢱⡖    ⡝⠩⠈   ⡠⠾⠗  ⣆⣯⢓⢏⣾             ⡮⠫⢡⣃⡖   ⡕
        700  ‹1000  600         800   900  1100  1500              2000   400
              500   200                          1200
              300
 ‹ Lion Gate                                                  Gundicha Temple ›
   ├─────┼─────┼─────┼─────┤          ⠂ is 100 pilgrims: his above, yours below
   0    250   500       1,000 m      ‹ › can't turn round until a chariot rolls

Your move. Ready to pull: 200, 300, 500, 600, 700, 800, 900, 1000.

 THE GRAND ROAD, PURI                         Turns given: you 0, Madhab Babu 0

              200   300                          1200
        800   400   700   600  1000   900  1100  2000              1500   500
        ⡵⡤    ⣐⡔    ⡓⠣⢒   ⣘⢁    ⢮⠇⡈   ⠅⣆⠲   ⢁⢋⡝  ⣶⣿⣭⢹⢿             ⠖⠴⢖⣍   ⠋⠆
 ─ 0 ─── 1 ─── 2 ─── 3 ─── 4 ─── 5 ─── 6 ─── 7 ─── 8 ─── 9 ─── 10─── 11─── 12─
                           ├▹
                          /┴\               TALADHWAJA
                         /│││\              needs 1,400
                         ├┴┴┴┤~~~~~~~~~~~~  to roll to post 8
               ├▹        o o o
              /┴\               DARPADALANA
             /│││\              needs 1,200
             ├┴┴┴┤~~~~~~~~~~~~  to roll to post 6
   ├▹        o o o
  /┴\               NANDIGHOSHA
 /│││\              needs 1,600
 ├┴┴┴┤~~~~~~~~~~~~  to roll to post 4
 o o o
 ─ 0 ─── 1 ─── 2 ─── 3 ─── 4 ─── 5 ─── 6 ─── 7 ─── 8 ─── 9 ─── 10─── 11─── 12─
        ⡆⡖    ⣙⢊    ⣖⢒    ⣘⠰⡥   ⢱⡖    ⡝⠩⠈   ⡠⠾⠗  ⣆⣯⢓⢏⣾             ⡮⠫⢡⣃⡖   ⡕
        700   500   600  1000   800   900  1100  1500              2000   400
              300   200                          1200
 ‹ Lion Gate                                                  Gundicha Temple ›
   ├─────┼─────┼─────┼─────┤          ⠂ is 100 pilgrims: his above, yours below
   0    250   500       1,000 m      ‹ › can't turn round until a chariot rolls

You take back 'walk 1000 to 2'. Madhab Babu has seen nothing.

Your move. Ready to pull: 200, 300, 500, 600, 700, 800, 900, 1000.
There's no move to take back.
Madhab Babu bows, and will keep your place. To go on, use --keep puri.txt.
