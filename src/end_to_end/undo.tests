// Taking moves back, with and without a kept file.
import server/scenarios { read_file, write_file }
import ../main { with_program }
import ./sittings { one_per_line, run_recorded }

test "after a slip is taken back, the move that was meant can be played" with scenarios {
  (rival, typed, entry, transcript) = each(
    ("shrewd", "undo; walk 500 to 2; undo; walk 500 to 6", "walk 500 to 2", "undo_a_walk"),
    (
      "gentle",
      "p 200 d; hint; undo 2; U; pull 200 darpadalana",
      "pull 200 darpadalana",
      "undo_a_pull",
    ),
  )
  with_program(() => {
    told = run_recorded(transcript, "--day 1 --rival {rival}", one_per_line(typed))
    expect told.contains("\nYou take back '{entry}'. Madhab Babu has seen nothing.\n")
  })
}

test "moves are taken back one after another, even from an earlier sitting" with scenarios {
  typed = one_per_line("walk 1000 to 2; pull 200 darpadalana; walk 2000 to 10; undo; u")
  with_program(() => {
    _ = run_recorded("undo_twice", "--day 24 --rival gentle --keep puri.txt", typed)
    expect read_file("puri.txt") == "day 24 gentle\nwalk 1000 to 2\n"

    second = run_recorded("undo_in_a_later_sitting", "--keep puri.txt", "undo\nundo\n")
    expect second.contains("\nYou take back 'walk 1000 to 2'.")
    expect read_file("puri.txt") == "day 24 gentle\n"
  })
}

test "a move that's taken back leaves the file, and the other lines stay as they were spelled"
    with scenarios {
  others = "day 7 gentle\r\npull 1000 taladhwaja\r\npull 800 nandighosha\r\nwalk 2000 to 6\r\n"
  with_program(() => {
    write_file("puri.txt", others + "W 1,100 1")
    told = run_recorded("undo_in_an_edited_file", "--keep puri.txt", "undo\n")
    expect told.contains("\nYou take back 'walk 1100 to 1'.")
    expect read_file("puri.txt") == others
  })
}

test "neither 'home' nor his opening move is taken back" with scenarios {
  entries = one_per_line("""
    day 21 gentle; walk 2000 to 6; pull 2000 taladhwaja; pull 800 darpadalana; walk 1500 to 1
    pull 1500 nandighosha; pull 1000 nandighosha; pull 400 darpadalana; pull 300 nandighosha
    walk 900 to 7; pull 1200 darpadalana; walk 1100 to 10; pull 1100 nandighosha; home
    """)
  with_program(() => {
    write_file("puri.txt", entries)
    told = run_recorded("undo_going_home", "--keep puri.txt", "undo\nwalk 2000 to 10\nundo\nundo\n")
    expect told.count("\nThere's no move to take back.\n") == 2
    expect read_file("puri.txt") == entries
  })
}

test "undo stops at a chariot's roll, even one that his reply caused" with scenarios {
  typed = one_per_line("pull 800; walk 500 to 6; undo; walk 600 to 4; undo; undo")
  with_program(() => {
    told = run_recorded("undo_stops_at_his_roll", "--day 12", typed)
    expect told.count("so 'walk 500 to 6'\nstands.\n") == 2
    expect told.count("You take back") == 1 and told.contains("You take back 'walk 600 to 4'.")
  })
}

test "at the offer of the journey home, undo gets only the offer, and the file is untouched"
    with scenarios {
  name = "our festival at Puri.txt"
  entries = one_per_line("""
    Day  2 GENTLE; pull 1000 darpadalana; pull 900 darpadalana; pull 700 nandighosha
    pull 600 taladhwaja; walk 500 to 5; walk 1200 to 6; pull 1200 taladhwaja; walk 1500 to 10
    pull 1500 taladhwaja; pull 500 nandighosha; walk 800 to 10; pull 200 darpadalana
    pull 800 nandighosha
    """)
  with_program(() => {
    write_file(name, entries)
    typed = one_per_line("undo; moves; dance; quit")
    told = run_recorded("undo_at_the_offer", "--keep '{name}'", typed, kept: name)
    expect told.contains("Type 'home' for the journey home, or 'quit'.\n".repeat(4))
    expect read_file(name) == entries
  })
}
