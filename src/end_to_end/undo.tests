// Taking moves back, with and without a kept file.
import server/scenarios { read_file, run_command, write_file }
import ../main { with_program }
import ./sittings { fingerprint, one_per_line }

test "after a slip is taken back, the move that was meant can be played" with scenarios {
  (rival, typed, entry, whole) = each(
    ("shrewd", "undo; walk 500 to 2; undo; walk 500 to 6", "walk 500 to 2", "e92cace4c49c0dfc"),
    (
      "gentle",
      "p 200 d; hint; undo 2; U; pull 200 darpadalana",
      "pull 200 darpadalana",
      "548243c2cc6ad4f1",
    ),
  )
  with_program(() => {
    played = run_command("--day 1 --rival {rival}", input: one_per_line(typed))
    expect played.stdout.contains("\nYou take back '{entry}'. Madhab Babu has seen nothing.\n")
    expect played.exit_code == 0 and fingerprint(played.stdout) == whole
  })
}

test "moves are taken back one after another, even from an earlier sitting" with scenarios {
  typed = one_per_line("walk 1000 to 2; pull 200 darpadalana; walk 2000 to 10; undo; u")
  with_program(() => {
    first = run_command("--day 24 --rival gentle --keep puri.txt", input: typed)
    expect first.exit_code == 0 and fingerprint(first.stdout) == "92165ea860171301"
    expect read_file("puri.txt") == "day 24 gentle\nwalk 1000 to 2\n"

    second = run_command("--keep puri.txt", input: "undo\nundo\n")
    expect second.stdout.contains("\nYou take back 'walk 1000 to 2'.")
    expect second.exit_code == 0 and fingerprint(second.stdout) == "0683da9645d5cc30"
    expect read_file("puri.txt") == "day 24 gentle\n"
  })
}

test "a move that's taken back leaves the file, and the other lines stay as they were spelled"
    with scenarios {
  others = "day 7 gentle\r\npull 1000 taladhwaja\r\npull 800 nandighosha\r\nwalk 2000 to 6\r\n"
  with_program(() => {
    write_file("puri.txt", others + "W 1,100 1")
    played = run_command("--keep puri.txt", input: "undo\n")
    expect played.stdout.contains("\nYou take back 'walk 1100 to 1'.")
    expect played.exit_code == 0 and fingerprint(played.stdout) == "39cd2b25c0a29cf4"
    expect read_file("puri.txt") == others
  })
}

test "neither 'home' nor his opening move is taken back" with scenarios {
  entries = one_per_line("""
    day 21 gentle; walk 2000 to 6; pull 2000 taladhwaja; pull 800 darpadalana; walk 1500 to 1
    pull 1500 nandighosha; pull 1000 nandighosha; pull 400 darpadalana; pull 300 nandighosha
    walk 900 to 7; pull 1200 darpadalana; walk 1100 to 10; pull 1100 nandighosha; home
    """)
  with_program(() => {
    write_file("puri.txt", entries)
    played = run_command("--keep puri.txt", input: "undo\nwalk 2000 to 10\nundo\nundo\n")
    expect played.stdout.count("\nThere's no move to take back.\n") == 2
    expect played.exit_code == 0 and fingerprint(played.stdout) == "c421bd129a1d4201"
    expect read_file("puri.txt") == entries
  })
}
