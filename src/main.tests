// These tests run the real main on a simulated machine.
import codec
import sha256
import tasks
import server/scenarios {
  CommandResult, becomes_true, main_host, read_file, read_file_bytes, remove_file, run_command,
  start_command, write_file,
}

fn with_program(scene: fn()) { scenarios.run(main, autostart: false, scene) }

test "quitting, or the end of the input, ends the game politely" with scenarios {
  with_program(() => {
    ended = run_command("--day 7")
    expect ended.exit_code == 0 and ended.stdout.contains("will see the chariots home")
    expect run_command("--day 7", input: "quit\nhelp\n") == ended
  })
}

test "a random day can be played again by its number" with scenarios {
  with_program(() => {
    first = run_command("")
    day = first.stdout.words().get(6) else panic("the title should name the day")
    expect run_command("--day {day.trim_suffix(",")}") == first
  })
}

test "without a day, the road isn't always the same" with scenarios {
  with_program(() => {
    expect Set.of(List.filled_by(3, _ => run_command("").stdout)).size > 1
  })
}

test "the rival answers a move, even after a line that isn't text" with scenarios {
  with_program(() => {
    played = run_command("--day 7 --rival gentle", input: concat([[0xff], "\r\npull 1000\r\n"]))
    expect played.exit_code == 0 and played.stdout.contains("against a gentle rival")
    expect played.stdout.contains("Your 1,000 from Ranchi take up a rope of Taladhwaja.")
    expect played.stdout.contains("\nMadhab Babu's ")
  })
}

test "the rival is the one that was asked for, or else the shrewd one" with scenarios {
  (option, rival) = each(
    ("", "shrewd"),
    ("--rival gentle", "gentle"),
    ("--rival shrewd", "shrewd"),
    ("--rival masterly", "masterly"),
  )
  with_program(() => {
    expect run_command("--day 7 {option}").stdout.contains("day 7, against a {rival} rival")
  })
}

test "his replies and hints are the ones that he has always given" with scenarios {
  set_time_limit(120s)
  (arguments, input, ending) = each(
    (
      "--day 7244 --rival gentle",
      "walk 600 to 3\n",
      "1,500 from Kolkata walk from post 0 to post 1, beside the ropes\nof Nandighosha.\n\n"
        + "Your move. Ready to pull: 600.",
    ),
    (
      "--day 12",
      "pull 800, t\nw 1,100, to 8\n",
      "600 from Dhenkanal take up a rope of Nandighosha. It needs 1,000\nmore.\n\n"
        + "Your move. Ready to pull: 300, 400, 600, 900, 1000.",
    ),
    (
      "--day 54 --rival masterly",
      "w 900 9\nw 600 3\nhint\n",
      "2,000 from Bhubaneswar walk from post 8 to post 7.\n\n"
        + "Your move. Ready to pull: 600, 800, 1000.\n"
        + `Madhab Babu lowers his voice. "In your place, I should pull 1000."`,
    ),
  )
  with_program(() => {
    expect run_command(arguments, input: input).stdout.contains("{ending}\nMadhab Babu bows")
  })
}

// Stands for every character of an output that's too long to write out.
fn fingerprint(output: Str) -> Text { codec.hex(sha256.sha256(output)[..8]) }

// Puts each of these on a line of its own. They're separated by semicolons or line breaks.
fn one_per_line(entries: Str) -> Text { entries.replace("; ", "\n") + "\n" }

test "the first journey leads to the offer, and the offer to the journey home" with scenarios {
  typed = one_per_line("""
    home; pull 1000 darpadalana; pull 900 taladhwaja; pull 800 nandighosha; pull 500 darpadalana
    pull 1100 darpadalana; pull 300 nandighosha; walk 2000 to 6; pull 2000 nandighosha
    pull 1200 nandighosha; hint; pull 800; road; HOME; home; pull 1000 darpadalana; hint; quit
    """)
  with_program(() => {
    played = run_command("--day 58 --rival gentle", input: typed)
    for passage in [
      "\nThe chariots have to arrive first.\n",
      "is promised another chance on the journey home.\n",
      "lose properly.\"\n\n" + "Type 'home' for the journey home, or 'quit'.\n".repeat(3),
      "\n\nTHE JOURNEY HOME: day 58, against a gentle rival\n\n",
      " Both journeys: you 7,800, Madhab Babu 10,200\n",
      "\n\nThe chariots have been turned. You change places, and he moves first.\n\n",
      "\nThis is the journey home.\n",
    ] {
      expect played.stdout.contains(passage)
    }

    expect played.exit_code == 0 and fingerprint(played.stdout) == "adae35c852aa1ddc"
  })
}

test "after a slip is taken back, the move that was meant can be played" with scenarios {
  (rival, typed, entry, whole) = each(
    ("shrewd", "undo; walk 500 to 2; undo; walk 500 to 6", "walk 500 to 2", "e92cace4c49c0dfc"),
    (
      "gentle",
      "p 200 d; hint; undo 2; U; pull 200 darpadalana",
      "pull 200 darpadalana",
      "548243c2cc6ad4f1",
    ),
  )
  with_program(() => {
    played = run_command("--day 1 --rival {rival}", input: one_per_line(typed))
    expect played.stdout.contains("\nYou take back '{entry}'. Madhab Babu has seen nothing.\n")
    expect played.exit_code == 0 and fingerprint(played.stdout) == whole
  })
}

const readme: [u8] = embed "../README.md"

test "the picture in README.md is what the program prints" with scenarios {
  with_program(() => {
    page = readme.utf8_lossy()
    sample = page.split_text("```").list()[1].trim_prefix("text")
    expect sample.contains("THE GRAND ROAD, PURI")
    expect run_command("--day 12", input: "pull 800\n").stdout.contains(sample)
  })
}

test "a wrong option is refused" with scenarios {
  with_program(() => {
    for arguments in [
      "--day -1", "--day 4294967296", "--day soon", "--rival rude", "--keep", "extra",
    ] {
      expect run_command(arguments).exit_code == 2
    }
  })
}

const two_moves = "day 12 gentle\npull 800 taladhwaja\nwalk 2000 to 10\n"
const farewell = "Madhab Babu bows, and will keep your place. To go on, use --keep puri.txt.\n"

test "a festival is kept, and goes on in a later sitting" with scenarios {
  with_program(() => {
    first = run_command(
      "--day 12 --rival gentle --keep puri.txt",
      input: "p 800\nw 2000 13\nw 2,000 10\nq\n",
    )
    expect first.exit_code == 0 and first.stdout.ends_with(farewell)
    expect fingerprint(first.stdout) == "8c134e46272ecdab"
    expect read_file("puri.txt") == two_moves

    second = run_command("--keep puri.txt", input: "walk 1100 to 8\n")
    expect second.stdout.starts_with("\nA TURN AT THE ROPE: day 12, against a gentle rival\n")
    expect second.stdout.contains("from Balasore") and not second.stdout.contains("from Cuttack")
    expect second.exit_code == 0 and fingerprint(second.stdout) == "ce9d107f192bd26c"
    expect read_file("puri.txt") == two_moves + "walk 1100 to 8\n"
  })
}

test "the file is made as the festival starts, with its random day and default rival"
    with scenarios {
  with_program(() => {
    day = run_command("--keep puri.txt").stdout.cut(',').0.cut_last(' ').1 else panic("no day")
    expect read_file("puri.txt") == "day {day} shrewd\n"
  })
}

test "without --keep, nothing is saved" with scenarios {
  with_program(() => {
    expect run_command("--day 12 --rival gentle", input: "p 800\n").exit_code == 0
    expect main_host().edit_disk(disk => disk.files.is_empty())
  })
}

const won_festival = """
  day 57 gentle; pull 1000 darpadalana; pull 1100 darpadalana; pull 900 nandighosha
  pull 600 taladhwaja; pull 1500 taladhwaja; pull 500 nandighosha; pull 300 darpadalana
  walk 2000 to 10; pull 2000 nandighosha; home; pull 1000 darpadalana; pull 900 taladhwaja
  pull 800 nandighosha; pull 700 darpadalana; pull 1500 darpadalana; pull 400 nandighosha
  pull 200 nandighosha; walk 600 to 5; pull 1100 nandighosha
  """

const lost_festival = """
  day 18 gentle; pull 1000 nandighosha; pull 800 taladhwaja; pull 1200 taladhwaja
  pull 700 nandighosha; pull 600 darpadalana; pull 1100 darpadalana; pull 200 nandighosha
  walk 1500 to 9; pull 1500 nandighosha; home; pull 1000 taladhwaja; pull 900 darpadalana
  pull 800 taladhwaja; pull 2000 taladhwaja; walk 1100 to 9; pull 1100 nandighosha; walk 700 to 3
  pull 700 darpadalana
  """

const shared_festival = """
  day 12 shrewd; pull 1000 nandighosha; pull 800 taladhwaja; walk 2000 to 10; pull 900 darpadalana
  pull 2000 taladhwaja; pull 600 nandighosha; pull 500 darpadalana; walk 1500 to 11; walk 300 to 5
  walk 1500 to 10; pull 1500 nandighosha; walk 1100 to 8; walk 1200 to 11; walk 1200 to 10
  pull 1100 darpadalana; walk 1200 to 11; home; pull 900 taladhwaja; pull 1200 taladhwaja
  pull 1000 darpadalana; pull 600 nandighosha; pull 800 nandighosha; pull 400 darpadalana
  walk 2000 to 11; walk 300 to 5; walk 2000 to 10; pull 300 nandighosha; pull 2000 nandighosha
  walk 1500 to 11; walk 500 to 4; walk 500 to 7; pull 1100 darpadalana; pull 1500 darpadalana
  """

test "a kept festival is won, lost or shared on the totals, and then the program exits"
    with scenarios {
  set_time_limit(120s)
  (entries, options, typed, verdict, whole) = each(
    (
      won_festival,
      "",
      "walk 1200 to 10\npull 1200 nandighosha\n",
      "you gave 15,700, and he gave 15,300. You\nwin the festival!\n",
      "e56c75e20f3a68e8",
    ),
    (
      lost_festival,
      "--day 18",
      "pull 1200 darpadalana\n",
      "you gave 14,800, and he gave 15,800. Madhab\nBabu wins the festival.\n",
      "8ee21847eb9bf833",
    ),
    (
      shared_festival,
      "",
      "",
      "you gave 18,200, and he gave 18,200. You\nshare the festival.\n",
      "1f3233b66ae4bb9e",
    ),
  )
  with_program(() => {
    write_file("puri.txt", one_per_line(entries))
    played = run_command("--keep puri.txt {options}", input: typed)
    expect played.stdout.contains(verdict) and not played.stdout.contains("bows")
    expect played.exit_code == 0 and fingerprint(played.stdout) == whole
    expect read_file("puri.txt") == one_per_line(entries) + typed
  })
}

test "a sitting that begins at the offer shows the ending, and saves only the first 'home'"
    with scenarios {
  entries = one_per_line(won_festival)
  (out, _) = entries.cut_text("home\n")
  with_program(() => {
    write_file("puri.txt", out)
    played = run_command("--keep puri.txt", input: "p 800\nHome\nhome\n")
    expect played.stdout.contains(
      "chariot rolls\n\nAll three chariots have arrived. You gave 7,900"
    )
    expect played.stdout.contains("khaja.\"\n\nType 'home' for the journey home, or 'quit'.\nType")
    expect played.stdout.ends_with("This is the journey home.\n{farewell}")
    expect read_file("puri.txt") == "{out}home\n"
  })
}

test "a save keeps an edited file's lines, and starts a new one" with scenarios {
  with_program(() => {
    write_file("puri.txt", "day 12 gentle\r\nP 800")
    expect run_command("--keep puri.txt --day 12 --rival gentle", input: "w 2000 10\n").exit_code
      == 0
    expect read_file("puri.txt") == "day 12 gentle\r\nP 800\nwalk 2000 to 10\n"
  })
}

test "moves are taken back one after another, even from an earlier sitting" with scenarios {
  typed = one_per_line("walk 1000 to 2; pull 200 darpadalana; walk 2000 to 10; undo; u")
  with_program(() => {
    first = run_command("--day 24 --rival gentle --keep puri.txt", input: typed)
    expect first.exit_code == 0 and fingerprint(first.stdout) == "92165ea860171301"
    expect read_file("puri.txt") == "day 24 gentle\nwalk 1000 to 2\n"

    second = run_command("--keep puri.txt", input: "undo\nundo\n")
    expect second.stdout.contains("\nYou take back 'walk 1000 to 2'.")
    expect second.exit_code == 0 and fingerprint(second.stdout) == "0683da9645d5cc30"
    expect read_file("puri.txt") == "day 24 gentle\n"
  })
}

test "a move that's taken back leaves the file, and the other lines stay as they were spelled"
    with scenarios {
  others = "day 7 gentle\r\npull 1000 taladhwaja\r\npull 800 nandighosha\r\nwalk 2000 to 6\r\n"
  with_program(() => {
    write_file("puri.txt", others + "W 1,100 1")
    played = run_command("--keep puri.txt", input: "undo\n")
    expect played.stdout.contains("\nYou take back 'walk 1100 to 1'.")
    expect played.exit_code == 0 and fingerprint(played.stdout) == "39cd2b25c0a29cf4"
    expect read_file("puri.txt") == others
  })
}

test "neither 'home' nor his opening move is taken back" with scenarios {
  entries = one_per_line("""
    day 21 gentle; walk 2000 to 6; pull 2000 taladhwaja; pull 800 darpadalana; walk 1500 to 1
    pull 1500 nandighosha; pull 1000 nandighosha; pull 400 darpadalana; pull 300 nandighosha
    walk 900 to 7; pull 1200 darpadalana; walk 1100 to 10; pull 1100 nandighosha; home
    """)
  with_program(() => {
    write_file("puri.txt", entries)
    played = run_command("--keep puri.txt", input: "undo\nwalk 2000 to 10\nundo\nundo\n")
    expect played.stdout.count("\nThere's no move to take back.\n") == 2
    expect played.exit_code == 0 and fingerprint(played.stdout) == "c421bd129a1d4201"
    expect read_file("puri.txt") == entries
  })
}

fn refusal(problem: Str) -> CommandResult {
  CommandResult { exit_code: 2, stderr: "rope: can't use {problem}\n" }
}

test "a file that's flawed, or disagrees with an option, is refused and left as it was"
    with scenarios {
  bad_move = "line 3 isn't a move or 'home' that's allowed there"
  bad_heading = "line 1 should give the day and the rival, as in 'day 12 gentle'"
  (contents, options, problem) = each(
    (concat([two_moves]), "--rival shrewd", "it's for --rival gentle"),
    (concat([two_moves]), "--day 13", "it's for --day 12"),
    (
      concat(["day 12 gentle\npull 800 taladhwaja\nwalk 2000 to 7\nwalk 1100 to 8\n"]),
      "",
      bad_move,
    ),
    (concat(["day 12 gentle\np 800\nw 2000 10", [0xff]]), "", bad_move),
    (concat(["day 24 gentle\nwalk 1000 to 2\nundo\n"]), "", bad_move),
    (concat(["day 12\np 800\n"]), "", bad_heading),
    (concat([""]), "--day 12", bad_heading),
  )
  with_program(() => {
    write_file("puri.txt", contents)
    expect run_command("--keep puri.txt {options}", input: "walk 1100 to 8\n")
      == refusal("puri.txt: {problem}")
    expect read_file_bytes("puri.txt") == contents
  })
}

test "so is one that can't be read or made" with scenarios {
  with_program(() => {
    write_file("folder/other.txt", "")
    expect run_command("--keep folder") == refusal("folder: it's a folder")
    expect run_command("--keep nowhere/puri.txt")
      == refusal("nowhere/puri.txt: no such file or folder")
  })
}

test "a save that fails ends the sitting, with no news and nothing overwritten" with scenarios {
  meanwhile = each("filled", "edited", "removed")
  typed = each("walk 1100 to 8\n", "undo\n")
  with_program(() => {
    write_file("puri.txt", two_moves)
    sitting = start_command("--keep puri.txt")
    expect becomes_true(1s, () => sitting.stdout().contains("Your move."))
    match meanwhile {
      "filled" => main_host().edit_disk(disk => { disk.free_bytes = 0 })
      "edited" => write_file("puri.txt", two_moves + "pull 300\n")
      else => remove_file("puri.txt")
    }

    (shown, contents) = (sitting.stdout(), read_file("puri.txt"))
    sitting.type_text(typed)
    expect sitting.wait_for_exit(1s) == 2
    expect sitting.stderr().starts_with("rope: can't save puri.txt: ")
    expect sitting.stdout() == shown and read_file("puri.txt") == contents
  })
}

// All that a sitting printed after its first prompt.
fn after_opening(output: Str) -> Str {
  rest = output.cut_text("\nYour move. ").1 else panic("there's no prompt")
  rest.cut('\n').1 else panic("the prompt doesn't end")
}

test "however a sitting stops, no move that was told is lost, and play goes on the same"
    with scenarios {
  set_time_limit(120s)
  arguments = "--day 12 --rival gentle --keep puri.txt"
  moves = ["p 800\n", "w 2000 10\n"]
  with_program(() => {
    unbroken = run_command(arguments, input: moves.join(""))
    remove_file("puri.txt")

    first = simulate(() => run_command(arguments, input: moves.join("")))
    saved = if read_file("puri.txt") is some(contents) { contents.lines().size - 1 } else { 0 }
    expect saved >= ["Your 800 from", "Your 2,000 from"].count(news => first.stdout.contains(news))
    expect unbroken.stdout.starts_with(first.stdout)

    second = run_command(arguments, input: moves[saved..].join(""))
    expect second.exit_code == 0 and unbroken.stdout.ends_with(after_opening(second.stdout))

    // If the last save was cut short, its move was never told, and a power cut may yet undo it.
    is_untold = saved == 2 and not first.stdout.contains("Your 2,000 from")
    is_undone = read_file("puri.txt") == "day 12 gentle\npull 800 taladhwaja\n"
    expect read_file("puri.txt") == two_moves or (is_untold and is_undone)
  })
}

test "of two sittings at once, neither loses a move that the other told" with scenarios {
  set_time_limit(120s)
  is_new = each(true, false)
  moves = [("pull 800 taladhwaja\n", "Your 800 from"), ("walk 2000 to 10\n", "Your 2,000 from")]
  with_program(() => {
    if not is_new { write_file("puri.txt", "day 12 gentle\n") }
    sittings = simulate(only: [], () => tasks.map_index(2, index => {
      run_command("--day 12 --rival gentle --keep puri.txt", input: moves[index].0)
    }))

    contents = read_file("puri.txt") else panic("there's no file")
    expect sittings.any(sitting => sitting.exit_code == 0)
    for index, (entry, news) in moves {
      is_told = sittings[index].stdout.contains(news)
      expect contents.contains(entry) == is_told
      expect sittings[index].exit_code == if is_told { 0 } else { 2 }
    }
  })
}

const slips = "day 24 gentle\nw 1000 2\nP 200 d\nw 2,000 10\n"

test "however a sitting stops, a move that was told to be taken back stays gone, and no other goes"
    with scenarios {
  set_time_limit(120s)
  typed = ["undo\n", "undo\n", "w 2000 10\n"]
  files = [
    slips,
    "day 24 gentle\nw 1000 2\nP 200 d\n",
    "day 24 gentle\nw 1000 2\n",
    "day 24 gentle\nw 1000 2\nwalk 2000 to 10\n",
  ]
  with_program(() => {
    write_file("puri.txt", slips)
    unbroken = run_command("--keep puri.txt", input: typed.join(""))
    write_file("puri.txt", slips)

    first = simulate(() => run_command("--keep puri.txt", input: typed.join("")))
    expect unbroken.stdout.starts_with(first.stdout)

    // The file has all that was told, and at most the one line whose answer was still to come.
    told = first.stdout.count("You take back") + first.stdout.count("Your 2,000 from")
    saved = files.find_where(file => read_file("puri.txt") == file) else panic("a stray file")
    expect saved == told or (saved == told + 1 and first.exit_code != 0)

    second = run_command("--keep puri.txt", input: typed[saved..].join(""))
    expect second.exit_code == 0 and unbroken.stdout.ends_with(after_opening(second.stdout))
  })
}

test "if one sitting takes a move back as another plays, the file has just what was told"
    with scenarios {
  set_time_limit(120s)
  other = each("undo\n", "w 1100 8\n")
  with_program(() => {
    write_file("puri.txt", two_moves)
    sittings = simulate(only: [], () => tasks.map_index(2, index => {
      run_command("--keep puri.txt", input: if index == 0 { "undo\n" } else { other })
    }))

    contents = read_file("puri.txt") else panic("there's no file")
    told = sittings.map(sitting => sitting.stdout).join("")
    expect sittings.any(sitting => sitting.exit_code == 0)
    for entry in ["pull 800 taladhwaja", "walk 2000 to 10", "walk 1100 to 8"] {
      is_played = two_moves.contains(entry) or told.contains("Your 1,100 from")
      expect contents.contains(entry) == (is_played and not told.contains("take back '{entry}'"))
    }
  })
}
