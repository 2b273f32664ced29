// These tests run the real main on a simulated machine.
import codec
import sha256
import server/scenarios { run_command }

fn with_program(scene: fn()) { scenarios.run(main, autostart: false, scene) }

test "quitting, or the end of the input, ends the game politely" with scenarios {
  with_program(() => {
    ended = run_command("--day 7")
    expect ended.exit_code == 0 and ended.stdout.contains("will see the chariots home")
    expect run_command("--day 7", input: "quit\nhelp\n") == ended
  })
}

test "a random day can be played again by its number" with scenarios {
  with_program(() => {
    first = run_command("")
    day = first.stdout.words().get(6) else panic("the title should name the day")
    expect run_command("--day {day.trim_suffix(",")}") == first
  })
}

test "without a day, the road isn't always the same" with scenarios {
  with_program(() => {
    expect Set.of(List.filled_by(3, _ => run_command("").stdout)).size > 1
  })
}

test "the rival answers a move, even after a line that isn't text" with scenarios {
  with_program(() => {
    played = run_command("--day 7 --rival gentle", input: concat([[0xff], "\r\npull 1000\r\n"]))
    expect played.exit_code == 0 and played.stdout.contains("against a gentle rival")
    expect played.stdout.contains("Your 1,000 from Ranchi take up a rope of Taladhwaja.")
    expect played.stdout.contains("\nMadhab Babu's ")
  })
}

test "the rival is the one that was asked for, or else the shrewd one" with scenarios {
  (option, rival) = each(
    ("", "shrewd"),
    ("--rival gentle", "gentle"),
    ("--rival shrewd", "shrewd"),
    ("--rival masterly", "masterly"),
  )
  with_program(() => {
    expect run_command("--day 7 {option}").stdout.contains("day 7, against a {rival} rival")
  })
}

test "his replies and hints are the ones that he has always given" with scenarios {
  set_time_limit(120s)
  (arguments, input, ending) = each(
    (
      "--day 7244 --rival gentle",
      "walk 600 to 3\n",
      "1,500 from Kolkata walk from post 0 to post 1, beside the ropes\nof Nandighosha.\n\n"
        + "Your move. Ready to pull: 600.",
    ),
    (
      "--day 12",
      "pull 800, t\nw 1,100, to 8\n",
      "600 from Dhenkanal take up a rope of Nandighosha. It needs 1,000\nmore.\n\n"
        + "Your move. Ready to pull: 300, 400, 600, 900, 1000.",
    ),
    (
      "--day 54 --rival masterly",
      "w 900 9\nw 600 3\nhint\n",
      "2,000 from Bhubaneswar walk from post 8 to post 7.\n\n"
        + "Your move. Ready to pull: 600, 800, 1000.\n"
        + `Madhab Babu lowers his voice. "In your place, I should pull 1000."`,
    ),
  )
  with_program(() => {
    expect run_command(arguments, input: input).stdout.contains("{ending}\nMadhab Babu bows")
  })
}

// Stands for every character of an output that's too long to write out.
fn fingerprint(output: Str) -> Text { codec.hex(sha256.sha256(output)[..8]) }

// Puts each of these on a line of its own. They're separated by semicolons or line breaks.
fn one_per_line(entries: Str) -> Text { entries.replace("; ", "\n") + "\n" }

test "the first journey leads to the offer, and the offer to the journey home" with scenarios {
  typed = one_per_line("""
    home; pull 1000 darpadalana; pull 900 taladhwaja; pull 800 nandighosha; pull 500 darpadalana
    pull 1100 darpadalana; pull 300 nandighosha; walk 2000 to 6; pull 2000 nandighosha
    pull 1200 nandighosha; hint; pull 800; road; HOME; home; pull 1000 darpadalana; hint; quit
    """)
  with_program(() => {
    played = run_command("--day 58 --rival gentle", input: typed)
    for passage in [
      "\nThe chariots have to arrive first.\n",
      "is promised another chance on the journey home.\n",
      "lose properly.\"\n\n" + "Type 'home' for the journey home, or 'quit'.\n".repeat(3),
      "\n\nTHE JOURNEY HOME: day 58, against a gentle rival\n\n",
      " Both journeys: you 7,800, Madhab Babu 10,200\n",
      "\n\nThe chariots have been turned. You change places, and he moves first.\n\n",
      "\nThis is the journey home.\n",
    ] {
      expect played.stdout.contains(passage)
    }

    expect played.exit_code == 0 and fingerprint(played.stdout) == "6eded8994d9daa6c"
  })
}

const readme: [u8] = embed "../README.md"

test "the picture in README.md is what the program prints" with scenarios {
  with_program(() => {
    page = readme.utf8_lossy()
    sample = page.split_text("```").list()[1].trim_prefix("text")
    expect sample.contains("THE GRAND ROAD, PURI")
    expect run_command("--day 12", input: "pull 800\n").stdout.contains(sample)
  })
}

test "a wrong option is refused" with scenarios {
  with_program(() => {
    for arguments in ["--day -1", "--day 4294967296", "--day soon", "--rival rude", "extra"] {
      expect run_command(arguments).exit_code == 2
    }
  })
}
