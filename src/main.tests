// The command line, and how a sitting starts and ends. These tests run the real main on a simulated
// machine, as do those in end_to_end/.
import server/scenarios { run_command }

pub fn with_program(scene: fn()) { scenarios.run(main, autostart: false, scene) }

test "quitting, or the end of the input, ends the game politely" with scenarios {
  with_program(() => {
    ended = run_command("--day 7")
    expect ended.exit_code == 0 and ended.stdout.contains("will see the chariots home")
    expect run_command("--day 7", input: "quit\nhelp\n") == ended
  })
}

test "a random day can be played again by its number" with scenarios {
  with_program(() => {
    first = run_command("")
    day = first.stdout.words().get(6) else panic("the title should name the day")
    expect run_command("--day {day.trim_suffix(",")}") == first
  })
}

test "without a day, the road isn't always the same" with scenarios {
  with_program(() => {
    expect Set.of(List.filled_by(3, _ => run_command("").stdout)).size > 1
  })
}

test "the rival answers a move, even after a line that isn't text" with scenarios {
  with_program(() => {
    played = run_command("--day 7 --rival gentle", input: concat([[0xff], "\r\npull 1000\r\n"]))
    expect played.exit_code == 0 and played.stdout.contains("against a gentle rival")
    expect played.stdout.contains("Your 1,000 from Ranchi take up a rope of Taladhwaja.")
    expect played.stdout.contains("\nMadhab Babu's ")
  })
}

test "the rival is the one that was asked for, or else the shrewd one" with scenarios {
  (option, rival) = each(
    ("", "shrewd"),
    ("--rival gentle", "gentle"),
    ("--rival shrewd", "shrewd"),
    ("--rival masterly", "masterly"),
  )
  with_program(() => {
    expect run_command("--day 7 {option}").stdout.contains("day 7, against a {rival} rival")
  })
}

test "a wrong option is refused" with scenarios {
  with_program(() => {
    for arguments in [
      "--day -1", "--day 4294967296", "--day soon", "--rival rude", "--keep", "extra",
    ] {
      expect run_command(arguments).exit_code == 2
    }
  })
}
