// What --keep saves, how a later sitting goes on from it, and which files it refuses.
import server/scenarios {
  CommandResult, main_host, read_file, read_file_bytes, run_command, write_file,
}
import ../main { with_program }
import ./recorded_games { won_festival }
import ./sittings { one_per_line, run_recorded, two_moves }

const farewell = "Madhab Babu bows, and will keep your place. To go on, use --keep puri.txt.\n"

fn refusal(problem: Str) -> CommandResult {
  CommandResult { exit_code: 2, stderr: "rope: can't use {problem}\n" }
}

test "a festival is kept, and goes on in a later sitting" with scenarios {
  with_program(() => {
    first = run_recorded(
      "first_sitting",
      "--day 12 --rival gentle --keep puri.txt",
      "p 800\nw 2000 13\nw 2,000 10\nq\n",
    )
    expect first.ends_with(farewell)
    expect read_file("puri.txt") == two_moves

    second = run_recorded("second_sitting", "--keep puri.txt", "walk 1100 to 8\n")
    expect second.starts_with("\nA TURN AT THE ROPE: day 12, against a gentle rival\n")
    expect second.contains("from Balasore") and not second.contains("from Cuttack")
    expect read_file("puri.txt") == two_moves + "walk 1100 to 8\n"
  })
}

test "the file is made as the festival starts, with its random day and default rival"
    with scenarios {
  with_program(() => {
    day = run_command("--keep puri.txt").stdout.cut(',').0.cut_last(' ').1 else panic("no day")
    expect read_file("puri.txt") == "day {day} shrewd\n"
  })
}

test "without --keep, nothing is saved" with scenarios {
  with_program(() => {
    expect run_command("--day 12 --rival gentle", input: "p 800\n").exit_code == 0
    expect main_host().edit_disk(disk => disk.files.is_empty())
  })
}

test "a sitting that begins at the offer shows the ending, and saves only the first 'home'"
    with scenarios {
  entries = one_per_line(won_festival)
  (out, _) = entries.cut_text("home\n")
  with_program(() => {
    write_file("puri.txt", out)
    played = run_command("--keep puri.txt", input: "p 800\nHome\nhome\n")
    expect played.stdout.contains(
      "chariot rolls\n\nAll three chariots have arrived. You gave 7,900"
    )
    expect played.stdout.contains("khaja.\"\n\nType 'home' for the journey home, or 'quit'.\nType")
    expect played.stdout.ends_with("This is the journey home.\n{farewell}")
    expect read_file("puri.txt") == "{out}home\n"
  })
}

test "a save keeps an edited file's lines, and starts a new one" with scenarios {
  with_program(() => {
    write_file("puri.txt", "day 12 gentle\r\nP 800")
    expect run_command("--keep puri.txt --day 12 --rival gentle", input: "w 2000 10\n").exit_code
      == 0
    expect read_file("puri.txt") == "day 12 gentle\r\nP 800\nwalk 2000 to 10\n"
  })
}

test "a file that's flawed, or disagrees with an option, is refused and left as it was"
    with scenarios {
  bad_move = "line 3 isn't a move or 'home' that's allowed there"
  bad_heading = "line 1 should give the day and the rival, as in 'day 12 gentle'"
  (contents, options, problem) = each(
    (concat([two_moves]), "--rival shrewd", "it's for --rival gentle"),
    (concat([two_moves]), "--day 13", "it's for --day 12"),
    (
      concat(["day 12 gentle\npull 800 taladhwaja\nwalk 2000 to 7\nwalk 1100 to 8\n"]),
      "",
      bad_move,
    ),
    (concat(["day 12 gentle\np 800\nw 2000 10", [0xff]]), "", bad_move),
    (concat(["day 24 gentle\nwalk 1000 to 2\nundo\n"]), "", bad_move),
    (concat(["day 12 gentle\npull 800 taladhwaja\n\n"]), "", bad_move),
    (concat(["day 12\np 800\n"]), "", bad_heading),
    (concat([""]), "--day 12", bad_heading),
  )
  with_program(() => {
    write_file("puri.txt", contents)
    expect run_command("--keep puri.txt {options}", input: "walk 1100 to 8\n")
      == refusal("puri.txt: {problem}")
    expect read_file_bytes("puri.txt") == contents
  })
}

test "a file that can't be read or made is refused" with scenarios {
  with_program(() => {
    write_file("folder/other.txt", "")
    expect run_command("--keep folder") == refusal("folder: it's a folder")
    expect run_command("--keep nowhere/puri.txt")
      == refusal("nowhere/puri.txt: no such file or folder")
  })
}
