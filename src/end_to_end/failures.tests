// What happens to a kept festival when a save fails, the program is killed, the power is cut or two
// sittings share the file.
import tasks
import server/scenarios {
  becomes_true, main_host, read_file, remove_file, run_command, start_command, write_file,
}
import ../main { with_program }
import ./sittings { two_moves }

// All that a sitting printed after its first prompt.
fn after_opening(output: Str) -> Str {
  rest = output.cut_text("\nYour move. ").1 else panic("there's no prompt")
  rest.cut('\n').1 else panic("the prompt doesn't end")
}

test "a save that fails ends the sitting, with no news and nothing overwritten" with scenarios {
  meanwhile = each("filled", "edited", "removed")
  typed = each("walk 1100 to 8\n", "undo\n")
  with_program(() => {
    write_file("puri.txt", two_moves)
    sitting = start_command("--keep puri.txt")
    expect becomes_true(1s, () => sitting.stdout().contains("Your move."))
    match meanwhile {
      "filled" => main_host().edit_disk(disk => { disk.free_bytes = 0 })
      "edited" => write_file("puri.txt", two_moves + "pull 300\n")
      else => remove_file("puri.txt")
    }

    (shown, contents) = (sitting.stdout(), read_file("puri.txt"))
    sitting.type_text(typed)
    expect sitting.wait_for_exit(1s) == 2
    expect sitting.stderr().starts_with("rope: can't save puri.txt: ")
    expect sitting.stdout() == shown and read_file("puri.txt") == contents
  })
}

test "however a sitting stops, no move that was told is lost, and play goes on the same"
    with scenarios {
  set_time_limit(120s)
  arguments = "--day 12 --rival gentle --keep puri.txt"
  moves = ["p 800\n", "w 2000 10\n"]
  with_program(() => {
    unbroken = run_command(arguments, input: moves.join(""))
    remove_file("puri.txt")

    first = simulate(() => run_command(arguments, input: moves.join("")))
    saved = if read_file("puri.txt") is some(contents) { contents.lines().size - 1 } else { 0 }
    expect saved >= ["Your 800 from", "Your 2,000 from"].count(news => first.stdout.contains(news))
    expect unbroken.stdout.starts_with(first.stdout)

    second = run_command(arguments, input: moves[saved..].join(""))
    expect second.exit_code == 0 and unbroken.stdout.ends_with(after_opening(second.stdout))

    // If the last save was cut short, its move was never told, and a power cut may yet undo it.
    is_untold = saved == 2 and not first.stdout.contains("Your 2,000 from")
    is_undone = read_file("puri.txt") == "day 12 gentle\npull 800 taladhwaja\n"
    expect read_file("puri.txt") == two_moves or (is_untold and is_undone)
  })
}

test "of two sittings at once, neither loses a move that the other told" with scenarios {
  set_time_limit(120s)
  is_new = each(true, false)
  moves = [("pull 800 taladhwaja\n", "Your 800 from"), ("walk 2000 to 10\n", "Your 2,000 from")]
  with_program(() => {
    if not is_new { write_file("puri.txt", "day 12 gentle\n") }
    sittings = simulate(only: [], () => tasks.map_index(2, index => {
      run_command("--day 12 --rival gentle --keep puri.txt", input: moves[index].0)
    }))

    contents = read_file("puri.txt") else panic("there's no file")
    expect sittings.any(sitting => sitting.exit_code == 0)
    for index, (entry, news) in moves {
      is_told = sittings[index].stdout.contains(news)
      expect contents.contains(entry) == is_told
      expect sittings[index].exit_code == if is_told { 0 } else { 2 }
    }
  })
}

test "however a sitting stops, a move that was told to be taken back stays gone, and no other goes"
    with scenarios {
  set_time_limit(120s)
  slips = "day 24 gentle\nw 1000 2\nP 200 d\nw 2,000 10\n"
  typed = ["undo\n", "undo\n", "w 2000 10\n"]
  files = [
    slips,
    "day 24 gentle\nw 1000 2\nP 200 d\n",
    "day 24 gentle\nw 1000 2\n",
    "day 24 gentle\nw 1000 2\nwalk 2000 to 10\n",
  ]
  with_program(() => {
    write_file("puri.txt", slips)
    unbroken = run_command("--keep puri.txt", input: typed.join(""))
    write_file("puri.txt", slips)

    first = simulate(() => run_command("--keep puri.txt", input: typed.join("")))
    expect unbroken.stdout.starts_with(first.stdout)

    // The file has all that was told, and at most the one line whose answer was still to come.
    told = first.stdout.count("You take back") + first.stdout.count("Your 2,000 from")
    saved = files.find_where(file => read_file("puri.txt") == file) else panic("a stray file")
    expect saved == told or (saved == told + 1 and first.exit_code != 0)

    second = run_command("--keep puri.txt", input: typed[saved..].join(""))
    expect second.exit_code == 0 and unbroken.stdout.ends_with(after_opening(second.stdout))
  })
}

test "if one sitting takes a move back as another plays, the file has just what was told"
    with scenarios {
  set_time_limit(120s)
  other = each("undo\n", "w 1100 8\n")
  with_program(() => {
    write_file("puri.txt", two_moves)
    sittings = simulate(only: [], () => tasks.map_index(2, index => {
      run_command("--keep puri.txt", input: if index == 0 { "undo\n" } else { other })
    }))

    contents = read_file("puri.txt") else panic("there's no file")
    told = sittings.map(sitting => sitting.stdout).join("")
    expect sittings.any(sitting => sitting.exit_code == 0)
    for entry in ["pull 800 taladhwaja", "walk 2000 to 10", "walk 1100 to 8"] {
      is_played = two_moves.contains(entry) or told.contains("Your 1,100 from")
      expect contents.contains(entry) == (is_played and not told.contains("take back '{entry}'"))
    }
  })
}
