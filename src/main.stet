import cli
import io
import ./history_text
import ./keeping { KeptFile }
import ./search { Skill }
import ./session { Session, is_one_line_longer }

// A Turn at the Rope: give more of your pilgrims a pull than your rival does.
data Options {
  day: u32?,        // play this numbered day, in place of a random one
  rival: Skill?,    // how far ahead he searches, shrewd by default
  keep: cli.File?,  // keep the festival in FILE, and go on from it if it exists
}

Options is cli.Cli { rival as "--rival", keep as "--keep FILE" }

// The command line asked for another festival than the file's, which would have this option.
type Disagreement { option: Text }

// Random days have short numbers, so that they're easy to note down and play again.
const random_days = 9999

fn print_all(lines: [Text]) {
  for line in lines { Console.print(line) }
}

fn complain(problem: Str) -> u8 {
  io.print_error("rope: {problem}")
  2
}

fn main() -> u8 {
  options = cli.read<Options>("rope") catch e { return cli.report(e) }
  file = options.keep else {
    session = new_session(options)
    return converse(session, session.opening(), none)
  }

  keep_festival(options, file) catch e {
    match e {
      io.Error(failure) => complain("can't use {file.text()}: {failure.reason}")
      history_text.Flaw(flaw) => complain("can't use {file.text()}: {flaw.message()}")
      Disagreement(found) => complain("can't use {file.text()}: it's for {found.option}")
    }
  }
}

fn new_session(options: Options) -> Session {
  day = options.day else u32(1 + Random.below(random_days))
  Session.new(day, options.rival else :shrewd)
}

// Goes on from the file, or else makes it. If that fails, nothing has been printed.
fn keep_festival(options: Options, file: cli.File) -> u8 {
  claim if fails { converse never called }

  kept = KeptFile.open(file.path()) else {
    session = new_session(options).kept_as(file.text())
    return converse(
      session,
      session.opening(),
      KeptFile.create(file.path(), history_text.heading(session)),
    )
  }

  session = history_text.replay(kept.contents.utf8_lossy()).kept_as(file.text())
  if options.day is some(day) and day != session.day {
    fail Disagreement { option: "--day {session.day}" }
  }

  if options.rival is some(skill) and skill != session.skill {
    fail Disagreement { option: "--rival {session.skill.name}" }
  }

  converse(session, session.reopening(), kept)
}

fn converse(take session: Session, opening: [Text], take kept: KeptFile?) -> u8 {
  var input = io.stdin()
  print_all(opening)
  while not session.is_over() {
    line = input.read_line() catch e { return io.report(2, "rope: {e}") }
    typed = line else {
      print_all(session.leave())
      break
    }

    answer(edit session, typed.utf8_lossy(), edit kept) catch e {
      return complain("can't save {e.unquoted()}")
    }
  }

  0
}

fn answer(edit session: Session, line: Str, edit kept: KeptFile?) {
  // Whatever the line adds to the history or takes back is saved, and nothing is printed until
  // then.
  claim if succeeds and old kept is not none and session.history != old session.history {
    if session.history.size < old session.history.size {
      KeptFile.remove_last_line returned _
        and session.history == (old session.history)[..old session.history.size - 1]
    } else {
      any KeptFile.add(_, entry) returned _ {
        is_one_line_longer(session.history, old session.history, entry)
      }
    }
  }

  claim before KeptFile.add(_, _) { Console.print never called }
  claim before KeptFile.remove_last_line(_) { Console.print never called }
  claim if fails { Console.print never called }

  // Nothing else is saved or removed.
  claim KeptFile.add.calls.size <= max(session.history.size - old session.history.size, 0)
  claim KeptFile.remove_last_line.calls.size
    <= max(old session.history.size - session.history.size, 0)

  response = session.respond(line)
  if edit kept is some(file) {
    match response.change {
      some(:added(entry)) => file.add(entry)
      some(:removed_last) => file.remove_last_line()
      none => {}
    }
  }

  print_all(response.lines)
}
