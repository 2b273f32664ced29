import cli
import io
import ./search { Skill }
import ./session { Session }

// A Turn at the Rope: give more of your pilgrims a pull than your rival does.
data Options {
  day: u32?,               // play this numbered day, in place of a random one
  rival: Skill = :shrewd,  // how far ahead he searches
}

Options is cli.Cli { rival as "--rival" }

// Random days have short numbers, so that they're easy to note down and play again.
const random_days = 9999

fn print_all(lines: [Text]) {
  for line in lines { Console.print(line) }
}

fn main() -> u8 {
  options = cli.read<Options>("rope") catch e { return cli.report(e) }
  day = options.day else u32(1 + Random.below(random_days))
  var session = Session.new(day, options.rival), input = io.stdin()
  print_all(session.opening())
  while not session.is_over() {
    line = input.read_line() catch e { return io.report(2, "rope: {e}") }
    print_all(
      if line is some(typed) { session.respond(typed.utf8_lossy()) } else { session.leave() }
    )
  }

  0
}
