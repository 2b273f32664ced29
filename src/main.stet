import cli
import ./drawing
import ./setup

// A Turn at the Rope: give more of your pilgrims a pull than your rival does.
data Options {
  day: u32?,  // play this numbered day, in place of a random one
}

Options is cli.Cli

// Random days have short numbers, so that they're easy to note down and play again.
const random_days = 9999

fn main() -> u8 {
  options = cli.read<Options>("rope") catch e { return cli.report(e) }
  day = options.day else u32(1 + Random.below(random_days))
  for line in drawing.picture(setup.deal(day)) { Console.print(line) }
  0
}
