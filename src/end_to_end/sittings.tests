// What the other tests in this folder share.
import server/scenarios { read_file, run_command }

pub const two_moves = "day 12 gentle\npull 800 taladhwaja\nwalk 2000 to 10\n"

// Each is a shell command, and then all that it printed. They hold the answers that the owner gave
// in the tickets' cases. renew.sh, beside them, says how to renew them or add one.
const transcripts = embed "../../test/transcripts/"

// Puts each of these on a line of its own. They're separated by semicolons or line breaks.
pub fn one_per_line(entries: Str) -> Text { entries.replace("; ", "\n") + "\n" }

// Runs a sitting that has to end well and print just what its transcript has. Returns what it
// printed.
pub fn run_recorded(name: Str, arguments: Str, input: Str, kept: Str = "puri.txt") -> Text {
  setup = if read_file(kept) is some(contents) { "{printing(contents)} > '{kept}'; " } else { "" }
  played = run_command(arguments, input: input)
  expect played.exit_code == 0
  expect transcript(name) == "{setup}{printing(input)} | rope {arguments}\n{played.stdout}"
  played.stdout
}

fn transcript(name: Str) -> Text {
  (_, contents) = transcripts.first_where(((file, _)) => file == "{name}.txt")
    else return "There's no {name}.txt yet."
  contents.utf8_lossy()
}

fn printing(text: Str) -> Text { "printf '{text.replace("\n", `\n`).replace("\r", `\r`)}'" }
