// The player's history in writing: a heading with the day and the rival, and then a line for each
// of the player's moves, and for `home`. Nothing else is left to luck, so playing those lines again
// brings back all the rest.
import ./search { Skill }
import ./session { Session }

pub type Flaw = bad_heading | not_allowed(line_number: Int)

pub fn Flaw.message(self) -> Text {
  match self {
    :bad_heading => "line 1 should give the day and the rival, as in 'day 12 gentle'"
    :not_allowed(line_number) => "line {line_number} isn't a move or 'home' that's allowed there"
  }
}

pub fn heading(session: Session) -> Text { "day {session.day} {session.skill.name}" }

// Each line goes the same way as one that's typed, and has to add an entry, which `undo` doesn't.
pub fn replay(text: Str) -> Session uses nothing {
  // No line is skipped.
  claim if succeeds { result.history.size == text.lines().size - 1 }

  lines = text.lines()
  first = lines.first() else fail Flaw.bad_heading
  var session = from_heading(first) else fail Flaw.bad_heading
  for index, line in lines[1..] {
    if session.is_over() or session.respond(line).change is not some(:added(_)) {
      fail Flaw.not_allowed(index + 2)
    }
  }

  session
}

fn from_heading(line: Str) -> Session? {
  plain = line.lower_ascii()
  ["day", digits, rival] = plain.words().list() else return none
  Session.new(try u32.of(try digits.parse_digits(10)), try Skill.from_name(rival))
}
