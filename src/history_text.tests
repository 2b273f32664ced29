import random

fn written(session: Session) -> Text {
  "{heading(session)}\n{session.history.map(entry => entry.line()).join("\n")}"
}

// A short form of some line that a player might type, which may well be refused.
fn any_line(edit rng: random.Rng) -> Text {
  size = 100 * (2 + rng.below(19))
  match rng.below(8) {
    0 => ["home", "moves", "help", "dance", "undo"][rng.below(5)]
    1 | 2 => "p {size}"
    3 | 4 => "p {size} {["t", "d", "n"][rng.below(3)]}"
    else => "w {size} {rng.below(13)}"
  }
}

test "wherever a festival stops, its written history brings all of it back" {
  set_time_limit(120s)
  day = each(u32(0), u32(12), u32(58), u32(4294967295))
  var session = Session.new(day, :gentle), rng = random.new(day)
  expect replay(written(session)) == session
  while not session.is_over() {
    before = session
    _ = session.respond(any_line(edit rng))
    if session != before { expect replay(written(session)) == session }
  }

  // Nothing may follow the end.
  for line in ["home", "pull 200", "hint", "undo"] {
    expect replay("{written(session)}\n{line}") fails :not_allowed(number)
      and number == session.history.size + 2
  }
}

test "a move may be spelled in any way that it can be typed, and is entered in full" {
  (newline, ending) = each(("\n", "\n"), ("\n", ""), ("\r\n", "\r\n"), ("\r\n", ""))
  session = replay("day 12 gentle{newline}P 800{newline} w 2,000 post 10{ending}")
  expect written(session) == "day 12 gentle\npull 800 taladhwaja\nwalk 2000 to 10"
}

test "the heading gives the day and the rival" (day: u32, skill: Skill) {
  session = Session.new(day, skill)
  expect replay(heading(session)) == session
}

expect replay("\u{feff} Day  12 GENTLE ") == Session.new(12, :gentle)

expect replay(each("", "\n", "\nday 12 gentle", "pull 800", "12 gentle")) fails :bad_heading
expect replay("day {each("", "-1", "+1", "1,000", "4294967296", "x")} gentle") fails :bad_heading
expect replay("day 12 {each("", "rude", "gentle rival")}") fails :bad_heading

test "the first line that isn't a move allowed at that point is named" {
  line = each("", "road", "moves", "hint", "help", "quit", "home", "p 800", "w 2000 7", "w 2000")
  expect replay("day 12 gentle\np 800\n{line}\n{each("", "dance\n")}") fails :not_allowed(3)
}

test "a line that takes a move back is refused, though it could be typed there" {
  expect replay(
    "day 24 gentle\nwalk 1000 to 2\n{each("undo", "u")}\n{each("", "p 200 d\n")}"
  ) fails :not_allowed(3)
}
