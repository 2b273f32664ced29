// Much of what's printed comes up only in rare games, so this reads the modules themselves.
const sources = embed "../src/"

// A list of words can't judge a joke. It only catches the plainest ways to break rule 7 of
// NOTES.md.
test "the deities aren't named, nobody owns a chariot, and nobody is hurt" {
  var words = ""
  for (name, source) in sources {
    if not name.ends_with(".stet") { continue }
    for byte in source.lower_ascii() {
      words.push_char(if byte.is_letter() { Char(byte) } else { ' ' })
    }
  }

  expect words.contains(" nandighosha") and words.contains(" coconut")

  deities = [
    "jagannath", "balabhadra", "balaram", "subhadra", "sudarshan", "krishna", "deit", "idol",
  ]
  owners = ["your chariot", "his chariot", "my chariot"]
  harms = ["crush", "trampl", "stampede", "injur", "hurt", "kill"]
  expect (deities[..] + owners + harms).filter(word => words.contains(" {word}")) == []
}
