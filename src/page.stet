// Lays words out as lines that are no wider than the picture of the road.
import unicode/wrapping
import ./drawing
import ./names

pub fn wrapped(text: Str, width: Int = drawing.page_width) -> List<Text> {
  wrapping.at_spaces(text, F64(width), word => F64(word.char_count()))
}

pub fn spoken(words: Str) -> List<Text> {
  indent = "    "
  wrapped("{names.rival}: \"{words}\"", drawing.page_width - indent.size).map(line => indent + line)
}

pub fn verbatim(text: Str) -> List<Text> { text.lines().map(line => "{line}") }

// Puts a blank line before each.
pub fn paragraphs(parts: [List<Text>]) -> List<Text> {
  var lines = List<Text>()
  for part in parts {
    lines.push("")
    lines.extend(part)
  }

  lines
}
