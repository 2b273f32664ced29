// A sheet of paper to draw on, in characters that are all one column wide. It grows as it's used.

pub type Sheet { rows: List<List<Char>> }

pub fn Sheet.new() -> Sheet { Sheet { rows: [] } }

// Spaces are see-through, so whatever is drawn later stands in front without rubbing out the rest.
pub fn Sheet.draw(edit self, row: Size, column: Size, text: Str) {
  @rows.grow_to(row + 1, [])
  edit cells = @rows[row]
  for offset, mark in text.char_list() {
    if mark == ' ' { continue }
    cells.grow_to(column + offset + 1, ' ')
    cells[column + offset] = mark
  }
}

pub fn Sheet.lines(self) -> List<Text> { @rows.map(cells => cells.map(mark => "{mark}").join("")) }

test "later marks stand in front, and no line ends in spaces" {
  var sheet = Sheet.new()
  sheet.draw(1, 2, "─────")
  sheet.draw(1, 3, "o o    ")
  expect sheet.lines() == ["", "  ─o─o─"]
}
