import ./positions { played, random_turns, two_ropes_together }

expect parse(each("walk 1500 to 5", "  W 1,500\t5 ", "Walk 1500 to post 5")) == :order(:walk(15, 5))
expect parse(each("pull 800", "p 800")) == :order(:pull(8, none))
expect parse(each("pull 800 Nandighosha", "p 800 n")) == :order(:pull(8, :nandighosha))
expect parse("pull 800, t") == :order(:pull(8, :taladhwaja))
expect parse("w 1,100, to 8") == :order(:walk(11, 8))
expect parse(each("", " ", "road")) == :road
expect parse(each("undo", "u", " U ")) == :undo
expect parse("undo 2") fails :unknown_command

expect parse(each("dance", "walk", "walk 800", "pull", "quit now")) fails :unknown_command
expect parse("pull {each("8", "850", "1300", "-200", "99999999999999999999")}") fails :unknown_group
expect parse("walk 800 {each("13", "-1", "+2", "x", "99999999999999999999")}") fails :unknown_post
expect parse("pull 800 x") fails :unknown_chariot

// 800 has no thousands, and so no comma. A sign or a zero in front of a size does no harm.
expect parse("pull 0,800") fails :unknown_group
expect parse("pull {each("+", "0")}{each("1100", "1,100")}") == :order(:pull(11, none))

// This is a distance, and not post 1.
expect parse("walk 300 1 post") fails :unknown_command

test "where two ropes lie, the player has to choose" {
  game = played(two_ropes_together(), [(2, :walk(6))])
  expect Order.pull(8, none).as_move(game) fails :which_rope
  expect Order.pull(8, :nandighosha).as_move(game) == Move { group: 6, action: :pull(:nandighosha) }
}

test "every legal move can be typed" (yours: [Post; 13], his: [Post; 13], seed: u32) {
  for (game, move) in random_turns(Game.new(yours, his), seed) {
    if game.turn is :you {
      for line in [spelling(game, move), full_spelling(game, move)] {
        expect parse(line) is :order(order) and order.as_move(game) == move
      }
    }
  }
}

// A move can't always be undone, so a line that could mean something else mustn't be taken for one.
test "of all the ways to arrange an order's words, only these are moves" {
  vocabulary = ["walk", "pull", "800", "to", "post", "5", "n"]
  var lines: List<Text> = [""], orders = List<(Text, Order)>()
  for _ in 0..5 {
    lines = lines.flat_map(start => vocabulary.map(word => "{start} {word}"))
    for line in lines {
      command = parse(line) catch _ { continue }
      if command is :order(order) { orders.push((line.trim(), order)) }
    }
  }

  expect orders == [
    ("pull 800", :pull(8, none)),
    ("walk 800 5", :walk(8, 5)),
    ("pull 800 n", :pull(8, :nandighosha)),
    ("walk 800 to 5", :walk(8, 5)),
    ("walk 800 post 5", :walk(8, 5)),
    ("pull 800 to n", :pull(8, :nandighosha)),
    ("walk 800 to post 5", :walk(8, 5)),
  ]
}

// Puts a comma in front of each of these positions, which are in rising order.
fn with_commas_at(line: Str, places: [Int]) -> Text {
  var typed = "{line}"
  for at in reverse places { typed.insert(at, ",") }
  typed
}

test "wherever one or two commas fall in an order, it's the same order or else it's refused" {
  hundreds = each(group_sizes)
  var orders: List<(Text, Order)> = [
    ("p {hundreds}00", :pull(hundreds, none)),
    ("p {hundreds}00 to ta", :pull(hundreds, :taladhwaja)),
  ]
  for post in 0..=12 {
    orders.push(("w {hundreds}00 {post}", :walk(hundreds, post)))
  }

  orders.push(("w {hundreds}00 to post 0010", :walk(hundreds, 10)))

  size_end = "w {hundreds}00".size
  for (line, order) in orders {
    for first in 0..=line.size {
      var choices: List<List<Int>> = [[first]]
      for second in first..=line.size { choices.push([first, second]) }
      for places in choices {
        typed = with_commas_at(line, places)
        in_size = places.filter(at => "w ".size < at < size_end)
        if in_size != [] and in_size != [size_end - 3] {
          expect parse(typed) fails :unknown_group
        } else if places.any(at => size_end < at < line.size and line[at - 1].is_digit()) {
          expect parse(typed) fails :unknown_post
        } else {
          expect parse(typed) == :order(order)
        }
      }
    }
  }
}
