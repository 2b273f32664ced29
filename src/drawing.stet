// The road as an architect's model: thin lines, a scale bar, and a pin for each hundred pilgrims.
import random
import ./festival { Journey }
import ./game { Game }
import ./names { headcount, typed_size }
import ./pilgrims { Group, Steward, share }
import ./road { Chariot, Post, last_post, metres_per_post, rope_length }
import ./sheet { Sheet }

// What stands at a post is five columns wide, with one more between posts.
const plot_width = 5
const post_width = plot_width + 1
pub const page_width = (last_post + 1) * post_width + 1

const chariot_picture = [
  `  ├▹ `,  // flag
  ` /┴\ `,
  `/│││\`,  // canopy
  `├┴┴┴┤`,  // deck
  `o o o`,  // wheels
]

// Each chariot's flag shares a row with the wheels of the one behind it.
const lane_height = 4
const rope_row = 3

// Pins are the dots of Braille characters, each of which has a bit for each of its eight.
const no_pins = 0x2800
const pins_per_cell = 8
const pins_per_row = 35

pub fn picture(game: Game, journey: Journey) -> List<Text> {
  var lines: List<Text> = [
    spread("THE GRAND ROAD, PURI", tally("Turns given", steward => game.score(steward))),
    totals(game, journey),
  ]
  lines += crowds(game, :rival).reversed()
  lines.push(kerb())
  lines += lanes(game)
  lines.push(kerb())
  lines += crowds(game, :you)
  lines + scale_bar(journey)
}

fn totals(game: Game, journey: Journey) -> Text {
  if journey is :out { return "" }
  spread("", tally("Both journeys", steward => journey.total(game, steward)))
}

fn tally(heading: Str, count: fn(Steward) -> Int) -> Text {
  "{heading}: you {headcount(count(:you))}, {names.rival} {headcount(count(:rival))}"
}

fn spread(left: Str, right: Str) -> Text {
  " {left}{right.pad_start(page_width - 1 - left.char_count())}"
}

fn column_of(post: Post) -> Int { 1 + post * post_width }

fn kerb() -> Text {
  " "
    + List
      .filled_by(last_post + 1, post => if post < 10 { "─ {post} ─" } else { "─ {post}─" })
      .join("─")
}

fn scale_bar(journey: Journey) -> List<Text> {
  (start, end) = names.road_ends(journey)
  [
    spread("‹ {start}", "{end} ›"),
    spread("  ├─────┼─────┼─────┼─────┤", "⠂ is 100 pilgrims: his above, yours below"),
    spread(
      "  0    {metres_per_post}   {2 * metres_per_post}       {(4 * metres_per_post).with_commas()} m",
      "‹ › can't turn round until a chariot rolls",
    ),
  ]
}

fn lanes(game: Game) -> List<Text> {
  var sheet = Sheet.new()
  for lane, chariot in Chariot.all {
    top = lane * lane_height
    left = column_of(game.road.post(chariot))
    for row, line in chariot_picture { sheet.draw(top + row, left, line) }

    rope_width = rope_length * post_width
    if not game.road.has_arrived(chariot) {
      front = left + plot_width
      sheet.draw(top + rope_row - 1, front + 1, pullers(game, chariot, :rival))
      sheet.draw(top + rope_row, front, "~".repeat(rope_width))
      sheet.draw(top + rope_row + 1, front + 1, pullers(game, chariot, :you))
    }

    // The caption goes beyond the ropes while there's room, and then behind the chariot.
    for row, line in caption(game, chariot) {
      column = if game.road.post(chariot) < last_post / 2 {
        left + post_width + rope_width + 1
      } else {
        left - 2 - line.char_count()
      }

      sheet.draw(top + 1 + row, column, line)
    }
  }

  sheet.lines()
}

fn caption(game: Game, chariot: Chariot) -> List<Text> {
  title = chariot.title.upper_ascii()
  if game.road.has_arrived(chariot) { return [title, "has arrived"] }

  hands = game.hands(chariot)
  needs = headcount(chariot.wheels - hands)
  [
    title,
    if hands == 0 { "needs {needs}" } else { "has {headcount(hands)}, needs {needs} more" },
    "to roll to post {game.road.next_stop(chariot)}",
  ]
}

// One steward's pilgrims in a file along their own side of the rope.
fn pullers(game: Game, chariot: Chariot, steward: Steward) -> Text {
  pins = share(game.groups.filter(group => group.holds(chariot)), steward)
  (pair, single) = if steward is :you { ("⠉", "⠁") } else { ("⣀", "⡀") }
  pair.repeat(pins / 2) + single.repeat(pins % 2)
}

// One steward's waiting groups, in rows from the kerb outward: first the pins, and then the sizes.
fn crowds(game: Game, steward: Steward) -> List<Text> {
  var pins = Sheet.new(), labels = Sheet.new()
  for post in 0..=last_post {
    here = game.groups.filter(
      group => group.steward == steward and group.is_waiting() and group.post == post
    )
    for row, group in here.reversed() { labels.draw(row, column_of(post) - 1, label(group)) }
    count = share(here, steward)
    for placed in 0..count by pins_per_row {
      var rng = pin_pattern(steward, post, placed)
      pins.draw(
        placed / pins_per_row,
        column_of(post),
        scatter(min(count - placed, pins_per_row), edit rng),
      )
    }
  }

  pins.lines() + labels.lines()
}

// This only makes a crowd look like a crowd, and isn't luck. The seed is fixed by where the pins
// go, so the same crowd in the same place is always drawn alike, and no move depends on it.
fn pin_pattern(steward: Steward, post: Post, placed: Int) -> random.Rng uses nothing {
  random.stream(Int(steward), post + placed)
}

// The size has no comma, so that there's room for the arrow.
fn label(group: Group) -> Text {
  size = typed_size(group.hundreds)
  before = if group.status == :waiting(:back) { "‹" } else { "" }
  after = if group.status == :waiting(:onward) { "›" } else { "" }
  " " + "{before}{size}".pad_start(plot_width - 1) + after
}

// A small party huddles at its post, and a large crowd spreads over the whole plot.
fn scatter(count: Size, edit rng: random.Rng) -> Text {
  width = min((2 * count).ceil_div(pins_per_cell), plot_width)
  margin = (plot_width - width) / 2
  var cells = [0; plot_width]
  for spot in rng.sample(List.filled_by(width * pins_per_cell, spot => spot), count) {
    cells[margin + spot / pins_per_cell] |= 1 << (spot % pins_per_cell)
  }

  cells.map(dots => if dots == 0 { " " } else { "{braille(dots)}" }).join("")
}

fn braille(dots: Int) -> Char {
  Char.of(u32(no_pins + dots)) else panic("a cell has eight dots")
}
