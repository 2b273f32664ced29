import ./positions { both_at, everyone_at, played, random_turns }

fn pins_in(lines: [Text]) -> Int {
  marks = lines.join("").char_list().filter(mark => 0x2800 <= Int(mark) <= 0x28ff)
  marks.sum(mark => Int(u32(Int(mark) - 0x2800).count_ones()))
}

// What each line has in the columns of one post.
fn at_post(lines: [Text], post: Int) -> List<Text> {
  lines.map(line => {
    cells = "{line}{" ".repeat(80)}".char_list()
    cells[1 + 6 * post..7 + 6 * post].filter(mark => mark != ' ').map(mark => "{mark}").join("")
  })
}

fn after_random_moves(start: Game, moves: u8, seed: u32) -> Game {
  var game = start
  for (_, move) in random_turns(start, seed).first_items(moves % 80) { game.play(move) }
  game
}

test "nothing is hidden, and it fits 80 columns" (
  yours: [Post; 13],
  his: [Post; 13],
  moves: u8,
  seed: u32,
) {
  game = after_random_moves(Game.new(yours, his), moves, seed)
  lines = picture(game, :out)
  expect lines.all(line => line.char_count() < 80)

  // The key has one pin of its own.
  expect pins_in(lines) - 1 == 2 * 112 - game.score(:you) - game.score(:rival)

  for post in 0..=12 {
    ropes = at_post(lines, post).count(cells => cells.starts_with("~~~~~"))
    expect ropes == game.road.ropes_at(post).size
  }

  far_kerb = lines.find(kerb()) else panic("there's no kerb")
  for group in game.groups.filter(group => group.is_waiting()) {
    side = if group.steward is :you { lines[far_kerb..] } else { lines[..far_kerb] }
    expected = match group.status {
      :waiting(some(:onward)) => "{group.hundreds}00›"
      :waiting(some(:back)) => "‹{group.hundreds}00"
      else => "{group.hundreds}00"
    }

    expect at_post(side, group.post).has(expected)
  }
}

test "each steward's score is beside their own name" {
  game = played(everyone_at(5), [(9, :pull(:taladhwaja)), (20, :pull(:taladhwaja))])
  expect picture(game, :out)[0].ends_with("Turns given: you 900, Madhab Babu 2,000")
}

test "the scores, crowds and chariots that it shows are the game's own" (
  yours: [Post; 13],
  his: [Post; 13],
  moves: u8,
  seed: u32,
) {
  game = after_random_moves(Game.new(yours, his), moves, seed)
  lines = picture(game, :out)
  scores = "you {100 * game.score(:you)} Madhab Babu {100 * game.score(:rival)}"
  expect lines[0].replace(",", "").ends_with("Turns given: {scores}")

  far_kerb = lines.find(kerb()) else panic("there's no kerb")
  near_kerb = lines.find_last_where(line => line == kerb()) else panic("there's no kerb")
  expect_crowds(lines[1..far_kerb], game, :rival)
  expect_crowds(lines[near_kerb + 1..lines.size - 3], game, :you)
  for lane, chariot in Chariot.all {
    expect_lane(lines[far_kerb + 1 + 4 * lane..][..5], game, chariot)
  }
}

// One side of the road has that steward's waiting groups, each at its post, and nobody else.
fn expect_crowds(side: [Text], game: Game, steward: Steward) {
  waiting = game.groups.filter(group => group.steward == steward and group.is_waiting())
  expect side.sum(line => line.words().list().count(word => word.contains("00"))) == waiting.size
  for post in 0..=12 {
    here = waiting.filter(group => group.post == post)
    expect pins_in(at_post(side, post)) == here.sum(group => Int(group.hundreds))
  }
}

fn expect_lane(lane: [Text], game: Game, chariot: Chariot) {
  [_, name_row, his_row, deck_row, your_row] = lane else panic("a lane has five rows")
  post = game.road.post(chariot)
  expect name_row.contains(chariot.name.upper_ascii())
  expect at_post([deck_row], post)[0].starts_with("├┴┴┴┤")
  if post == 12 {
    expect his_row.contains("has arrived") and not deck_row.contains("~")
    return
  }

  pulling = game.groups.filter(group => group.holds(chariot))
  for (row, steward) in [(his_row, Steward.rival), (your_row, Steward.you)] {
    own = pulling.filter(group => group.steward == steward)
    expect pins_in([row]) == own.sum(group => Int(group.hundreds))
  }

  has = 100 * pulling.sum(group => Int(group.hundreds))
  needs = 100 * chariot.wheels - has
  expect his_row.replace(",", "")
    .contains(if has == 0 { "needs {needs}" } else { "has {has} needs {needs} more" })
  expect deck_row.contains("to roll to post {min(post + 4, 12)}")
}

test "each side's pullers stand along the rope, beside what's still needed" {
  game = played(everyone_at(5), [(8, :pull(:taladhwaja)), (3, :pull(:taladhwaja))])
  expect lanes(game)[..5] == [
    `                           ├▹`,
    `                          /┴\               TALADHWAJA`,
    `                         /│││\ ⣀⡀           has 1,100, needs 300 more`,
    `                         ├┴┴┴┤~~~~~~~~~~~~  to roll to post 8`,
    `               ├▹        o o o ⠉⠉⠉⠉`,
  ]
}

test "the longest caption fits when its chariot is halfway along" {
  start = both_at([7, 7, 7, 7, 7, 7, 7, 7, 7, 7, 7, 7, 3])
  game = played(start, [(20, :pull(:darpadalana)), (11, :pull(:darpadalana))])
  expect picture(game, :out).all(line => line.char_count() < 80)
}

test "going home, the picture differs only in its totals and the names of the road's ends" {
  first = played(everyone_at(5), [(9, :pull(:taladhwaja)), (20, :pull(:taladhwaja))])
  game = played(everyone_at(5), [(12, :pull(:taladhwaja)), (3, :pull(:taladhwaja))])
  var expected = picture(game, :out)
  expect expected[1] == ""
  expected[1] = "Both journeys: you 2,100, Madhab Babu 2,300".pad_start(79)
  expected[expected.size - 3] = " ‹ Gundicha Temple{" ".repeat(50)}Lion Gate ›"
  expect picture(game, :home(first)) == expected
}
