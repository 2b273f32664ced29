import ./positions { both_at, everyone_at, played }

fn pins_in(lines: [Text]) -> Int {
  marks = lines.join("").char_list().filter(mark => 0x2800 <= Int(mark) <= 0x28ff)
  marks.sum(mark => Int(u32(Int(mark) - 0x2800).count_ones()))
}

// What each line has in the columns of one post.
fn at_post(lines: [Text], post: Int) -> List<Text> {
  lines.map(line => {
    cells = "{line}{" ".repeat(80)}".char_list()
    cells[1 + 6 * post..7 + 6 * post].filter(mark => mark != ' ').map(mark => "{mark}").join("")
  })
}

test "nothing is hidden, and it fits 80 columns" (
  yours: [Post; 13],
  his: [Post; 13],
  moves: u8,
  seed: u32,
) {
  var game = Game.new(yours, his), rng = random.new(seed)
  for _ in 0..moves % 80 { game.play(rng.choice(game.legal_moves()) else break) }

  lines = picture(game)
  expect lines.all(line => line.char_count() < 80)

  // The key has one pin of its own.
  expect pins_in(lines) - 1 == 2 * 112 - game.score(:you) - game.score(:rival)

  for post in 0..=12 {
    ropes = at_post(lines, post).count(cells => cells.starts_with("~~~~~"))
    expect ropes == game.road.ropes_at(post).size
  }

  far_kerb = lines.find(kerb()) else panic("there's no kerb")
  for group in game.groups.filter(group => group.is_waiting()) {
    side = if group.steward is :you { lines[far_kerb..] } else { lines[..far_kerb] }
    expected = match group.status {
      :waiting(some(:onward)) => "{group.hundreds}00›"
      :waiting(some(:back)) => "‹{group.hundreds}00"
      else => "{group.hundreds}00"
    }

    expect at_post(side, group.post).has(expected)
  }
}

test "each side's pullers stand along the rope, beside what's still needed" {
  game = played(everyone_at(5), [(8, :pull(:taladhwaja)), (3, :pull(:taladhwaja))])
  expect lanes(game)[..5] == [
    `                           ├▹`,
    `                          /┴\               TALADHWAJA`,
    `                         /│││\ ⣀⡀           has 1,100, needs 300 more`,
    `                         ├┴┴┴┤~~~~~~~~~~~~  to roll to post 8`,
    `               ├▹        o o o ⠉⠉⠉⠉`,
  ]
}

test "the longest caption fits when its chariot is halfway along" {
  start = both_at([7, 7, 7, 7, 7, 7, 7, 7, 7, 7, 7, 7, 3])
  game = played(start, [(20, :pull(:darpadalana)), (11, :pull(:darpadalana))])
  expect picture(game).all(line => line.char_count() < 80)
}
