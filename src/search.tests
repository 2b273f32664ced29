import random
import tasks
import ./festival { Journey }
import ./game { Action }
import ./positions { both_at, everyone_at, move_of, played, random_move, random_turns }
import ./setup { deal }

// A search that skips nothing.
fn minimax(game: Game, steward: Steward, depth: Int) -> Int {
  if depth <= 0 or game.is_over() { return outlook(game, steward) }
  values = game.legal_moves().map(move => minimax_after(game, move, steward, depth))
  (if game.turn == steward { values.max() } else { values.min() }) else panic("there's no move")
}

fn minimax_after(game: Game, move: Move, steward: Steward, depth: Int) -> Int {
  next = game.after(move)
  is_other_skipped = not next.groups.any(group => group.steward != game.turn and group.is_waiting())
  minimax(next, steward, depth - if is_other_skipped { 2 } else { 1 })
}

test "skipping moves never costs him the best one" {
  day = each(u32(1), 2, 3)
  for (game, _) in random_turns(deal(day), day) {
    best = best_move(game, 3) else panic("there's no move")
    if game.legal_moves().size <= 20 {
      expect minimax_after(game, best, game.turn, 3) == minimax(game, game.turn, 3)
    }
  }
}

// The same day and moves must always get the same replies, so this can never change.
test "of equally good moves, he takes the one that looks best at once, and then the first listed" {
  set_time_limit(120s)
  (depth, most_moves) = each((2, 60), (4, 10), (6, 5))
  var compared = 0
  for day in 0..30 {
    for (game, played_there) in random_turns(deal(u32(day)), day) {
      next = game.after(played_there)
      if max(game.legal_moves().size, next.legal_moves().size) <= most_moves {
        ranked = game.legal_moves().sorted_by(
          move => (
            -minimax_after(game, move, game.turn, depth),
            -outlook(game.after(move), game.turn),
          )
        )
        expect best_move(game, depth) == ranked[0]
        compared += 1
      }
    }
  }

  expect compared >= 10
}

test "even when he's gentle, he beats a steward who moves at random" {
  day = each(0..10)
  var game = deal(u32(day)), rng = random.new(day)
  while best_move(game, Skill.gentle.depth) is some(best) {
    game = game.after(if game.turn is :rival { best } else { random_move(game, edit rng) })
  }

  expect game.is_over() and Journey.out.leader(game) == :rival
}

test "he rates a group by how many walks it is from a rope" {
  // The ropes lie along posts 5 to 8, since Taladhwaja has arrived.
  road = Road { posts: [12, 6, 4] }
  (hundreds, post, sixteenths) =
    each((20, 5, 10), (20, 8, 10), (20, 4, 7), (20, 9, 7), (20, 12, 4), (6, 12, 6), (2, 11, 7))
  expect chance(road, Group { steward: :you, hundreds, post, status: :waiting(none) }) == sixteenths
}

test "he sets a chariot off early when your biggest crowd reaches its ropes" {
  start = both_at([5, 5, 0, 0, 5, 0, 0, 0, 0, 12, 12, 12, 7])
  game = played(start, [(6, :pull(:taladhwaja)), (6, :pull(:taladhwaja)), (20, :walk(6))])
  expect best_move(game, each(Skill.gentle, Skill.shrewd).depth)?.action == :pull(:taladhwaja)
}

// One steward hurries to the ropes while the other only strolls. These are the positions from when
// the first is down to one group, until the other is left to move alone.
fn as_one_runs_out(day: u32, hurried: Steward, edit rng: random.Rng) -> List<Game> {
  var game = deal(day), found = List<Game>()
  while best_move(game, 2) is some(best) {
    waiting = game.groups.count(group => group.steward == hurried and group.is_waiting())
    if waiting <= 1 { found.push(game) }
    if waiting == 0 { break }

    walks = game.legal_moves().filter(move => move.action is :walk(_))
    game = game.after(if game.turn == hurried { best } else { rng.choice(walks) else best })
  }

  found
}

test "he answers promptly, whichever steward runs out of groups first" (day: u32, seed: u32) {
  set_time_limit(120s)
  var rng = random.new(seed)
  for game in as_one_runs_out(day, each(Steward.all), edit rng) {
    limits = tasks.Limits { cpu: :total(5s) }
    expect tasks.isolated(limits, () => best_move(game, Skill.masterly.depth)) is not none
  }
}

// The player's turn in games where the moves that look best at once turn out to be poor ones. It
// took several hundred games to find these.
const traps: List<(u32, List<(Int, Action)>)> = [
  (
    54,
    [
      (9, :walk(9)),
      (8, :pull(:darpadalana)),
      (6, :walk(3)),
      (20, :walk(7)),
      (3, :walk(5)),
      (20, :walk(6)),
      (11, :walk(8)),
      (20, :pull(:taladhwaja)),
      (3, :walk(7)),
      (15, :pull(:taladhwaja)),
      (11, :walk(7)),
      (6, :pull(:nandighosha)),
    ],
  ),
  (
    58,
    [
      (5, :walk(4)),
      (20, :walk(6)),
      (3, :walk(5)),
      (10, :pull(:darpadalana)),
      (6, :walk(8)),
      (20, :pull(:taladhwaja)),
      (8, :walk(3)),
      (15, :pull(:taladhwaja)),
    ],
  ),
]

type MoveIndex = Int where 0 <= it < 50

test "he answers promptly where first looks mislead, whatever the player does" (at: MoveIndex) {
  set_time_limit(120s)
  (day, moves) = each(traps)
  game = played(deal(day), moves)
  expect game.legal_moves().size <= 50
  move = game.legal_moves().get(at) else return
  next = game.after(move)
  limits = tasks.Limits { cpu: :total(5s) }
  expect tasks.isolated(limits, () => best_move(next, Skill.masterly.depth)) is not none
}
