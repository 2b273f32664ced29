// Positions and moves for other modules' tests.
import random
import ./game { Action, Game, Move }
import ./pilgrims { groups_each }
import ./road { Post }

pub fn both_at(posts: [Post; groups_each]) -> Game { Game.new(posts, posts) }

pub fn everyone_at(post: Post) -> Game { both_at([post; groups_each]) }

// Your 2,000 have rolled Nandighosha level with Taladhwaja, so the ropes of both lie at post 5. All
// your other groups are there, as are all of his but his 2,000, and it's his move.
pub fn two_ropes_together() -> Game {
  played(both_at([5, 5, 5, 5, 5, 5, 5, 5, 5, 5, 5, 5, 1]), [(20, :pull(:nandighosha))])
}

// A move for the steward whose turn it is, by their group of this size.
pub fn move_of(game: Game, hundreds: Int, action: Action) -> Move {
  group = game.groups.find_where(group => group.steward == game.turn and group.hundreds == hundreds)
  Move { group: group else panic("no group has that size"), action }
}

pub fn played(start: Game, moves: [(Int, Action)]) -> Game {
  var game = start
  for (hundreds, action) in moves { game = game.after(move_of(game, hundreds, action)) }
  game
}

pub fn random_move(game: Game, edit rng: random.Rng) -> Move {
  rng.choice(game.legal_moves()) else panic("there's no move")
}

// Each position of a game that both stewards play out at random, with the move that was made there.
pub fn random_turns(start: Game, seed: Int) -> List<(Game, Move)> {
  var game = start, rng = random.new(seed), turns = List<(Game, Move)>()
  while not game.is_over() {
    move = random_move(game, edit rng)
    turns.push((game, move))
    game.play(move)
  }

  turns
}
