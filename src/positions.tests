// Positions and moves for other modules' tests.
import ./game { Action, Game, Move }
import ./pilgrims { groups_each }
import ./road { Post }

pub fn both_at(posts: [Post; groups_each]) -> Game { Game.new(posts, posts) }

pub fn everyone_at(post: Post) -> Game { both_at([post; groups_each]) }

// A move for the steward whose turn it is, by their group of this size.
pub fn move_of(game: Game, hundreds: Int, action: Action) -> Move {
  group = game.groups.find_where(group => group.steward == game.turn and group.hundreds == hundreds)
  Move { group: group else panic("no group has that size"), action }
}

pub fn played(start: Game, moves: [(Int, Action)]) -> Game {
  var game = start
  for (hundreds, action) in moves { game = game.after(move_of(game, hundreds, action)) }
  game
}
