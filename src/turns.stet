// The stewards take turns, and each is in charge of only their own pilgrims.
part of game

// The turn passes, unless the other steward has nobody left to move.
pub proof fn stewards_take_turns(game: Game, move: Move) {
  require game.refusal(move) is none

  spec next = game.after(move)

  claim (next.turn != game.turn)
    == next.groups.any(group => group.steward != game.turn and group.status is :waiting(_))
}

pub proof fn nobody_moves_the_others_groups(game: Game, move: Move, id: GroupId) {
  require game.groups[id].steward != game.turn

  claim if move.group == id { game.refusal(move) == :not_your_turn }

  // Nor can a move of one's own walk them anywhere, or get them to take a rope.
  claim if game.refusal(move) is none {
    game.after(move).groups[id].post == game.groups[id].post
      and (game.after(move).groups[id].status is :waiting(_))
        == (game.groups[id].status is :waiting(_))
  }
}
