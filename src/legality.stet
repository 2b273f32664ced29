// Exactly which moves are allowed. The distances are written out as README.md gives them, and not
// taken from the constants and helpers that the rules use, so that a slip in one of those shows.
part of game

pub proof fn a_pull_needs_a_rope_in_reach(game: Game, id: GroupId, chariot: Chariot) {
  claim (game.refusal(Move { group: id, action: :pull(chariot) }) is none)
    == (may_move(game, id) and rope_lies_at(game, chariot, game.groups[id].post))
}

spec fn may_move(game: Game, id: GroupId) -> Bool {
  game.groups[id].steward == game.turn and game.groups[id].status is :waiting(_)
}

spec fn rope_lies_at(game: Game, chariot: Chariot, post: Int) -> Bool {
  post <= 12 and (post == game.road.post(chariot) + 1 or post == game.road.post(chariot) + 2)
}
