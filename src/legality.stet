// Exactly which moves are allowed. The distances are written out as README.md gives them, and not
// taken from the constants and helpers that the rules use, so that a slip in one of those shows.
part of game

pub proof fn a_pull_needs_a_rope_in_reach(game: Game, id: GroupId, chariot: Chariot) {
  claim (game.refusal(Move { group: id, action: :pull(chariot) }) is none)
    == (may_move(game, id) and rope_lies_at(game, chariot, game.groups[id].post))
}

pub proof fn a_walk_is_short_and_toward_a_rope(game: Game, id: GroupId, to: Post) {
  spec group = game.groups[id]
  spec is_in_range = 1 <= (to - group.post).abs() <= stride(100 * group.hundreds)
  spec goes_on = to > group.post and group.status != :waiting(:back) and has_rope_in(game, to, 12)
  spec goes_back =
    to < group.post and group.status != :waiting(:onward) and has_rope_in(game, 0, to)

  claim (game.refusal(Move { group: id, action: :walk(to) }) is none)
    == (may_move(game, id) and is_in_range and (goes_on or goes_back))
}

// A group has its way chosen by walking, and only a roll frees it to turn round.
pub proof fn only_a_roll_frees_a_group_to_turn(game: Game, move: Move, id: GroupId) {
  require game.refusal(move) is none

  spec before = game.groups[id]
  spec after = game.after(move).groups[id]

  claim if id == move.group and move.action is :walk(to) {
    after.post == to and after.status == :waiting(if to > before.post { :onward } else { :back })
  }

  claim if id == move.group and move.action is :pull(_) { after.post == before.post }
  claim if id != move.group and before.status is :waiting(_) {
    if any chariot: Chariot { fills(game, move, chariot) } {
      after.status == :waiting(none)
    } else {
      after.status == before.status
    }
  }
}

spec fn may_move(game: Game, id: GroupId) -> Bool {
  game.groups[id].steward == game.turn and game.groups[id].status is :waiting(_)
}

spec fn rope_lies_at(game: Game, chariot: Chariot, post: Int) -> Bool {
  post <= 12 and (post == game.road.post(chariot) + 1 or post == game.road.post(chariot) + 2)
}

spec fn has_rope_in(game: Game, first: Int, last: Int) -> Bool {
  any chariot: Chariot {
    [1, 2].any(ahead => {
      post = game.road.post(chariot) + ahead
      first <= post <= last and rope_lies_at(game, chariot, post)
    })
  }
}

spec fn stride(pilgrims: Int) -> Int {
  if pilgrims <= 500 { 3 } else if pilgrims <= 1000 { 2 } else { 1 }
}
