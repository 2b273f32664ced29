// What a player can rely on, for every position and every legal move.
part of game

// Each steward has the same thirteen groups, nobody has done anything yet, and `first` is to move.
pub spec fn is_fresh_start(game: Game, first: Steward) -> Bool {
  sizes = [200, 300, 400, 500, 600, 700, 800, 900, 1000, 1100, 1200, 1500, 2000]
  game.groups.size == 26
    and game.turn == first
    and game.road.posts == [4, 2, 0]
    and every id in 0..26 {
      game.groups[id].steward == (if id < 13 { Steward.you } else { Steward.rival })
        and 100 * game.groups[id].hundreds == sizes[id % 13]
        and game.groups[id].status == :waiting(none)
    }
}

// A chariot rolls to its next stop exactly when this move brings its hands up to its wheels.
pub proof fn rolls_exactly_when_enough_pull(game: Game, move: Move, chariot: Chariot) {
  require game.refusal(move) is none

  claim game.after(move).road.post(chariot)
    == if fills(game, move, chariot) {
      min(game.road.post(chariot) + 4, 12)
    } else {
      game.road.post(chariot)
    }

  claim game.after(move).road.post(chariot) >= game.road.post(chariot)
  claim if fills(game, move, chariot) {
    game.after(move).road.post(chariot) > game.road.post(chariot)
  }
}

pub proof fn enough_is_a_hundred_for_each_wheel() {
  claim 100 * Chariot.taladhwaja.wheels == 1400
  claim 100 * Chariot.darpadalana.wheels == 1200
  claim 100 * Chariot.nandighosha.wheels == 1600
}

pub proof fn hands_from_either_side_count(game: Game, chariot: Chariot) {
  claim game.hands(chariot) == game.groups
    .filter(group => group.status == :holding(chariot))
    .sum(group => Int(group.hundreds))
}

pub proof fn ropes_roll_out_of_reach(game: Game, move: Move, chariot: Chariot, post: Post) {
  require game.refusal(move) is none, fills(game, move, chariot), game.road.reaches(chariot, post)

  claim not game.after(move).road.reaches(chariot, post)
}

// Whoever stood at a chariot's ropes when it rolled can't take one next, whichever side they're on.
pub proof fn nobody_joins_a_haul_that_has_gone(
  game: Game,
  move: Move,
  chariot: Chariot,
  id: GroupId,
) {
  require game.refusal(move) is none, fills(game, move, chariot)
  require rope_lies_at(game, chariot, game.groups[id].post)

  claim game.after(move).refusal(Move { group: id, action: :pull(chariot) }) is not none

  // The chariot has passed them, so it's not just that they have to wait for their steward's turn.
  claim game.after(move).groups[id].post <= game.after(move).road.post(chariot)
}

// A group retires exactly when a chariot that it's pulling rolls, and stays retired.
pub proof fn only_those_who_pulled_retire(game: Game, move: Move, id: GroupId) {
  require game.refusal(move) is none

  claim (game.after(move).groups[id].status is :retired)
    == (game.groups[id].status is :retired or any chariot: Chariot {
      pulls(game, move, id, chariot) and fills(game, move, chariot)
    })

  claim every chariot: Chariot {
    game.after(move).groups[id].holds(chariot)
      == (pulls(game, move, id, chariot) and not fills(game, move, chariot))
  }
}

pub proof fn nobody_is_lost(game: Game, move: Move, id: GroupId) {
  require game.refusal(move) is none

  claim game.after(move).groups[id].hundreds == game.groups[id].hundreds
  claim game.after(move).groups[id].steward == game.groups[id].steward
  claim if id != move.group { game.after(move).groups[id].post == game.groups[id].post }
}

pub proof fn the_score_is_the_turns_given(game: Game, steward: Steward) {
  claim game.score(steward) == turns_given(game, steward)
}

spec fn turns_given(game: Game, steward: Steward) -> Int {
  game.groups
    .filter(group => group.steward == steward and group.status is :retired)
    .sum(group => Int(group.hundreds))
}

spec fn fills(game: Game, move: Move, chariot: Chariot) -> Bool {
  move.action == :pull(chariot)
    and game.hands(chariot) + game.groups[move.group].hundreds >= chariot.wheels
}

spec fn pulls(game: Game, move: Move, id: GroupId, chariot: Chariot) -> Bool {
  game.groups[id].status == :holding(chariot)
    or (id == move.group and move.action == :pull(chariot))
}
