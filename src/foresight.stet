// What it means to look ahead, with no move left untried. The search is proved to agree with this.
part of search

// Says whether the steward can count on an outlook of at least `lead` after `depth` more moves,
// whatever the other does. It considers every legal move.
spec fn is_secure(game: Game, steward: Steward, depth: Int, lead: Int) -> Bool {
  decreases max(depth, 0)

  if depth <= 0 or game.is_over() { return outlook(game, steward) >= lead }
  if game.turn == steward {
    any move: Move {
      game.refusal(move) is none
        and is_secure(game.after(move), steward, depth_after(game, move, depth), lead)
    }
  } else {
    every move: Move {
      if game.refusal(move) is none {
        is_secure(game.after(move), steward, depth_after(game, move, depth), lead)
      }
    }
  }
}

// The same, when the first of those moves is this one.
spec fn secures(game: Game, move: Move, steward: Steward, depth: Int, lead: Int) -> Bool {
  game.refusal(move) is none
    and is_secure(game.after(move), steward, depth_after(game, move, depth), lead)
}

spec fn is_first_to_secure(
  game: Game,
  moves: [Move],
  at: Int,
  move: Move,
  depth: Int,
  lead: Int,
) -> Bool {
  0 <= at < moves.size
    and moves[at] == move
    and secures(game, move, game.turn, depth, lead)
    and every earlier in moves[..at] { not secures(game, earlier, game.turn, depth, lead) }
}

// A move uses up one of the moves that he looks ahead, and so does skipping the other steward's.
spec fn depth_after(game: Game, move: Move, depth: Int) -> Int {
  require game.refusal(move) is none

  if game.after(move).turn != game.turn { depth - 1 } else { depth - 2 }
}

proof fn a_smaller_lead_is_secure_too(
  game: Game,
  steward: Steward,
  depth: Int,
  lead: Int,
  smaller: Int,
) {
  about is_secure(game, steward, depth, lead), is_secure(game, steward, depth, smaller)
  claim if smaller <= lead and is_secure(game, steward, depth, lead) {
    is_secure(game, steward, depth, smaller)
  }

  decreases max(depth, 0)

  if depth > 0 {
    prove every move: Move {
      if smaller <= lead and secures(game, move, steward, depth, lead) {
        secures(game, move, steward, depth, smaller)
      }
    } by {
      a_smaller_lead_is_secure_too(
        game.after(move),
        steward,
        depth_after(game, move, depth),
        lead,
        smaller,
      )
    }
  }
}

proof fn no_lead_is_that_large(game: Game, steward: Steward, depth: Int) {
  claim is_secure(game, steward, depth, 1 - beyond_any_lead)
  claim not is_secure(game, steward, depth, beyond_any_lead)
  decreases max(depth, 0)

  if depth > 0 and not game.is_over() {
    there_is_always_a_move(game)
    prove game.refusal(game.legal_moves()[0]) is none
    prove every move: Move {
      if game.refusal(move) is none {
        secures(game, move, steward, depth, 1 - beyond_any_lead)
          and not secures(game, move, steward, depth, beyond_any_lead)
      }
    } by {
      no_lead_is_that_large(game.after(move), steward, depth_after(game, move, depth))
    }
  }
}
