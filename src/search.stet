// How the rival chooses a move, and how he chooses a hint: an alpha-beta search.
part foresight

import ./game { Game, Move, there_is_always_a_move }
import ./pilgrims { Group, Steward, pace }
import ./road { Chariot, Post, Road, last_post, rope_length }

// The depth counts both stewards' moves, including those of a steward who's skipped.
pub table Skill | depth: Int {
  gentle        | 2
  shrewd        | 4
  masterly      | 6
}

// A group is worth its size times its chance of a turn, in sixteenths.
const certain = 16
const chance_at_rope = 10
const chance_one_walk_away = 7

const beyond_any_lead = 1_000_000

// Returns none once the game is over. It sees only the road that the player sees, and has no dice.
pub fn best_move(game: Game, depth: Int) -> Move? uses nothing {
  claim if result is some(move) { game.refusal(move) is none }
  claim (result is none) == game.legal_moves().is_empty()
  claim if result is none { game.is_over() } by {
    if not game.is_over() { there_is_always_a_move(game) }
  }

  claim terminates

  // Whatever lead another move would secure, this one secures too.
  claim if result is some(chosen) {
    every lead: Int, move: Move {
      if secures(game, move, game.turn, depth, lead) {
        secures(game, chosen, game.turn, depth, lead)
      }
    }
  }

  // Of equally good moves he takes the first, so the order in which `foresee` tries the answers to
  // them can't change his choice.
  claim if result is some(chosen) {
    any at: Int, lead: Int {
      is_first_to_secure(game, likeliest_first(game, 1), at, chosen, depth, lead)
    }
  }

  var best: Move? = none, best_value = -beyond_any_lead
  spec var best_at = 0

  // This order settles ties, in favor of getting on with it. A deeper one would change his replies.
  moves = likeliest_first(game, 1)
  for at, move in moves {
    invariant -beyond_any_lead <= best_value < beyond_any_lead
    invariant if best is some(chosen) {
      secures(game, chosen, game.turn, depth, best_value)
    } else {
      best_value == -beyond_any_lead
    }

    invariant every tried in moves[..at] {
      not secures(game, tried, game.turn, depth, best_value + 1)
    }

    invariant if best is some(chosen) {
      is_first_to_secure(game, moves, best_at, chosen, depth, best_value)
    }

    next = game.after(move)
    left = depth - moves_between(game, next)
    value = foresee(next, game.turn, left, best_value, beyond_any_lead)
    proof no_lead_is_that_large(next, game.turn, left)
    if best is none or value > best_value {
      best = move
      best_value = value
      spec best_at = at
    }
  }

  best
}

// The steward's outlook after `depth` more moves of best play. It's only exact between `floor` and
// `ceiling`, since one side or the other can already avoid anything outside those.
fn foresee(game: Game, steward: Steward, depth: Int, floor: Int, ceiling: Int) -> Int {
  claim every lead in floor + 1..=ceiling {
    (result >= lead) == is_secure(game, steward, depth, lead)
  }

  decreases max(depth, 0)

  if depth <= 0 or game.is_over() { return outlook(game, steward) }

  var low = floor, high = ceiling

  // A search that's two moves shorter costs little beside this one.
  moves = if depth > 1 { likeliest_first(game, depth - 2) } else { game.legal_moves().reversed() }
  for at, move in moves {
    invariant if game.turn == steward {
      low >= floor and high == ceiling and every lead in floor + 1..=ceiling {
        (low >= lead) == any tried in moves[..at] { secures(game, tried, steward, depth, lead) }
      }
    } else {
      low == floor and high <= ceiling and every lead in floor + 1..=ceiling {
        (high >= lead) == every tried in moves[..at] { secures(game, tried, steward, depth, lead) }
      }
    }

    next = game.after(move)
    value = foresee(next, steward, depth - moves_between(game, next), low, high)
    if game.turn == steward { low = max(low, value) } else { high = min(high, value) }
    if low >= high { break }
  }

  if game.turn == steward { low } else { high }
}

// Being skipped counts as a move. Only the other steward's answer lets the search rule a move out,
// so with nobody to answer, it would have to try every run of six moves by the same steward.
fn moves_between(game: Game, next: Game) -> Int {
  if next.turn == game.turn { 2 } else { 1 }
}

// Trying good moves first lets the search skip most of the others. A move that looks best at once
// may not survive its answer, so each is rated by looking `depth` moves ahead, and at least one.
fn likeliest_first(game: Game, depth: Int) -> List<Move> {
  claim is_permutation(result, game.legal_moves())
  decreases max(depth, 0) + 1

  var rated = game.legal_moves().map(move => {
    next = game.after(move)
    left = depth - moves_between(game, next)
    (move, foresee(next, game.turn, left, -beyond_any_lead, beyond_any_lead))
  })

  rated.sort_by(((_, value)) => -value)
  rated.map(((move, _)) => move)
}

// How far ahead the steward can expect to finish, in sixteenths of a hundred pilgrims.
fn outlook(game: Game, steward: Steward) -> Int {
  claim -beyond_any_lead < result < beyond_any_lead

  // Once the game is over there's nothing left to guess, so he's playing for the real score.
  claim if game.is_over() {
    result == 16 * (game.score(steward) - game.score(steward.other()))
  }

  game.groups.sum(group => {
    worth = group.hundreds * chance(game.road, group)
    if group.steward == steward { worth } else { -worth }
  })
}

fn chance(road: Road, group: Group) -> Int {
  claim 0 <= result <= certain

  // Every chariot arrives, so a group that holds a rope is as good as retired.
  if not group.is_waiting() { return certain }
  if road.have_all_arrived() { return 0 }

  walks = posts_to_rope(road, group.post).ceil_div(pace(group.hundreds))
  if walks == 0 { chance_at_rope } else { max(chance_one_walk_away - (walks - 1), 0) }
}

fn posts_to_rope(road: Road, post: Post) -> Int {
  var nearest = last_post
  for chariot in Chariot.all {
    if road.has_arrived(chariot) { continue }
    ahead = post - road.post(chariot)
    nearest = min(nearest, (ahead - ahead.clamp(1, rope_length)).abs())
  }

  nearest
}
