// What `Session.respond` promises about whose move is played. `before` and `after` are the session
// on either side of one typed line.
part of session

spec fn is_fair_play(before: Session, line: Str, after: Session) -> Bool {
  after.skill == before.skill
    and after.day == before.day
    and he_finishes_moving(before.game, after.game)
    and every_order_is_put_to_the_rules(before, line)
    and only_a_move_changes_the_game(before, line, after)
    and goes_home_when_the_offer_is_taken(before, line, after)
    and a_journey_only_goes_on(before, after)
}

// The player's move is the one that they ordered, and the rival's is what his search has just
// found, looking as far ahead as his skill allows.
spec fn is_ordered_or_searched(before: Session, position: Game, move: Move) -> Bool {
  (position == before.game and Order.as_move(_, position) returned move)
    or (position.turn is :rival
      and last search.best_move(position, before.skill.depth) returned some(move))
}

// The rival always finishes moving, so the player is never asked to move out of turn.
spec fn he_finishes_moving(before: Game, after: Game) -> Bool {
  if before.turn is :you { after.turn is :you or after.is_over() }
}

// Until the chariots arrive, every order that names a move is put to the rules.
spec fn every_order_is_put_to_the_rules(before: Session, line: Str) -> Bool {
  commands.parse(line) called
    and after commands.parse(_) returned :order(order) {
      before.is_between_journeys() or Order.as_move(order, before.game) called
    }
    and after Order.as_move(_, _) returned move { Game.play(_, move) called }
}

// Mistakes, refusals and questions cost no move.
spec fn only_a_move_changes_the_game(before: Session, line: Str, after: Session) -> Bool {
  if after.game != before.game {
    (commands.parse(line) returned :order(_) and Game.play returned _)
      or commands.parse(line) returned :undo
      or after.journey != before.journey
  }
}

// The journey home starts then and at no other time, and the first journey's result stands.
spec fn goes_home_when_the_offer_is_taken(before: Session, line: Str, after: Session) -> Bool {
  if before.game.is_over() and before.journey is :out and commands.parse(line) returned :home {
    after.journey == :home(before.game)
  } else {
    after.journey == before.journey
  }
}

// Whatever is typed, no chariot goes backward, and a move that has been played isn't taken back by
// the same line.
spec fn a_journey_only_goes_on(before: Session, after: Session) -> Bool {
  if after.journey == before.journey {
    has_only_moved_forward(before.game, after.game)
      and if Game.play returned _ { most_moves_left(after.game) < most_moves_left(before.game) }
  }
}

spec fn has_only_moved_forward(before: Game, after: Game) -> Bool {
  every index in 0..3 { before.road.posts[index] <= after.road.posts[index] }
}
