// The festival is two journeys, out and home, and is won on the total of both.
import ./game {
  Game, Move, a_mirror_has_the_scores_exchanged, a_whole_game_can_be_copied, after_copying,
  after_playing, changing_places_makes_a_mirror, is_fresh_start,
}
import ./pilgrims { Steward }

// The journey home holds the first journey's game, as it ended.
pub type Journey = out | home(Game)

// The hundreds of pilgrims that this steward has given a turn, in this game and any before it.
pub fn Journey.total(self, game: Game, steward: Steward) -> Int {
  match self {
    :out => game.score(steward)
    :home(first) => first.score(steward) + game.score(steward)
  }
}

// Returns none if the totals are level.
pub fn Journey.leader(self, game: Game) -> Steward? {
  lead = @total(game, :you) - @total(game, :rival)
  if lead > 0 { :you } else if lead < 0 { :rival } else { none }
}

pub proof fn more_turns_win_the_first_journey(out: Game, steward: Steward) {
  claim (Journey.out.leader(out) == steward) == (out.score(steward) > out.score(steward.other()))
}

pub proof fn the_higher_total_wins(out: Game, home: Game) {
  spec yours = out.score(:you) + home.score(:you)
  spec his = out.score(:rival) + home.score(:rival)

  claim (Journey.home(out).leader(home) == :you) == (yours > his)
  claim (Journey.home(out).leader(home) == :rival) == (his > yours)
}

// Neither the ground nor the first move can win the festival. Whatever was played on the way out,
// each steward may play as the other did on the way home, and then they finish level.
pub proof fn playing_as_the_other_did_shares_the_festival(start: Game, moves: [Move], out: Game) {
  require is_fresh_start(start, :you), after_playing(start, moves) == out, out.is_over()

  claim after_copying(start.with_places_changed(), moves) is some(home)
    and home.is_over()
    and Journey.home(out).leader(home) is none

  // The two journeys begin as mirrors of each other, and each copied move keeps them so.
  changing_places_makes_a_mirror(start)
  a_whole_game_can_be_copied(start, start.with_places_changed(), moves)
  if after_copying(start.with_places_changed(), moves) is some(home) {
    a_mirror_has_the_scores_exchanged(out, home)
  }
}
