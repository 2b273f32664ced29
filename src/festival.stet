// The festival is two journeys, out and home, and is won on the total of both.
import ./game { Game }
import ./pilgrims { Steward }

// The journey home holds the first journey's game, as it ended.
pub type Journey = out | home(Game)

// The hundreds of pilgrims that this steward has given a turn, in this game and any before it.
pub fn Journey.total(self, game: Game, steward: Steward) -> Int {
  match self {
    :out => game.score(steward)
    :home(first) => first.score(steward) + game.score(steward)
  }
}

// Returns none if the totals are level.
pub fn Journey.leader(self, game: Game) -> Steward? {
  if self is :out { return game.leader() }

  lead = @total(game, :you) - @total(game, :rival)
  if lead > 0 { :you } else if lead < 0 { :rival } else { none }
}
