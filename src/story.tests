import ./game { Action }
import ./positions { both_at, everyone_at, move_of, played, two_ropes_together }

fn told(game: Game, hundreds: Int, action: Action) -> Text {
  move = move_of(game, hundreds, action)
  tell_move(game, move, game.after(move), :out)
}

expect told(everyone_at(9), 2, :walk(7)) == "Your 200 from Pipili walk from post 9 to post 7."
expect told(everyone_at(9), 2, :walk(6)).ends_with("to post 6, beside the ropes of Taladhwaja.")

expect told(everyone_at(5), 12, :pull(:taladhwaja))
  == "Your 1,200 from Sambalpur take up a rope of Taladhwaja. It needs 200 more."

expect told(played(everyone_at(5), [(3, :pull(:taladhwaja))]), 4, :pull(:taladhwaja))
  .ends_with("It needs 700 more.")

expect told(everyone_at(3), 12, :pull(:darpadalana))
  .contains("12 wheels turn, and it rolls to post 6!")

expect tell_ending(everyone_at(0), :out).ends_with("promised another chance on the journey home.")

test "a haul says who pulled, and who was left behind" {
  start = both_at([5, 0, 0, 0, 0, 0, 0, 0, 0, 0, 5, 0, 6])
  game = played(start, [(12, :pull(:taladhwaja))])
  expect told(game, 2, :pull(:taladhwaja))
    == "Madhab Babu's 200 from Raghurajpur take up a rope of Taladhwaja. Gongs ring, 14 wheels"
      + " turn, and it rolls to post 8! 1,200 of yours and 200 of his retire happy. The ropes"
      + " slide away from 2,200 of yours and 3,200 of his, who are left holding their coconuts."
}

test "nobody is stranded while another chariot's ropes are at hand" {
  expect told(two_ropes_together(), 15, :pull(:taladhwaja))
    .ends_with("post 8! 1,500 of his retire happy.")
}

test "a later haul counts only its own pullers, and says when it's the chariot's last" {
  start = both_at([0, 0, 0, 0, 0, 0, 0, 0, 0, 0, 0, 9, 5])
  game = played(start, [(20, :pull(:taladhwaja))])
  expect told(game, 15, :pull(:taladhwaja)).ends_with(
    "it arrives at the Gundicha Temple! 1,500 of his retire happy. The ropes slide away from 1,500"
      + " of yours, who are left holding their coconuts."
  )
}

test "going home, a chariot arrives at the Lion Gate" {
  game = played(both_at([0, 0, 0, 0, 0, 0, 0, 0, 0, 0, 0, 9, 5]), [(20, :pull(:taladhwaja))])
  move = move_of(game, 15, :pull(:taladhwaja))
  expect tell_move(game, move, game.after(move), :home(game)).contains("arrives at the Lion Gate!")
}
