import ./game { Action }
import ./positions { both_at, everyone_at, move_of, played }

fn Manners.on(edit self, game: Game, hundreds: Int, action: Action) -> Text? {
  move = move_of(game, hundreds, action)
  @remark(game, move, game.after(move))
}

// Your 1,100 hold Taladhwaja's ropes, and it's his move.
fn nearly_off(biggest_crowd_at: u8) -> Game {
  start = both_at([0, 0, 0, 0, 0, 0, 0, 0, 0, 5, 0, 0, biggest_crowd_at])
  played(start, [(11, :pull(:taladhwaja))])
}

test "he apologizes for just what he did" {
  var manners = Manners.new(0)
  expect manners.on(nearly_off(6), 11, :pull(:taladhwaja))
      ?.starts_with("Your 2,000, and so very near!")
    == true
  expect manners.on(nearly_off(0), 11, :pull(:taladhwaja))
      ?.starts_with("Your 1,100 did all the waiting")
    == true
  expect manners.on(nearly_off(6), 11, :walk(6)) is none

  begun = played(everyone_at(5), [(3, :pull(:taladhwaja))])
  expect manners.on(begun, 2, :pull(:taladhwaja))?.starts_with("Might your 300 move up") == true
}

test "he's gracious when it's done to him" {
  var manners = Manners.new(0)
  expect manners.on(everyone_at(5), 20, :pull(:taladhwaja))?.contains("My 11,200 were just saying")
    == true

  his_haul = played(both_at([0, 0, 0, 0, 0, 0, 0, 0, 0, 5, 0, 0, 0]), [
    (2, :walk(1)),
    (11, :pull(:taladhwaja)),
  ])
  expect manners.on(his_haul, 11, :pull(:taladhwaja))?.starts_with("My 1,100 were honored") == true
}

test "he says nothing when nobody is put out, or when you only join him" {
  var manners = Manners.new(0)
  expect manners.on(played(everyone_at(5), [(2, :walk(6))]), 3, :pull(:taladhwaja)) is none

  begun = played(everyone_at(5), [(2, :walk(6)), (3, :pull(:taladhwaja))])
  expect manners.on(begun, 4, :pull(:taladhwaja)) is none

  yours_elsewhere =
    played(both_at([3, 5, 0, 0, 0, 0, 0, 0, 0, 0, 0, 0, 0]), [(2, :pull(:darpadalana))])
  expect manners.on(yours_elsewhere, 3, :pull(:taladhwaja)) is none
}

test "he uses every apology before he repeats one" (day: u32) {
  var manners = Manners.new(day), heard = List<Text?>()
  for _ in sorry_for_stranding {
    heard.push_unique(manners.on(nearly_off(6), 11, :pull(:taladhwaja)))
  }

  expect heard.size == sorry_for_stranding.size
}
