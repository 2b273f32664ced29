import random
import ./pilgrims { Steward }
import ./positions { both_at, everyone_at, played, random_move, random_turns, two_ropes_together }

fn session_at(game: Game, skill: Skill = :gentle) -> Session {
  Session { ..Session.new(0, skill), game }
}

fn Session.answer(edit self, line: Str) -> Text { @respond(line).lines.join(" ") }

fn Session.random_order(self, edit rng: random.Rng) -> Text {
  commands.spelling(@game, random_move(@game, edit rng))
}

// Plays the rest of this journey at random.
fn Session.play_out(edit self, edit rng: random.Rng) -> List<Text> {
  var lines = List<Text>()
  while not @game.is_over() {
    expect @game.turn is :you and not @is_over()
    lines += @respond("moves").lines
    lines += @respond(@random_order(edit rng)).lines
  }

  lines
}

fn at_the_offer(day: u32) -> Session {
  var session = Session.new(day, :gentle), rng = random.new(day)
  _ = session.play_out(edit rng)
  session
}

test "each journey ends with a verdict, in lines that fit the screen" (day: u32, seed: u32) {
  var session = Session.new(day, :gentle), rng = random.new(seed)
  var lines = session.opening() + session.respond("help").lines
  lines += session.play_out(edit rng)
  first = session.game
  expect lines.join(" ").count("All three chariots have arrived.") == 1
  halfway = ending(first, :out) + ["", "Type 'home' for the journey home, or 'quit'."]
  expect lines.last_items(halfway.size) == halfway and not session.is_over()

  lines += session.respond("home").lines
  lines += session.play_out(edit rng)
  expect lines.join(" ").count("All three chariots have arrived.") == 2
  closing = ending(session.game, :home(first))
  expect lines.last_items(closing.size) == closing and session.is_over()
  expect lines.filter(line => line.char_count() >= 80 or line.contains("\n")) == []
}

test "a move that isn't allowed is explained, and costs nothing" {
  (line, explanation) = each(
    ("pull 800", "Your 800 can't reach the rope from post 9."),
    ("walk 2000 7", "can only walk 1 post at a time"),
    ("walk 200 10", "will only walk toward a rope"),
    ("walk 200 9", "at post 9 already"),
    ("walk 250 9", "Name a group by its size"),
  )
  var session = session_at(everyone_at(9))
  expect session.answer(line).contains(explanation)
  expect session.game == everyone_at(9) and not session.is_over()
}

test "a move that earlier moves have ruled out is explained, and costs nothing" {
  (line, explanation) = each(
    ("walk 2000 2", "Your 2,000 have had their turn"),
    ("pull 300 t", "Your 300 have a rope"),
    ("pull 300", "Your 300 have a rope"),
    ("walk 200 5", "Your 200 have set off the other way"),
    ("pull 800", "Two chariots' ropes lie there."),
    ("pull 800 d", "Your 800 can't reach the rope from post 5."),
  )
  game = played(two_ropes_together(), [
    (2, :walk(6)),
    (3, :pull(:taladhwaja)),
    (3, :walk(6)),
    (2, :walk(6)),
    (4, :walk(6)),
  ])
  var session = session_at(game)
  expect session.answer(line).starts_with(explanation)
  expect session.game == game
}

test "a stray comma between digits is refused, and costs nothing" {
  bad_size = "Name a group by its size, as it's written below the road."
  bad_post = "The posts are numbered from 0 to 12."
  (line, explanation) = each(
    ("w 2000 1,0", bad_post),
    ("w 200 0,3", bad_post),
    ("p 8,00", bad_size),
    ("w 11,00 8", bad_size),
    ("w 1,1,0,0 8", bad_size),
    ("w 800,5", "Try 'walk 800 to 5', 'pull 800', 'moves', 'hint', 'road', 'help' or 'quit'."),
  )
  var session = Session.new(12, :shrewd)
  expect session.answer(line) == explanation
  expect session == Session.new(12, :shrewd)
}

test "a move is answered by the new road, both stewards' news, his apology and the next prompt" {
  start = both_at([5, 5, 0, 0, 5, 0, 0, 0, 0, 12, 12, 12, 7])
  game = played(start, [(6, :pull(:taladhwaja)), (6, :pull(:taladhwaja))])
  var session = session_at(game)
  lines = session.respond("walk 2000 to 6").lines
  road = drawing.picture(session.game, :out)
  expect lines[1..][..road.size] == road
  expect lines[1 + road.size..] == [
    "",
    "Your 2,000 from Cuttack walk from post 7 to post 6, beside the ropes of",
    "Taladhwaja.",
    "",
    "Madhab Babu's 300 from Gopalpur take up a rope of Taladhwaja. Gongs ring, 14",
    "wheels turn, and it rolls to post 8! 600 of yours and 900 of his retire happy.",
    "The ropes slide away from 2,500 of yours and 200 of his, who are left holding",
    "their coconuts.",
    `    Madhab Babu: "Your 2,500, and so very near! I shall think of them whenever`,
    `    I see a coconut, and I live in Puri."`,
    "",
    "Your move. Nobody of yours is ready to pull.",
  ]
}

test "the prompt doesn't say that a group which holds a rope isn't at one" {
  var session = Session.new(1420, :shrewd)
  told = session.answer("pull 1000")
  expect told.contains("Your 1,000 from Ranchi take up a rope of Darpadalana.")
  expect told.ends_with("Your move. Nobody of yours is ready to pull.")
}

test "all through a game, the prompt names exactly those who may pull" (day: u32, seed: u32) {
  var session = Session.new(day, :gentle), rng = random.new(seed)
  var told = session.opening().join(" ")
  while not session.game.is_over() {
    game = session.game
    ready = game.groups
      .filter(group => group.steward is :you and group.status is :waiting(_))
      .filter(group => game.road.posts.any(post => group.post - post is 1 | 2))
      .map(group => "{group.hundreds}00")
    expected = if ready.is_empty() {
      "Nobody of yours is ready to pull."
    } else {
      "Ready to pull: {ready.join(", ")}."
    }

    expect told.cut_text("Your move. ").1 == expected
    told = session.answer(session.random_order(edit rng))
  }
}

test "each question gets its own answer, by any of its names" {
  var session = Session.new(1, :gentle)
  expect session.respond(each("moves", "m")).lines == advice.choices(session.game)
  expect session.answer(each("road", "r", ""))
    .contains(drawing.picture(session.game, :out).join(" "))
  expect session.answer(each("help", "?")).contains("On your move, walk one group")
  expect session.answer(each("quit", "q")).ends_with("use --day 1.") and session.is_over()
}

test "at the offer, only help, road, quit and home get any other answer" {
  waiting = at_the_offer(1)
  var session = copy waiting, playing = Session.new(1, :gentle)
  for line in [
    "moves", "m", "hint", "undo", "u", "pull 800", "w 200 5", "w 250 5", "dance", "home now",
  ] {
    expect session.respond(line).lines == [offer]
  }

  for line in ["road", "r", ""] {
    expect session.respond(line).lines == paragraphs([drawing.picture(session.game, :out), [offer]])
  }

  for line in ["help", "?"] {
    expect session.respond(line).lines == playing.respond("help").lines
  }

  expect session == waiting
  expect session.respond(each("quit", "q")).lines == playing.respond("quit").lines
    and session.is_over()
}

test "the journey home can't be started early, or twice" {
  var early = Session.new(1, :gentle), late = at_the_offer(1)
  expect early.answer("home") == "The chariots have to arrive first."
  expect early == Session.new(1, :gentle)

  _ = late.respond("home")
  started = late
  expect late.answer("home") == "This is the journey home." and late == started
}

test "going home, he moves first from your places, and remembers what he has said" {
  day = u32(each(0..8))
  var session = at_the_offer(day)
  var remembered = copy session.manners
  _ = session.respond("home")

  start = setup.deal(day).with_places_changed()
  move = search.best_move(start, 2) else panic("there's no move")
  _ = remembered.remark(start, move, start.after(move))
  expect session.game == start.after(move) and session.manners == remembered
}

test "a move is taken back with his reply and his remark, and spelled in full" {
  var session = Session.new(1, :gentle)
  told = session.respond("p 200 d").lines
  expect told.join(" ").contains("Your 200 looked like such good company.")
  for line in ["hint", "w 200 4", "undo 2", "home", "road"] { _ = session.respond(line) }

  expect session.respond(each("undo", "U")).lines == paragraphs([
    drawing.picture(setup.deal(1), :out),
    ["You take back 'pull 200 darpadalana'. Madhab Babu has seen nothing."],
    ["Your move. Ready to pull: 200, 400, 500, 600, 700, 800, 900, 1000."],
  ])
  expect session == Session.new(1, :gentle)
  expect session.respond("p 200 d").lines == told
}

test "there's nothing to take back before your first move of either journey" {
  var going_home = at_the_offer(u32(each(0..4)))
  _ = going_home.respond("home")
  for start in [Session.new(1, :gentle), going_home] {
    var session = copy start
    expect session.respond("undo").lines == ["There's no move to take back."] and session == start
  }
}

test "a move stands if it rolled a chariot, or if his reply did" {
  (line, entry, roller) = each(
    ("p 2000", "pull 2000 taladhwaja", "Your 2,000"),
    ("p 200", "pull 200 taladhwaja", "Madhab Babu's"),
  )
  var session = session_at(everyone_at(5))
  news = session.respond(line).lines.first_where(told => told.contains("Gongs"))
  expect news?.starts_with(roller) == true

  rolled = session
  expect session.answer("undo")
    == "A chariot has rolled, and chariots only move forward, so '{entry}' stands."
  expect session == rolled
}

test "all through a festival, undo goes back a move at a time, as far as the last roll" (
  day: u32,
  seed: u32,
) {
  var session = Session.new(day, :gentle), rng = random.new(seed), earlier = List<Session>()
  while not session.is_over() {
    before = session
    if rng.below(3) == 0 {
      _ = session.respond("undo")
      expect session == (earlier.pop() else before)
      expect session.game.road == before.game.road
      expect Steward.all.all(side => session.game.score(side) == before.game.score(side))
    } else if not session.game.is_over() {
      told = session.answer(session.random_order(edit rng))
      if told.contains("retire") { earlier.clear() } else { earlier.push(before) }
    } else {
      _ = session.respond("home")
    }
  }
}

test "leaving gives the file's name exactly, on a line of its own if it's long" {
  farewell = "Madhab Babu bows, and will keep your place. To go on, use --keep"
  (name, gap) = each(("a  b", " "), ("festivals.txt", " "), ("our  festivals", "\n"))
  var session = Session.new(1, :gentle).kept_as(name)
  expect session.leave().join("\n") == "{farewell}{gap}{name}."
}

test "help suits both journeys" {
  var session = Session.new(1, :gentle)
  help = session.answer("help")
  expect help.contains("as far as the road's end") and not help.contains("temple")
  expect help.contains("The higher total over both journeys wins the festival.")
}

test "the opening and help both list undo, and help explains it" {
  var session = Session.new(1, :gentle)
  listed = "  moves, hint, undo, road, help, quit"
  expect session.opening().has(listed) and session.respond("help").lines.has(listed)
  expect session.answer("help").contains("'undo' (or: u) takes back your last move and his reply.")
}

test "looking and asking aren't moves" {
  var session = Session.new(1, :gentle)
  expect not session.respond(each("moves", "hint", "road", "help", "")).lines.is_empty()
  expect session == Session.new(1, :gentle)
}

test "any line gets an answer" (line: Text) {
  var session = Session.new(1, :gentle)
  expect not session.respond(line).lines.is_empty()
}

test "a session plays the day that it was asked for" (day: u32) {
  session = Session.new(day, :gentle)
  expect session.game == setup.deal(day) and session.manners == Manners.new(day)
}

// You take the smallest pull that's going, and he dawdles, until your last group is at a rope.
fn down_to_your_last_group(day: u32) -> (Game, Move)? {
  var game = setup.deal(day)
  while search.best_move(game, 1) is some(best) {
    moves = game.legal_moves()
    pull = moves.first_where(move => move.action is :pull(_))
    walk = moves.first_where(move => move.action is :walk(_))
    waiting = game.groups.count(group => group.steward is :you and group.is_waiting())
    if game.turn is :you
        and waiting == 1
        and pull is some(last)
        and not game.after(last).is_over() {
      return (game, last)
    }

    game = game.after((if game.turn is :you { pull } else { walk }) else best)
  }

  none
}

test "once all your pilgrims have had a rope, he brings the chariots home" {
  for day in 0..200 {
    (game, last) = down_to_your_last_group(u32(day)) else continue
    var session = session_at(game)
    told = session.answer(commands.spelling(game, last))
    expect session.game.is_over() and told.contains("You gave 11,200 pilgrims a turn")

    // It's said once, however many moves he goes on to make.
    replies = told.count("Madhab Babu's ")
    expect told.count("You have nobody left waiting, so he carries on.") == min(replies - 1, 1)
    if replies >= 3 { return }
  }

  panic("one of those days should have left him several moves to make")
}

// The player's turns in a few random games, wherever both sides have so few moves that even the
// deepest search is quick.
fn endgames() -> List<(Game, Move)> {
  var turns = List<(Game, Move)>()
  for day in 0..40 { turns += random_turns(setup.deal(u32(day)), day) }
  turns.filter(((game, move)) => {
    game.turn is :you and game.legal_moves().size + game.after(move).legal_moves().size <= 14
  })
}

fn after_replies(start: Game, depth: Int) -> Game {
  var game = start
  while game.turn is :rival and search.best_move(game, depth) is some(reply) { game.play(reply) }
  game
}

// Searches of different depths often agree. So this test and the next go on until each of the other
// depths has given an answer that would have failed.
test "each rival looks as far ahead as README.md says" {
  (skill, depth) = each((Skill.gentle, 2), (Skill.shrewd, 4), (Skill.masterly, 6))
  var lookalikes = [1, 2, 3, 4, 5, 6].filter(other => other != depth)
  for (game, move) in endgames() {
    var session = session_at(game, skill)
    _ = session.respond(commands.spelling(game, move))
    expect session.game == after_replies(game.after(move), depth)

    lookalikes.retain(other => after_replies(game.after(move), other) == session.game)
    if lookalikes.is_empty() { break }
  }

  expect lookalikes == []
}

test "a hint is the shrewd rival's move, whichever rival is playing" {
  skill = each(Skill.all)
  var lookalikes: List<Int> = [1, 2, 3, 5, 6]
  for (game, _) in endgames() {
    var session = session_at(game, skill)
    best = search.best_move(game, 4) else panic("there's no move")
    expect session.answer("hint").ends_with("I should {commands.spelling(game, best)}.\"")

    lookalikes.retain(other => search.best_move(game, other) == best)
    if lookalikes.is_empty() { break }
  }

  expect lookalikes == []
}
