// A festival as a conversation: it takes a line from the player, and returns the lines to print.
import unicode/wrapping
import ./commands { Order }
import ./drawing
import ./festival { Journey }
import ./game { Game, Move, is_fresh_start, most_moves_left, moves_run_out }
import ./manners { Manners }
import ./names
import ./search { Skill }
import ./setup
import ./story

const how_to_move = """
    walk 800 to 5   walks your group of 800 to post 5 (or: w 800 5)
    pull 800        hands it a rope, if one (~~~) lies at its post (or: p 800)
    moves, hint, undo, road, help, quit
  """

const rules = """
  Give more pilgrims a turn than your rival before all three chariots arrive.
  On your move, walk one group or hand it a rope. You can't pass.

  ROPES lie along the two posts ahead of a chariot. A group that takes one holds
  on until the chariot has the hands it needs, from either side. Then it rolls
  four posts, or as far as the road's end, and takes its ropes with it. Everyone
  who pulled retires and counts, however many more than enough there were. Where
  two chariots' ropes meet, say which: pull 800 nandighosha (or: p 800 n).

  WALKS are up to 3 posts for 200 to 500 pilgrims, 2 posts for 600 to 1,000, and
  1 post for larger crowds. A group walks either way, but only toward a rope, and
  never past the last. Then it's marked ‹ or ›, and can't turn round until some
  chariot rolls.

  CUNNING: a crowd needs one move to reach a rope and another to take it. In
  between, a small party can finish the haul. Or wait where the ropes will be
  next, and let your rival's crowds bring them to you.

  A SLIP can be mended: 'undo' (or: u) takes back your last move and his reply.
  Type it again for the move before that. Chariots only move forward, so once
  one has rolled, all the moves so far have to stand.

  THE FESTIVAL is two journeys. Once the chariots have arrived, type 'home' for
  the second. All groups wait afresh, you change places with your rival, and he
  moves first. The higher total over both journeys wins the festival. To play it
  over several sittings, start the program with --keep FILE.
  """

const offer = "Type 'home' for the journey home, or 'quit'."

// All that a move and his reply can change, as it was before them.
type Checkpoint { game: Game, manners: Manners }
  claim @game.turn is :you

pub type Session {
  game: Game,
  journey: Journey = :out,
  pub readonly day: u32,
  pub readonly skill: Skill,
  manners: Manners,
  has_left: Bool = false,
  file_name: Text? = none,

  // The player's moves so far and any `home`, each as a line that would play it again.
  pub readonly entries: List<Text> = [],

  // One for each of the player's moves on this journey, so that taking one back needs no search.
  checkpoints: List<Checkpoint> = [],
}
  claim @checkpoints.size <= @entries.size

// Says whether this is that session with one more move, which is the next to be taken back.
spec fn Session.is_one_move_after(self, earlier: Session) -> Bool {
  @entries.size == earlier.entries.size + 1
    and @checkpoints
      == earlier.checkpoints + [Checkpoint { game: earlier.game, manners: earlier.manners }]
    and earlier == Session {
      ..self,
      game: earlier.game,
      manners: earlier.manners,
      entries: @entries[..@entries.size - 1],
      checkpoints: earlier.checkpoints,
    }
}

pub fn Session.new(day: u32, skill: Skill) -> Session {
  claim is_fresh_start(result.game, :you) and result.skill == skill
  claim result.checkpoints == []

  Session { game: setup.deal(day), day, skill, manners: Manners.new(day) }
}

// The same session, except that leaving it says how to go on from this file.
pub fn Session.kept_as(self, file_name: Str) -> Session { Session { ..self, file_name } }

pub fn Session.is_over(self) -> Bool { @has_left or (@game.is_over() and @journey is :home(_)) }

fn Session.is_between_journeys(self) -> Bool { @game.is_over() and @journey is :out }

fn Session.title(self) -> List<Text> {
  name = if @journey is :out { "A TURN AT THE ROPE" } else { "THE JOURNEY HOME" }
  wrapped("{name}: day {@day}, against a {@skill.name} rival")
}

pub fn Session.opening(self) -> List<Text> {
  welcome = "You and {names.rival} are rival stewards. A chariot rolls once it has enough hands,"
    + " from either side, and takes its ropes with it. Whoever has given more pilgrims a turn when"
    + " all three arrive wins."
  paragraphs([
    @title(),
    drawing.picture(@game, @journey),
    wrapped(welcome),
    verbatim(how_to_move),
    spoken(manners.greeting),
    @prompt(),
  ])
}

// How a later sitting begins.
pub fn Session.reopening(self) -> List<Text> {
  paragraphs([@title(), drawing.picture(@game, @journey), @closing()])
}

// It uses no port, so nothing after setup can depend on luck or on the clock.
pub fn Session.respond(edit self, line: Str) -> List<Text> uses nothing {
  // The rival always finishes moving, so the player is never asked to move out of turn.
  claim if (old @game).turn is :you { @game.turn is :you or @game.is_over() }
  claim @skill == old @skill and @day == old @day

  // Until the chariots arrive, every order that names a move is put to the rules. Mistakes,
  // refusals and questions cost no move.
  claim commands.parse(line) called
  claim after commands.parse(_) returned :order(order) {
    (old self).is_between_journeys() or Order.as_move(order, old @game) called
  }

  claim after Order.as_move(_, _) returned move { Game.play(_, move) called }
  claim if @game != old @game {
    (commands.parse(line) returned :order(_) and Game.play returned _)
      or commands.parse(line) returned :undo
      or @journey != old @journey
  }

  // The journey home starts exactly when the offer is taken, and the first journey's result stands.
  claim if (old @game).is_over() and old @journey is :out and commands.parse(line) returned :home {
    @journey == :home(old @game)
  } else {
    @journey == old @journey
  }

  // A move that has been played isn't taken back by the same line.
  claim if Game.play returned _ and @journey == old @journey {
    most_moves_left(@game) < most_moves_left(old @game)
  }

  // The player's move is the one that they ordered, and the rival's is what his search has just
  // found, looking as far ahead as his skill allows.
  claim before Game.play(position, move) {
    (position == old @game and Order.as_move(_, position) returned move)
      or (position.turn is :rival
        and last search.best_move(position, (old @skill).depth) returned some(move))
  }

  // A line adds one entry, takes one back, or changes nothing that a later sitting would need.
  claim if @journey != old @journey {
    @entries == old @entries + ["home"] and @checkpoints == []
  } else if commands.parse(line) returned :undo {
    self == old self or (old self).is_one_move_after(self)
  } else if @game != old @game {
    @is_one_move_after(old self)
      and any commands.full_spelling(_, _) returned entry { @entries == old @entries + [entry] }
  } else {
    self == Session { ..old self, has_left: @has_left }
  }

  // Unless a chariot has rolled, `undo` leaves no trace of the last move. It never waits for him.
  claim if commands.parse(line) returned :undo and not (old @game).is_over() {
    every earlier: Session {
      if (old self).is_one_move_after(earlier) and earlier.game.road == (old @game).road {
        self == earlier
      }
    }
  }

  claim if commands.parse(line) returned :undo { search.best_move never called }

  // Whatever is typed, no chariot goes backward during a journey.
  claim if @journey == old @journey { has_only_moved_forward(old @game, @game) }

  // There's no other way to a new position.
  claim never uses Game.after except [Game.play, search.best_move]
  claim never uses Game.new except [Session.go_home]
  claim before Session.go_home(_) { commands.parse(line) returned :home }

  command = commands.parse(line) catch mistake {
    return wrapped(if @is_between_journeys() { offer } else { mistake.message })
  }

  match command {
    :order(_) | :undo | :moves | :hint if @is_between_journeys() => wrapped(offer)
    :order(order) => @obey(order)
    :undo => @take_back()
    :home => @go_home()
    :moves => choices(@game)
    :hint => wrapped(hint(@game))
    :road => paragraphs([drawing.picture(@game, @journey), @prompt()])
    :help => paragraphs([verbatim(rules), verbatim(how_to_move)])
    :quit => @leave()
  }
}

spec fn has_only_moved_forward(before: Game, after: Game) -> Bool {
  every index in 0..3 { before.road.posts[index] <= after.road.posts[index] }
}

pub fn Session.leave(edit self) -> List<Text> {
  @has_left = true
  if @file_name is some(name) {
    // The name isn't wrapped as other words are, since that could change the spaces in it.
    farewell = "{names.rival} bows, and will keep your place. To go on, use --keep"
    whole = "{farewell} {name}."
    return if whole.char_count() <= drawing.page_width { [whole] } else { [farewell, "{name}."] }
  }

  wrapped(
    "{names.rival} bows, and will see the chariots home. To play this road again, use --day {@day}."
  )
}

// The road is printed before the news, so that the news is still in view on a short screen.
fn Session.obey(edit self, order: Order) -> List<Text> {
  claim if (old @game).turn is :you { @game.turn is :you or @game.is_over() }
  claim if Game.play returned _ { most_moves_left(@game) < most_moves_left(old @game) }
  claim Game.play returned _ or self == old self
  claim if Game.play returned _ { @is_one_move_after(old self) }
  claim has_only_moved_forward(old @game, @game)

  // The entry is the move that was ordered, spelled in full.
  claim not Game.play returned _
    or any commands.full_spelling(_, _) returned entry { @entries == old @entries + [entry] }

  claim before commands.full_spelling(position, move) {
    position == old @game and Order.as_move(_, position) returned move
  }

  move = order.as_move(@game) catch mistake { return wrapped(mistake.message) }
  entry = commands.full_spelling(@game, move)
  checkpoint = Checkpoint { game: @game, manners: @manners }
  var news = @play(move) catch refusal {
    return wrapped(story.tell_refusal(@game.groups[move.group], refusal))
  }

  @entries.push(entry)
  @checkpoints.push(checkpoint)
  news += @let_him_move()
  paragraphs([drawing.picture(@game, @journey), news, @closing()])
}

fn Session.take_back(edit self) -> List<Text> {
  checkpoint = @checkpoints.last() else return wrapped("There's no move to take back.")
  entry = @entries.last() else panic("each checkpoint has an entry")
  if checkpoint.game.road != @game.road {
    return wrapped("A chariot has rolled, and chariots only move forward, so '{entry}' stands.")
  }

  news = wrapped("You take back '{entry}'. {names.rival} has seen nothing.")
  (@game, @manners) = (checkpoint.game, checkpoint.manners)
  _ = @checkpoints.pop()
  _ = @entries.pop()
  paragraphs([drawing.picture(@game, @journey), news, @prompt()])
}

fn Session.go_home(edit self) -> List<Text> {
  // He's the first to move, on this day's road with the places changed.
  claim before Session.let_him_move(session) {
    last setup.deal(old @day) returned start and session.game == start.with_places_changed()
  }

  if @journey is :home(_) { return wrapped("This is the journey home.") }
  if not @game.is_over() { return wrapped("The chariots have to arrive first.") }

  @entries.push("home")
  @checkpoints.clear()
  @journey = :home(@game)
  @game = setup.deal(@day).with_places_changed()
  var news = wrapped("The chariots have been turned. You change places, and he moves first.")
  news += @let_him_move()
  paragraphs([@title(), drawing.picture(@game, @journey), news, @closing()])
}

fn Session.let_him_move(edit self) -> List<Text> {
  claim @game.turn is :you or @game.is_over()
  claim most_moves_left(@game) <= most_moves_left(old @game)
  claim has_only_moved_forward(old @game, @game)

  var news = List<Text>(), replies = 0
  while @game.turn is :rival and search.best_move(@game, @skill.depth) is some(reply) {
    invariant has_only_moved_forward(old @game, @game)
    decreases most_moves_left(@game)

    if replies == 1 {
      news += paragraphs([wrapped("You have nobody left waiting, so he carries on.")])
    }

    news += paragraphs([@play(reply) catch _ { panic("the search only chooses legal moves") }])
    replies += 1
  }

  news
}

fn Session.play(edit self, move: Move) -> List<Text> {
  claim if succeeds { 0 <= most_moves_left(@game) < most_moves_left(old @game) }
  claim has_only_moved_forward(old @game, @game)

  before = @game
  @game.play(move)
  proof moves_run_out(before, move)
  var lines = wrapped(story.tell_move(before, move, @game, @journey))
  if @manners.remark(before, move, @game) is some(remark) { lines += spoken(remark) }
  lines
}

// What follows the news: the prompt, or else the journey's ending and any offer of another.
fn Session.closing(self) -> List<Text> {
  if not @game.is_over() { return @prompt() }

  lines = ending(@game, @journey)
  if @is_between_journeys() { lines + paragraphs([@prompt()]) } else { lines }
}

fn ending(game: Game, journey: Journey) -> List<Text> {
  wrapped(story.tell_ending(game, journey))
    + spoken(manners.last_word(journey.leader(game), journey))
}

fn Session.prompt(self) -> List<Text> {
  if @is_between_journeys() { return wrapped(offer) }

  var sizes = List<Text>()
  for move in @game.legal_moves() {
    if move.action is :pull(_) {
      sizes.push_unique("{100 * @game.groups[move.group].hundreds}")
    }
  }

  if sizes.is_empty() {
    return wrapped("Your move. Nobody of yours is ready to pull.")
  }

  wrapped("Your move. Ready to pull: {sizes.join(", ")}.")
}

// A line for each group that can move.
fn choices(game: Game) -> List<Text> {
  var lines = List<Text>()
  for id, group in game.groups {
    var options = List<Text>(), posts = List<Text>()
    for move in game.moves_of(id) {
      match move.action {
        :pull(chariot) => options.push("pull {chariot.title}")
        :walk(post) => posts.push("{post}")
      }
    }

    if not posts.is_empty() { options.push("walk to {posts.join(" ")}") }
    if options.is_empty() { continue }
    place = "{"{100 * group.hundreds}".pad_start(5)} at post {group.post}:"
    lines.push(place.pad_end(18) + options.join(", "))
  }

  lines
}

fn hint(game: Game) -> Text {
  claim before commands.spelling(_, move) { search.best_move(game, 4) returned some(move) }

  move = search.best_move(game, Skill.shrewd.depth) else panic("there's always a move")
  "{names.rival} lowers his voice. \"In your place, I should {commands.spelling(game, move)}.\""
}

fn spoken(words: Str) -> List<Text> {
  indent = "    "
  wrapped("{names.rival}: \"{words}\"", drawing.page_width - indent.size).map(line => indent + line)
}

fn wrapped(text: Str, width: Int = drawing.page_width) -> List<Text> {
  wrapping.at_spaces(text, F64(width), word => F64(word.char_count()))
}

fn verbatim(text: Str) -> List<Text> { text.lines().map(line => "{line}") }

// Puts a blank line before each.
fn paragraphs(parts: [List<Text>]) -> List<Text> {
  var lines = List<Text>()
  for part in parts {
    lines.push("")
    lines.extend(part)
  }

  lines
}
