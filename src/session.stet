// A festival as a conversation: it takes a line from the player, and returns the lines to print.
part fair_play, history

import ./advice
import ./commands { Order }
import ./drawing
import ./endings { ending, farewell, offer }
import ./festival { Journey }
import ./game { Game, Move, is_fresh_start, most_moves_left, moves_run_out }
import ./help
import ./manners { Manners }
import ./names
import ./page { paragraphs, spoken, wrapped }
import ./search { Skill }
import ./setup
import ./story

pub type Session {
  game: Game,
  journey: Journey = :out,
  pub readonly day: u32,
  pub readonly skill: Skill,
  manners: Manners,
  has_left: Bool = false,
  file_name: Text? = none,
  pub readonly history: List<Entry> = [],
}

// The lines to print, and what became of the history, for whoever keeps a copy of it.
pub data Response { lines: List<Text>, change: Change? = none }

pub fn Session.new(day: u32, skill: Skill) -> Session {
  claim is_fresh_start(result.game, :you) and result.skill == skill
  claim result.history == []

  Session { game: setup.deal(day), day, skill, manners: Manners.new(day) }
}

// The same session, except that leaving it says how to go on from this file.
pub fn Session.kept_as(self, file_name: Str) -> Session { Session { ..self, file_name } }

pub fn Session.is_over(self) -> Bool { @has_left or (@game.is_over() and @journey is :home(_)) }

fn Session.is_between_journeys(self) -> Bool { @game.is_over() and @journey is :out }

fn Session.title(self) -> List<Text> {
  name = if @journey is :out { "A TURN AT THE ROPE" } else { "THE JOURNEY HOME" }
  wrapped("{name}: day {@day}, against a {@skill.name} rival")
}

pub fn Session.opening(self) -> List<Text> {
  paragraphs([@title(), drawing.picture(@game, @journey), help.welcome(), @prompt()])
}

// How a later sitting begins.
pub fn Session.reopening(self) -> List<Text> {
  paragraphs([@title(), drawing.picture(@game, @journey), @closing()])
}

// It uses no port, so nothing after setup can depend on luck or on the clock.
pub fn Session.respond(edit self, line: Str) -> Response uses nothing {
  // Whose move is played, as fair_play.stet spells out. There's no other way to a new position.
  claim is_fair_play(old self, line, self)
  claim before Game.play(position, move) { is_ordered_or_searched(old self, position, move) }
  claim before Session.go_home(_) { commands.parse(line) returned :home }
  claim never uses Game.after except [Game.play, search.best_move]
  claim never uses Game.new except [Session.go_home]

  // What becomes of the history, as history.stet spells out.
  claim adds_or_takes_back_one_entry(old self, line, self)
  claim undo_leaves_no_trace(old self, line, self)
  claim is_what_changed(result.change, old @history, @history)

  command = commands.parse(line) catch mistake {
    return only_say(if @is_between_journeys() { offer } else { mistake.message })
  }

  match command {
    :order(_) | :undo | :moves | :hint if @is_between_journeys() => only_say(offer)
    :order(order) => @obey(order)
    :undo => @take_back()
    :home => @go_home()
    :moves => Response { lines: advice.choices(@game) }
    :hint => Response { lines: advice.hint(@game) }
    :road => Response { lines: paragraphs([drawing.picture(@game, @journey), @prompt()]) }
    :help => Response { lines: help.in_full() }
    :quit => Response { lines: @leave() }
  }
}

fn only_say(text: Str) -> Response { Response { lines: wrapped(text) } }

pub fn Session.leave(edit self) -> List<Text> {
  @has_left = true
  farewell(@day, @file_name)
}

// The road is printed before the news, so that the news is still in view on a short screen.
fn Session.obey(edit self, order: Order) -> Response {
  claim he_finishes_moving(old @game, @game)
  claim if Game.play returned _ { most_moves_left(@game) < most_moves_left(old @game) }
  claim Game.play returned _ or self == old self
  claim if Game.play returned _ { @is_one_move_after(old self) }
  claim has_only_moved_forward(old @game, @game)

  // The entry is the move that was ordered, spelled in full.
  claim not Game.play returned _ or @ends_with_the_move_as_spelled()
  claim before commands.full_spelling(position, move) {
    position == old @game and Order.as_move(_, position) returned move
  }

  move = order.as_move(@game) catch mistake { return only_say(mistake.message) }
  entry =
    Entry.move(commands.full_spelling(@game, move), Checkpoint { game: @game, manners: @manners })
  var news = @play(move) catch refusal {
    return only_say(story.tell_refusal(@game.groups[move.group], refusal))
  }

  change = @enter(entry)
  news += @let_him_move()
  Response { lines: paragraphs([drawing.picture(@game, @journey), news, @closing()]), change }
}

fn Session.take_back(edit self) -> Response {
  some(:move(spelling, before)) =
    @history.last() else return only_say("There's no move to take back.")
  if before.game.road != @game.road {
    return only_say("A chariot has rolled, and chariots only move forward, so '{spelling}' stands.")
  }

  news = wrapped("You take back '{spelling}'. {names.rival} has seen nothing.")
  (@game, @manners) = (before.game, before.manners)
  _ = @history.pop()
  Response {
    lines: paragraphs([drawing.picture(@game, @journey), news, @prompt()]),
    change: :removed_last,
  }
}

fn Session.go_home(edit self) -> Response {
  // He's the first to move, on this day's road with the places changed.
  claim before Session.let_him_move(session) {
    last setup.deal(old @day) returned start and session.game == start.with_places_changed()
  }

  if @journey is :home(_) { return only_say("This is the journey home.") }
  if not @game.is_over() { return only_say("The chariots have to arrive first.") }

  change = @enter(:home)
  @journey = :home(@game)
  @game = setup.deal(@day).with_places_changed()
  var news = wrapped("The chariots have been turned. You change places, and he moves first.")
  news += @let_him_move()
  Response {
    lines: paragraphs([@title(), drawing.picture(@game, @journey), news, @closing()]),
    change,
  }
}

fn Session.let_him_move(edit self) -> List<Text> {
  claim @game.turn is :you or @game.is_over()
  claim most_moves_left(@game) <= most_moves_left(old @game)
  claim has_only_moved_forward(old @game, @game)

  var news = List<Text>(), replies = 0
  while @game.turn is :rival and search.best_move(@game, @skill.depth) is some(reply) {
    invariant has_only_moved_forward(old @game, @game)
    decreases most_moves_left(@game)

    if replies == 1 {
      news += paragraphs([wrapped("You have nobody left waiting, so he carries on.")])
    }

    news += paragraphs([@play(reply) catch _ { panic("the search only chooses legal moves") }])
    replies += 1
  }

  news
}

fn Session.play(edit self, move: Move) -> List<Text> {
  claim if succeeds { 0 <= most_moves_left(@game) < most_moves_left(old @game) }
  claim has_only_moved_forward(old @game, @game)

  before = @game
  @game.play(move)
  proof moves_run_out(before, move)
  var lines = wrapped(story.tell_move(before, move, @game, @journey))
  if @manners.remark(before, move, @game) is some(remark) { lines += spoken(remark) }
  lines
}

// What follows the news: the prompt, or else the journey's ending and any offer of another.
fn Session.closing(self) -> List<Text> {
  if not @game.is_over() { return @prompt() }

  lines = ending(@game, @journey)
  if @is_between_journeys() { lines + paragraphs([@prompt()]) } else { lines }
}

fn Session.prompt(self) -> List<Text> {
  if @is_between_journeys() { wrapped(offer) } else { advice.prompt(@game) }
}
