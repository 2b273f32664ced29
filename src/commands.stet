// What the player can type, and which move it means.
import ./game { Game, GroupId, Move }
import ./names { headcount, typed_size }
import ./pilgrims { Hundreds, group_sizes }
import ./road { Chariot, Post }

pub type Order = walk(Hundreds, Post) | pull(Hundreds, Chariot?)
pub type Command = order(Order) | undo | home | moves | hint | road | help | quit

pub table Mistake | message: Str {
  unknown_command | "Try 'walk 800 to 5', 'pull 800', 'moves', 'hint', 'road', 'help' or 'quit'."
  unknown_group   | "Name a group by its size, as it's written below the road."
  unknown_post    | "The posts are numbered from 0 to 12."
  unknown_chariot | "The chariots are Taladhwaja, Darpadalana and Nandighosha, or t, d and n."
  which_rope      | "Two chariots' ropes lie there. Add the name of one, or its first letter."
}

pub fn parse(line: Str) -> Command {
  plain = without_loose_commas(line.lower_ascii())
  match plain.words().list() {
    ["walk" | "w", group, post]
      | ["walk" | "w", group, "to" | "post", post]
      | ["walk" | "w", group, "to", "post", post] =>
        :order(:walk(parse_group(group), parse_post(post)))
    ["pull" | "p", group] => :order(:pull(parse_group(group), none))
    ["pull" | "p", group, chariot] | ["pull" | "p", group, "to", chariot] =>
      :order(:pull(parse_group(group), parse_chariot(chariot)))
    ["undo" | "u"] => :undo
    ["home"] => :home
    ["moves" | "m"] => :moves
    ["hint"] => :hint
    ["road" | "r"] | [] => :road
    ["help" | "?"] => :help
    ["quit" | "q"] => :quit
    else => fail Mistake.unknown_command
  }
}

// Commas between digits are kept, since dropping them would join two numbers into a third.
fn without_loose_commas(line: Str) -> Text {
  var kept = "", commas = 0, is_after_digit = false
  for char in line.chars {
    if char == ',' {
      commas += 1
      continue
    }

    if is_after_digit and char.is_digit() { kept.add(",".repeat(commas)) }
    kept.push_char(char)
    commas = 0
    is_after_digit = char.is_digit()
  }

  kept
}

// The only comma that a size may have is the one that it's printed with, as in 1,100.
fn parse_group(word: Str) -> Hundreds {
  group_sizes.first_where(hundreds => {
    size = typed_size(hundreds)
    word.replace(headcount(hundreds), "{size}").to_int() == size
  }) else fail Mistake.unknown_group
}

// A sign is refused, since someone who types +2 means two posts on, and not post 2.
fn parse_post(word: Str) -> Post {
  number = word.parse_digits(10) else fail Mistake.unknown_post
  Post.of(number) else fail Mistake.unknown_post
}

fn parse_chariot(word: Str) -> Chariot {
  Chariot.all.first_where(chariot => chariot.name.starts_with(word))
    else fail Mistake.unknown_chariot
}

// Whether the move is allowed is for the rules to say.
pub fn Order.as_move(self, game: Game) -> Move {
  // It's the move that was ordered, for the player's own group.
  claim if succeeds { @describes(game, result) }

  // If a rope wasn't named, it's the only one that the group may take.
  claim if succeeds {
    every chariot: Chariot {
      if self is :pull(_, none) and may_pull(game, result.group, chariot) {
        result.action == :pull(chariot)
      }
    }
  }

  // The player is only asked which rope when the group may take either.
  claim if fails {
    self is :pull(hundreds, none) and any id: GroupId, one: Chariot, other: Chariot {
      is_yours(game, id, hundreds)
        and one != other
        and may_pull(game, id, one)
        and may_pull(game, id, other)
    }
  }

  match self {
    :walk(hundreds, post) => Move { group: your_group(game, hundreds), action: :walk(post) }
    :pull(hundreds, named) => {
      group = your_group(game, hundreds)
      Move { group, action: :pull(named else only_rope_for(game, group)) }
    }
  }
}

spec fn Order.describes(self, game: Game, move: Move) -> Bool {
  match self {
    :walk(hundreds, post) => is_yours(game, move.group, hundreds) and move.action == :walk(post)
    :pull(hundreds, named) => is_yours(game, move.group, hundreds)
      and move.action is :pull(chariot)
      and (named is none or named == chariot)
  }
}

spec fn is_yours(game: Game, id: GroupId, hundreds: Int) -> Bool {
  game.groups[id].steward is :you and game.groups[id].hundreds == hundreds
}

spec fn may_pull(game: Game, group: GroupId, chariot: Chariot) -> Bool {
  game.refusal(Move { group, action: :pull(chariot) }) is none
}

fn your_group(game: Game, hundreds: Hundreds) -> GroupId {
  game.groups.find_where(group => group.steward is :you and group.hundreds == hundreds)
    else panic("each steward has a group of each size")
}

fn only_rope_for(game: Game, group: GroupId) -> Chariot {
  match Chariot.all.filter(
    chariot => game.refusal(Move { group, action: :pull(chariot) }) is none
  ) {
    [chariot] => chariot
    [] => :taladhwaja  // The rules will refuse any of the three, and for the same reason.
    else => fail Mistake.which_rope
  }
}

// What the player would type to make this move.
pub fn spelling(game: Game, move: Move) -> Text {
  group = game.groups[move.group]
  if move.action is :pull(_) and game.road.ropes_at(group.post).size == 1 {
    return "pull {typed_size(group.hundreds)}"
  }

  full_spelling(game, move)
}

// This names the chariot even where there's only one to pull.
pub fn full_spelling(game: Game, move: Move) -> Text {
  size = typed_size(game.groups[move.group].hundreds)
  match move.action {
    :walk(post) => "walk {size} to {post}"
    :pull(chariot) => "pull {size} {chariot.name}"
  }
}
