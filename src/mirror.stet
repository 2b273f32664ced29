// Why changing places is fair: the rules treat the two stewards exactly alike.
part of game

// A game holds the player's groups and then the rival's, in the same order of size, so this is
// where his begin. It isn't taken from `groups_each`, so that a slip in that would show here.
const half = 13

// The other steward's group of the same size.
spec fn twin(id: GroupId) -> GroupId {
  if id < half { id + half } else { id - half }
}

spec fn copied(move: Move) -> Move { Move { group: twin(move.group), action: move.action } }

pub spec fn is_mirror(one: Game, other: Game) -> Bool {
  one.road == other.road and one.turn != other.turn and are_twins(one.groups, other.groups)
}

spec fn are_twins(one: Groups, other: Groups) -> Bool {
  every id: GroupId { other[id] == handed_over(one[twin(id)]) }
}

spec fn handed_over(group: Group) -> Group {
  Group { ..group, steward: if group.steward is :you { :rival } else { :you } }
}

// Where these moves lead, or none if one of them isn't allowed.
pub spec fn after_playing(start: Game, moves: [Move]) -> Game? {
  move = moves.last() else return start
  game = try after_playing(start, moves[..moves.size - 1])
  if game.refusal(move) is none { game.after(move) } else { none }
}

// The same, when each move is made by the other steward's group of that size.
pub spec fn after_copying(start: Game, moves: [Move]) -> Game? {
  move = moves.last() else return start
  game = try after_copying(start, moves[..moves.size - 1])
  if game.refusal(copied(move)) is none { game.after(copied(move)) } else { none }
}

pub proof fn changing_places_makes_a_mirror(start: Game) {
  require is_fresh_start(start, :you)

  claim is_mirror(start, start.with_places_changed())
}

pub proof fn a_mirror_has_the_scores_exchanged(one: Game, other: Game) {
  require is_mirror(one, other)

  claim other.score(:you) == one.score(:rival) and other.score(:rival) == one.score(:you)

  the_halves_are_exchanged(one.groups, other.groups)
}

pub proof fn a_whole_game_can_be_copied(one: Game, other: Game, moves: [Move]) {
  require is_mirror(one, other)

  claim if after_playing(one, moves) is some(played) {
    after_copying(other, moves) is some(echo) and is_mirror(played, echo)
  }

  if moves.last() is some(move) {
    earlier = moves[..moves.size - 1]
    a_whole_game_can_be_copied(one, other, earlier)
    if after_playing(one, earlier) is some(played)
        and after_copying(other, earlier) is some(echo)
        and played.refusal(move) is none {
      a_move_can_be_copied(played, echo, move)
    }
  }
}

proof fn a_move_can_be_copied(one: Game, other: Game, move: Move) {
  require is_mirror(one, other), one.refusal(move) is none

  claim other.refusal(copied(move)) is none
    and is_mirror(one.after(move), other.after(copied(move)))

  prove other.groups[twin(move.group)] == handed_over(one.groups[move.group])
  prove other.refusal(copied(move)) is none

  if move.action is :pull(chariot) { twins_pull_alike(one.groups, other.groups, chariot) }

  spec played = one.after(move)
  spec echo = other.after(copied(move))
  prove played.road == echo.road
  prove every id: GroupId { echo.groups[id] == handed_over(played.groups[twin(id)]) } by {
    what_a_move_does_to_a_group(one, move, twin(id))
    what_a_move_does_to_a_group(other, copied(move), id)
  }

  twins_wait_alike(played.groups, echo.groups, other.turn)
}

// None of this depends on whose group it is.
proof fn what_a_move_does_to_a_group(game: Game, move: Move, id: GroupId) {
  require game.refusal(move) is none

  spec moved = if id == move.group { acted(game.groups[id], move.action) } else { game.groups[id] }

  claim game.after(move).groups[id]
    == if move.action is :pull(chariot) and fills(game, move, chariot) {
      after_haul(moved, chariot)
    } else {
      moved
    }
}

spec fn acted(group: Group, action: Action) -> Group {
  match action {
    :walk(post) => Group { ..group, post, status: :waiting(group.heading_to(post)) }
    :pull(chariot) => Group { ..group, status: :holding(chariot) }
  }
}

proof fn twins_pull_alike(one: Groups, other: Groups, chariot: Chariot) {
  require are_twins(one, other)

  claim hands_on(one, chariot) == hands_on(other, chariot)

  the_halves_are_exchanged(one, other)
  prove hands_on(other[..half], chariot) == hands_on(one[half..], chariot)
  prove hands_on(other[half..], chariot) == hands_on(one[..half], chariot)
}

proof fn twins_wait_alike(one: Groups, other: Groups, steward: Steward) {
  require are_twins(one, other)

  claim has_waiting(one, steward) == has_waiting(other, steward.other())

  the_halves_are_exchanged(one, other)
}

proof fn the_halves_are_exchanged(one: Groups, other: Groups) {
  require are_twins(one, other)

  claim one[..] == one[..half] + one[half..] and other[..] == other[..half] + other[half..]
  claim other[..half] == one[half..].map(group => handed_over(group))
  claim other[half..] == one[..half].map(group => handed_over(group))
}
