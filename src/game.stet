// The rules. A Game can only be set up by `Game.new`, and only changed by a legal move.
part arrival, legality, mirror, promises, turns

import ./pilgrims { Group, Steward, group_count, group_sizes, groups_each, pace }
import ./road { Chariot, Post, Road, last_post }

pub type GroupId = Int where 0 <= it < group_count
pub type Groups = [Group; group_count]

pub type Action = walk(Post) | pull(Chariot)
pub data Move { group: GroupId, action: Action }

pub type Refusal =
  | not_your_turn
  | already_holding
  | already_retired
  | already_there
  | too_far
  | turning_round
  | no_rope_that_way
  | out_of_reach

pub type Game { pub readonly road: Road, pub readonly groups: Groups, pub readonly turn: Steward }
  // No chariot stands still with enough hands, and nobody is left holding one that has arrived.
  claim every chariot: Chariot { hands_on(@groups, chariot) < chariot.wheels }
  claim every group in @groups {
    if group.status is :holding(chariot) { not @road.has_arrived(chariot) }
  }

  // The next three keep the festival from stalling. There are enough pilgrims left for every haul,
  // none of them is walking away from all the ropes, and the turn is with a steward who has some.
  claim reserve(@groups) >= Chariot.all.sum(chariot => most_needed(@road, @groups, chariot))
  claim every group in @groups {
    if group.status is :waiting(some(heading)) { @road.leads_to_rope(group.post, heading) }
  }
  claim has_waiting(@groups, @turn) or not has_waiting(@groups, @turn.other())

// Each steward's posts are for their groups from the smallest to the largest.
pub fn Game.new(
  yours: [Post; groups_each],
  his: [Post; groups_each],
  first: Steward = :you,
) -> Game {
  claim is_fresh_start(result, first)
  claim every index in 0..13 {
    result.groups[index].post == yours[index] and result.groups[13 + index].post == his[index]
  }

  var groups: Groups =
    [Group { steward: :you, hundreds: 1, post: 0, status: :waiting(none) }; group_count]
  for id in 0..group_count {
    groups[id] = Group {
      steward: if id < groups_each { :you } else { :rival },
      hundreds: group_sizes[id % groups_each],
      post: if id < groups_each { yours[id] } else { his[id - groups_each] },
      status: :waiting(none),
    }
  }

  Game { road: Road.new(), groups, turn: first }
}

// A new game, in which each group starts where the other steward's of that size stands in this one,
// and the other steward is first.
pub fn Game.with_places_changed(self) -> Game {
  claim is_fresh_start(result, @turn.other())
  claim every index in 0..13 {
    result.groups[index].post == @groups[13 + index].post
      and result.groups[13 + index].post == @groups[index].post
  }

  var yours: [Post; groups_each] = [0; groups_each], his: [Post; groups_each] = [0; groups_each]
  for index in 0..groups_each {
    yours[index] = @groups[groups_each + index].post
    his[index] = @groups[index].post
  }

  Game.new(yours, his, @turn.other())
}

fn hands_on(groups: [Group], chariot: Chariot) -> Int {
  groups.sum(group => if group.holds(chariot) { Int(group.hundreds) } else { 0 })
}

// The hundreds of pilgrims, from both sides, who hold this chariot's ropes.
pub fn Game.hands(self, chariot: Chariot) -> Int { hands_on(@groups, chariot) }

// The hundreds of pilgrims that this steward has given a turn.
pub fn Game.score(self, steward: Steward) -> Int {
  @groups.sum(group => if group.steward == steward and group.status is :retired {
    Int(group.hundreds)
  } else {
    0
  })
}

pub fn Game.is_over(self) -> Bool { @road.have_all_arrived() }

// Returns the reason that a move isn't allowed, or none if it is.
pub fn Game.refusal(self, move: Move) -> Refusal? {
  group = @groups[move.group]
  if group.steward != @turn { return :not_your_turn }
  if group.status is :retired { return :already_retired }
  :waiting(last_heading) = group.status else return :already_holding

  match move.action {
    :pull(chariot) => if not @road.reaches(chariot, group.post) { return :out_of_reach }
    :walk(post) => {
      heading = group.heading_to(post)
      if post == group.post { return :already_there }
      if (post - group.post).abs() > pace(group.hundreds) { return :too_far }

      // Without these two, a steward who's losing could wander about for ever.
      if last_heading is some(last) and last != heading { return :turning_round }
      if not @road.leads_to_rope(post, heading) { return :no_rope_that_way }
    }
  }

  none
}

pub fn Game.legal_moves(self) -> List<Move> {
  claim every move: Move { result.has(move) == (@refusal(move) is none) }

  var moves = List<Move>()
  for id, group in @groups {
    invariant every move: Move {
      moves.has(move) == (move.group < id and @refusal(move) is none)
    }

    if group.steward == @turn and group.is_waiting() { moves.append(@moves_of(id)) }
  }

  moves
}

pub fn Game.moves_of(self, group: GroupId) -> List<Move> {
  claim every move: Move {
    result.has(move) == (move.group == group and @refusal(move) is none)
  }

  var moves = List<Move>()
  for chariot in Chariot.all { moves.push(Move { group, action: :pull(chariot) }) }
  for post in 0..last_post + 1 {
    invariant every move: Move {
      moves.has(move) == (move.group == group and not (move.action is :walk(to) and to >= post))
    }

    moves.push(Move { group, action: :walk(post) })
  }

  moves.retain(move => @refusal(move) is none)
  moves
}

pub fn Game.play(edit self, move: Move) {
  claim never panics
  claim terminates
  claim fails == ((old self).refusal(move) is not none)
  claim if fails { self == old self } else { self == (old self).after(move) }

  if @refusal(move) is some(reason) { fail reason }
  self = @after(move)
}

// The position that a legal move leads to.
pub fn Game.after(self, move: Move) -> Game {
  proved require @refusal(move) is none

  var groups = @groups, road = @road
  match move.action {
    :walk(post) => {
      group = groups[move.group]
      groups[move.group] = Group { ..group, post, status: :waiting(group.heading_to(post)) }
    }
    :pull(chariot) => {
      groups[move.group].status = :holding(chariot)
      if hands_on(groups, chariot) >= chariot.wheels {
        road.roll(chariot)
        for edit group in groups { group = after_haul(group, chariot) }
      }
    }
  }

  Game { road, groups, turn: next_turn(groups, @turn) }
}

// Those who pulled retire, and those who wait are free to turn round.
fn after_haul(group: Group, chariot: Chariot) -> Group {
  if group.holds(chariot) { return Group { ..group, status: :retired } }
  if group.is_waiting() { Group { ..group, status: :waiting(none) } } else { group }
}

// A steward with nobody left waiting is skipped.
fn next_turn(groups: [Group], mover: Steward) -> Steward {
  if has_waiting(groups, mover.other()) { mover.other() } else { mover }
}

fn has_waiting(groups: [Group], steward: Steward) -> Bool {
  groups.any(group => group.steward == steward and group.is_waiting())
}
