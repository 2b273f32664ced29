// Why all three chariots arrive: until they have there's always a move, and moves can't go on for
// ever.
part of game

pub proof fn a_journey_ends_when_all_three_reach_the_last_post(game: Game) {
  claim game.is_over()
    == (game.road.posts[0] == 12 and game.road.posts[1] == 12 and game.road.posts[2] == 12)
}

pub proof fn there_is_always_a_move(game: Game) {
  require not game.is_over()

  claim game.legal_moves().size > 0

  if game.groups.find_where(group => group.steward == game.turn and group.is_waiting())
      is some(id) {
    prove game.refusal(Move { group: id, action: toward_a_rope(game.road, game.groups[id]) })
      is none
  }
}

pub proof fn nobody_moves_once_it_has_ended(game: Game, move: Move) {
  require game.is_over()

  claim game.refusal(move) is not none
}

pub proof fn moves_run_out(game: Game, move: Move) {
  require game.refusal(move) is none

  claim 0 <= most_moves_left(game.after(move)) < most_moves_left(game)
}

// Something that a waiting group can always do.
spec fn toward_a_rope(road: Road, group: Group) -> Action {
  if road.reaches(:taladhwaja, group.post) { return :pull(:taladhwaja) }
  if road.reaches(:darpadalana, group.post) { return :pull(:darpadalana) }
  if road.reaches(:nandighosha, group.post) { return :pull(:nandighosha) }
  if group.status != :waiting(:back) and road.leads_to_rope(group.post, :onward) {
    :walk(min(group.post + 1, last_post))
  } else {
    :walk(max(group.post - 1, 0))
  }
}

// Before a haul's last group joins, it's at least a hundred short. So if no group is reckoned as
// more than `reckoned_size`, a haul uses up at most `wheels - 1 + reckoned_size`.
const reckoned_size = 10

spec fn reserve(groups: [Group]) -> Int {
  groups.sum(group => if group.is_waiting() { min(Int(group.hundreds), reckoned_size) } else { 0 })
}

spec fn most_needed(road: Road, groups: [Group], chariot: Chariot) -> Int {
  road.hauls_left(chariot) * (chariot.wheels - 1 + reckoned_size) - hands_on(groups, chariot)
}

// Between two hauls, a group can at most walk the whole road a post at a time, and take a rope.
const most_moves_each = last_post + 2

spec fn most_moves_by(group: Group) -> Int {
  match group.status {
    :waiting(none) => most_moves_each
    :waiting(some(:onward)) => last_post - group.post + 1
    :waiting(some(:back)) => group.post + 1
    :holding(_) | :retired => 0
  }
}

pub spec fn most_moves_left(game: Game) -> Int {
  hauls = Chariot.all.sum(chariot => game.road.hauls_left(chariot))
  hauls * (group_count * most_moves_each + 1) + game.groups.sum(group => most_moves_by(group))
}
