// Tells what a move did, or why it isn't allowed, and how a journey ended.
import ./festival { Journey }
import ./game { Game, Move, Refusal }
import ./names { headcount }
import ./pilgrims { Group, Steward, pace, share }
import ./road { Chariot }

// All that there is to say about a chariot's roll.
pub data Haul { chariot: Chariot, pullers: List<Group>, stranded: List<Group> }

// Returns none if no chariot rolled. A group that has another rope at hand isn't stranded.
pub fn haul_between(before: Game, after: Game) -> Haul? {
  chariot = try Chariot.all.first_where(each => before.road.post(each) != after.road.post(each))
  var pullers = List<Group>(), stranded = List<Group>()
  for id, group in after.groups {
    if group.status is :retired and before.groups[id].status is not :retired { pullers.push(group) }
    lost_rope =
      before.road.reaches(chariot, group.post) and after.road.ropes_at(group.post).is_empty()
    if group.is_waiting() and lost_rope { stranded.push(group) }
  }

  Haul { chariot, pullers, stranded }
}

pub fn tell_move(before: Game, move: Move, after: Game, journey: Journey) -> Text {
  group = before.groups[move.group]
  whose = if group.steward is :you { "Your" } else { "{names.rival}'s" }
  who = "{whose} {headcount(group.hundreds)} from {names.home_towns[move.group]}"
  match move.action {
    :walk(post) => {
      ropes = after.road.ropes_at(post).map(chariot => chariot.title).join(" and ")
      beside = if ropes.is_empty() { "" } else { ", beside the ropes of {ropes}" }
      "{who} walk from post {group.post} to post {post}{beside}."
    }
    :pull(chariot) => {
      outcome = if haul_between(before, after) is some(haul) {
        tell_haul(haul, after, journey)
      } else {
        "It needs {headcount(chariot.wheels - after.hands(chariot))} more."
      }

      "{who} take up a rope of {chariot.title}. {outcome}"
    }
  }
}

fn tell_haul(haul: Haul, after: Game, journey: Journey) -> Text {
  (_, end) = names.road_ends(journey)
  rolls = if after.road.has_arrived(haul.chariot) {
    "Conches sound, and it arrives at the {end}!"
  } else {
    "Gongs ring, {haul.chariot.wheels} wheels turn, and it rolls to post {after.road.post(haul.chariot)}!"
  }

  var text = "{rolls} {by_side(haul.pullers)} retire happy."
  if not haul.stranded.is_empty() {
    text += " The ropes slide away from {by_side(haul.stranded)}, who are left holding their coconuts."
  }

  text
}

fn by_side(groups: [Group]) -> Text {
  var parts = List<Text>()
  for (steward, whose) in [(Steward.you, "yours"), (Steward.rival, "his")] {
    hundreds = share(groups, steward)
    if hundreds > 0 { parts.push("{headcount(hundreds)} of {whose}") }
  }

  parts.join(" and ")
}

pub fn tell_refusal(group: Group, refusal: Refusal) -> Text {
  who = "Your {headcount(group.hundreds)}"
  match refusal {
    :not_your_turn => "It's {names.rival}'s move."
    :already_holding => "{who} have a rope, and nothing will persuade them to let go of it."
    :already_retired => "{who} have had their turn, and are telling everyone about it."
    :already_there => "{who} are at post {group.post} already."
    :too_far => "{who} are at post {group.post}, and can only walk {pace(group.hundreds).with_noun("post", "posts")} at a time."
    :turning_round =>
      "{who} have set off the other way, and can't turn round until a chariot rolls."
    :no_rope_that_way =>
      "{who} will only walk toward a rope, and there's none at that post or beyond it."
    :out_of_reach => "{who} can't reach the rope from post {group.post}. A chariot's ropes lie along the two posts ahead of it."
  }
}

pub fn tell_ending(game: Game, journey: Journey) -> Text {
  var text =
    "All three chariots have arrived. You gave {headcount(game.score(:you))} pilgrims a turn,"
  text += " and {names.rival} gave {headcount(game.score(:rival))}."
  if journey is :home(_) {
    text += " Over both journeys you gave {headcount(journey.total(game, :you))},"
    text += " and he gave {headcount(journey.total(game, :rival))}."
  }

  text += " {verdict(journey, journey.leader(game))}"
  if game.groups.any(group => group.is_waiting()) {
    text += "\nEveryone who's still waiting is promised another chance {names.next_time(journey)}."
  }

  text
}

table verdict(journey: Journey, winner: Steward?) -> Text {
  :out     | some(:you)   => "You win!"
  :out     | some(:rival) => "{names.rival} wins."
  :out     | none         => "You share the day."
  :home(_) | some(:you)   => "You win the festival!"
  :home(_) | some(:rival) => "{names.rival} wins the festival."
  :home(_) | none         => "You share the festival."
}
