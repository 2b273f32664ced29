// What the rival says. He's sorry about the player and the pilgrims, and makes fun only of himself.
import ./festival { Journey }
import ./game { Game, Move }
import ./names { headcount }
import ./pilgrims { Steward, share }
import ./story { haul_between }

// Each holds the hundreds of the other steward's pilgrims that the mover did it to.
type Slight = stranded(Int) | borrowed(Int) | joined(Int)

// In these, # stands for that many pilgrims.
const sorry_for_stranding = [
  "Your #, and so very near! I shall think of them whenever I see a coconut, and I live in Puri.",
  "Forgive me. I saw your # coming, and in my delight I must have raised an arm.",
  "Please tell your # that the fault is wholly mine. I considered every other course, and each was kinder.",
  "If regret were rope, there would be enough here for all your #, and some left for next year.",
  "I have sent my nephew to your # with buttermilk. It is not a rope. I know that it is not a rope.",
  "The sea here goes out just as one reaches it. I have always thought that rude, and now I have done it to your #.",
]

const sorry_for_borrowing = [
  "Your # did all the waiting, and mine have merely arrived in time to be thanked. I blush for us.",
  "I seem to have borrowed your # without asking. I return them happier than I found them.",
  "You were saving that haul for someone, I think. It was so nicely begun that I could not leave it.",
  "I beg # pardons, which I make one each. Do tell me if I have missed anybody.",
  "When I tell of this haul, your # shall come first in the story. It is the least I can do; I checked.",
  "My mother taught me never to finish another person's sentence. Of chariots, alas, she said nothing.",
]

const sorry_for_joining = [
  "Might your # move up a very little? We shall only hold the very end, where it frays.",
  "Do excuse us. Your # looked like such good company.",
  "I would never intrude on your rope, if it were not exactly where I need it.",
]

const on_being_stranded = [
  "No, no, do not apologize. My # were just saying how well one sees it from behind.",
  "Beautifully timed. I am only sorry that my # were standing about in your view.",
  "I must go and explain this to my #. May I say that you looked sad?",
]

const on_being_borrowed_from = [
  "My # were honored to be of use. I am sorry that I did not think to offer them.",
  "What is mine is yours. I had not expected you to notice so soon.",
  "How well our people pull together! Forgive me if I try to prevent it in future.",
]

pub const greeting = "After you, please. And may I say now, to save time later, how sorry I am."

pub fn last_word(winner: Steward?, journey: Journey) -> Text {
  match winner {
    some(:you) => "I apologize for having been so much in your way. You must let me buy the khaja."
    some(:rival) =>
      "I am mortified. Come {names.next_time(journey)}, and give me the chance to lose properly."
    none => "Level! Then neither of us need apologize. I hardly know what to do with my evening."
  }
}

// He remembers what he has said, so as not to repeat himself while he has anything new to say.
pub type Manners { day: u32, said: List<Text> = [] }

pub fn Manners.new(day: u32) -> Manners { Manners { day } }

pub fn Manners.remark(edit self, before: Game, move: Move, after: Game) -> Text? {
  match (before.turn, try slight(before, move, after)) {
    (:rival, :stranded(hundreds)) => @say(sorry_for_stranding, hundreds)
    (:rival, :borrowed(hundreds)) => @say(sorry_for_borrowing, hundreds)
    (:rival, :joined(hundreds)) => @say(sorry_for_joining, hundreds)
    (:you, :stranded(hundreds)) => @say(on_being_stranded, hundreds)
    (:you, :borrowed(hundreds)) => @say(on_being_borrowed_from, hundreds)
    (:you, :joined(_)) => none
  }
}

fn Manners.say(edit self, lines: [Str], hundreds: Int) -> Text {
  used = @said.count(line => lines.has(line))
  line = lines[(@day + used) % lines.size]
  @said.push(line)
  line.replace("#", headcount(hundreds))
}

// The worst that a move did to the other steward, if it did anything.
fn slight(before: Game, move: Move, after: Game) -> Slight? {
  :pull(chariot) = move.action else return none
  other = before.turn.other()
  on_rope = share(before.groups.filter(group => group.holds(chariot)), other)
  haul = haul_between(before, after) else return if on_rope > 0 { :joined(on_rope) } else { none }
  stranded = share(haul.stranded, other)
  if stranded > 0 { :stranded(stranded) } else if on_rope > 0 { :borrowed(on_rope) } else { none }
}
