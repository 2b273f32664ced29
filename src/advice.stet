// What the player is told about the moves that are open: the prompt, `moves` and `hint`.
import ./commands
import ./game { Game }
import ./names { typed_size }
import ./page { wrapped }
import ./search { Skill }

pub fn prompt(game: Game) -> List<Text> {
  var sizes = List<Text>()
  for move in game.legal_moves() {
    if move.action is :pull(_) {
      sizes.push_unique("{typed_size(game.groups[move.group].hundreds)}")
    }
  }

  if sizes.is_empty() {
    return wrapped("Your move. Nobody of yours is ready to pull.")
  }

  wrapped("Your move. Ready to pull: {sizes.join(", ")}.")
}

// A line for each group that can move.
pub fn choices(game: Game) -> List<Text> {
  var lines = List<Text>()
  for id, group in game.groups {
    var options = List<Text>(), posts = List<Text>()
    for move in game.moves_of(id) {
      match move.action {
        :pull(chariot) => options.push("pull {chariot.title}")
        :walk(post) => posts.push("{post}")
      }
    }

    if not posts.is_empty() { options.push("walk to {posts.join(" ")}") }
    if options.is_empty() { continue }
    place = "{"{typed_size(group.hundreds)}".pad_start(5)} at post {group.post}:"
    lines.push(place.pad_end(18) + options.join(", "))
  }

  lines
}

pub fn hint(game: Game) -> List<Text> {
  claim before commands.spelling(_, move) { search.best_move(game, 4) returned some(move) }

  move = search.best_move(game, Skill.shrewd.depth) else panic("there's always a move")
  wrapped(
    "{names.rival} lowers his voice. \"In your place, I should {commands.spelling(game, move)}.\""
  )
}
