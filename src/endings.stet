// What's said when a journey ends, and when the player leaves.
import ./drawing
import ./festival { Journey }
import ./game { Game }
import ./manners
import ./names
import ./page { spoken, wrapped }
import ./story

pub const offer = "Type 'home' for the journey home, or 'quit'."

pub fn ending(game: Game, journey: Journey) -> List<Text> {
  wrapped(story.tell_ending(game, journey))
    + spoken(manners.last_word(journey.leader(game), journey))
}

// Says how to come back: by the file that keeps the festival, or else by its day.
pub fn farewell(day: u32, file_name: Str?) -> List<Text> {
  if file_name is some(name) {
    // The name isn't wrapped as other words are, since that could change the spaces in it.
    words = "{names.rival} bows, and will keep your place. To go on, use --keep"
    whole = "{words} {name}."
    return if whole.char_count() <= drawing.page_width { [whole] } else { [words, "{name}."] }
  }

  wrapped(
    "{names.rival} bows, and will see the chariots home. To play this road again, use --day {day}."
  )
}
