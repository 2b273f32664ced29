// What a new player is told, at the opening and by `help`.
import ./manners
import ./names
import ./page { paragraphs, spoken, verbatim, wrapped }

const how_to_move = """
    walk 800 to 5   walks your group of 800 to post 5 (or: w 800 5)
    pull 800        hands it a rope, if one (~~~) lies at its post (or: p 800)
    moves, hint, undo, road, help, quit
  """

const rules = """
  Give more pilgrims a turn than your rival before all three chariots arrive.
  On your move, walk one group or hand it a rope. You can't pass.

  ROPES lie along the two posts ahead of a chariot. A group that takes one holds
  on until the chariot has the hands it needs, from either side. Then it rolls
  four posts, or as far as the road's end, and takes its ropes with it. Everyone
  who pulled retires and counts, however many more than enough there were. Where
  two chariots' ropes meet, say which: pull 800 nandighosha (or: p 800 n).

  WALKS are up to 3 posts for 200 to 500 pilgrims, 2 posts for 600 to 1,000, and
  1 post for larger crowds. A group walks either way, but only toward a rope, and
  never past the last. Then it's marked ‹ or ›, and can't turn round until some
  chariot rolls.

  CUNNING: a crowd needs one move to reach a rope and another to take it. In
  between, a small party can finish the haul. Or wait where the ropes will be
  next, and let your rival's crowds bring them to you.

  A SLIP can be mended: 'undo' (or: u) takes back your last move and his reply.
  Type it again for the move before that. Chariots only move forward, so once
  one has rolled, all the moves so far have to stand.

  THE FESTIVAL is two journeys. Once the chariots have arrived, type 'home' for
  the second. All groups wait afresh, you change places with your rival, and he
  moves first. The higher total over both journeys wins the festival. To play it
  over several sittings, start the program with --keep FILE.
  """

pub fn welcome() -> List<Text> {
  summary = "You and {names.rival} are rival stewards. A chariot rolls once it has enough hands,"
    + " from either side, and takes its ropes with it. Whoever has given more pilgrims a turn when"
    + " all three arrive wins."
  wrapped(summary) + paragraphs([verbatim(how_to_move), spoken(manners.greeting)])
}

pub fn in_full() -> List<Text> { paragraphs([verbatim(rules), verbatim(how_to_move)]) }
