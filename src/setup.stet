// The only luck in the game: where the groups stand when the day begins.
import random
import ./game { Game, is_fresh_start }
import ./pilgrims { group_sizes, groups_each, pace }
import ./road { Post, Road, last_post }

const most_groups_at_a_post = 2

// The same day always has the same road. The slowest crowds never start at a rope, since whoever
// moved first would get them a turn for nothing.
pub fn deal(day: u32) -> Game uses nothing {
  claim is_fresh_start(result, :you)

  var rng = random.new(day), spaces = List<Post>(), posts: [Post; groups_each] = [0; groups_each]
  for post in 0..=last_post { spaces.grow_by(most_groups_at_a_post, post) }
  rng.shuffle(edit spaces)

  // The largest choose first, so there's always a space that suits.
  for index, hundreds in reverse group_sizes {
    space = spaces.find_where(post => pace(hundreds) > 1 or Road.new().ropes_at(post).is_empty())
    posts[index] = spaces.remove(space else panic("the road should have room for every group"))
  }

  Game.new(posts, reshuffled(posts, edit rng))
}

// The rival gets the same ground, with groups of one pace changing places. On an exact copy of the
// player's road, his best reply is too often to copy the player's move.
fn reshuffled(posts: [Post; groups_each], edit rng: random.Rng) -> [Post; groups_each] {
  var his = posts, first = 0
  for alike in group_sizes.chunks_by(hundreds => pace(hundreds)) {
    rng.shuffle(edit his[first..first + alike.size])
    first += alike.size
  }

  his
}
