// The Grand Road, and where the three chariots stand on it.

// Posts are numbered from 0, at whichever end of the road the chariots set out from.
pub const last_post = 12
pub const metres_per_post = 250

pub const posts_per_haul = 4
pub const rope_length = 2

pub type Post = Int where 0 <= it <= last_post
pub type Heading = onward | back

// A chariot needs a hundred pilgrims for each of its wheels.
pub table Chariot | title: Str    | wheels: Int | start: Post {
  taladhwaja      | "Taladhwaja"  | 14          | 4
  darpadalana     | "Darpadalana" | 12          | 2
  nandighosha     | "Nandighosha" | 16          | 0
}

pub data Road { posts: [Post; 3] }

pub fn Road.new() -> Road {
  Road { posts: [Chariot.taladhwaja.start, Chariot.darpadalana.start, Chariot.nandighosha.start] }
}

pub fn Road.post(self, chariot: Chariot) -> Post { @posts[Int(chariot)] }

pub fn Road.has_arrived(self, chariot: Chariot) -> Bool { @post(chariot) == last_post }

pub fn Road.have_all_arrived(self) -> Bool { Chariot.all.all(chariot => @has_arrived(chariot)) }

pub fn Road.hauls_left(self, chariot: Chariot) -> Int {
  (last_post - @post(chariot)).ceil_div(posts_per_haul)
}

pub fn Road.next_stop(self, chariot: Chariot) -> Post {
  min(@post(chariot) + posts_per_haul, last_post)
}

// The ropes lie along the posts just ahead of their chariot, so one that has arrived offers none.
pub fn Road.reaches(self, chariot: Chariot, post: Post) -> Bool {
  @post(chariot) < post <= @post(chariot) + rope_length
}

pub fn Road.ropes_at(self, post: Post) -> List<Chariot> {
  Chariot.all.filter(chariot => @reaches(chariot, post))
}

// Says whether there's a rope at this post, or anywhere beyond it in that direction.
pub fn Road.leads_to_rope(self, post: Post, heading: Heading) -> Bool {
  Chariot.all.any(
    chariot => not @has_arrived(chariot) and match heading {
      :onward => post <= @post(chariot) + rope_length
      :back => post > @post(chariot)
    }
  )
}

pub fn Road.roll(edit self, chariot: Chariot) { @posts[Int(chariot)] = @next_stop(chariot) }
