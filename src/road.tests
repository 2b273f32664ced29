fn stops(chariot: Chariot) -> List<Int> {
  var road = Road.new(), posts: List<Int> = [chariot.start]
  for _ in 0..road.hauls_left(chariot) {
    road.roll(chariot)
    posts.push(road.post(chariot))
  }

  posts
}

expect stops(:taladhwaja) == [4, 8, 12]
expect stops(:darpadalana) == [2, 6, 10, 12]
expect stops(:nandighosha) == [0, 4, 8, 12]

test "the ropes lie along the next two posts, and roll with the chariot" {
  post = each(0..=12)
  var road = Road.new()
  expect road.reaches(:taladhwaja, post) == (post == 5 or post == 6)
  road.roll(:taladhwaja)
  expect road.reaches(:taladhwaja, post) == (post == 9 or post == 10)
  road.roll(:taladhwaja)
  expect not road.reaches(:taladhwaja, post)
}

test "a chariot that has arrived draws nobody toward it" {
  post = each(0..=12)
  road = Road { posts: [12, 6, 4] }
  expect road.leads_to_rope(post, :onward) == (post <= 8)
  expect road.leads_to_rope(post, :back) == (post >= 5)
}

expect not Road { posts: [12, 10, 12] }.have_all_arrived()
expect Road { posts: [12, 12, 12] }.have_all_arrived()
