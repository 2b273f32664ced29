test "every day gives both stewards the same groups and ground, and can be played again" (
  day: u32,
) {
  game = deal(day)
  expect game == deal(day)
  for group in game.groups {
    alike = game.groups.filter(
      other => other.post == group.post and pace(other.hundreds) == pace(group.hundreds)
    )
    expect 2 * alike.count(other => other.steward is :you) == alike.size
    expect game.groups.count(
      other => other.hundreds == group.hundreds and other.steward != group.steward
    ) == 1
    expect game.groups.count(other => other.post == group.post) <= 4
    expect group.hundreds <= 10 or group.post is 0 | 7..=12
  }
}

expect deal(1) != deal(2)

// Players note down a day's number to play it again, so a later version has to deal it alike.
test "day 12 keeps its road, and his groups are shuffled on it" {
  posts = deal(12).groups.map(group => group.post)
  expect posts[..13] == [0, 3, 1, 8, 6, 0, 6, 4, 2, 9, 12, 12, 11]
  expect posts[13..] == [0, 3, 8, 1, 2, 0, 6, 6, 4, 11, 9, 12, 12]
}
