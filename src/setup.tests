test "every day gives both stewards the same groups and ground, and can be played again" (
  day: u32,
) {
  game = deal(day)
  expect game == deal(day)
  for group in game.groups {
    alike = game.groups.filter(
      other => other.post == group.post and pace(other.hundreds) == pace(group.hundreds)
    )
    expect 2 * alike.count(other => other.steward is :you) == alike.size
    expect game.groups.count(
      other => other.hundreds == group.hundreds and other.steward != group.steward
    ) == 1
    expect game.groups.count(other => other.post == group.post) <= 4
    expect group.hundreds <= 10 or group.post is 0 | 7..=12
  }
}

expect deal(1) != deal(2)
