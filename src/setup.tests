import ./pilgrims { Group }

test "every day is fair to both stewards, and can be played again" (day: u32) {
  game = deal(day)
  expect game == deal(day)
  for group in game.groups {
    expect game.groups.has(Group { ..group, steward: group.steward.other() })
    expect game.groups.count(other => other.post == group.post) <= 4
    expect group.hundreds <= 10 or group.post is 0 | 7..=12
  }
}

expect deal(1) != deal(2)
