import ./positions { both_at, everyone_at, played }

test "the prompt names each group that can pull, once" {
  start = both_at([5, 0, 0, 0, 0, 0, 0, 0, 0, 3, 0, 0, 1])
  game = played(start, [(20, :pull(:nandighosha)), (3, :walk(1))])
  expect prompt(game) == ["Your move. Ready to pull: 200, 1100."]
  expect prompt(everyone_at(9)) == ["Your move. Nobody of yours is ready to pull."]
}

expect choices(played(everyone_at(5), [(2, :pull(:taladhwaja)), (2, :walk(6))])).size == 12
expect choices(everyone_at(5))[0] == "  200 at post 5:  pull Taladhwaja, walk to 2 3 4 6"
expect choices(everyone_at(12))[12] == " 2000 at post 12: walk to 11"
