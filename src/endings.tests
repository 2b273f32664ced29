import ./positions { everyone_at, played }

test "the verdict and his last word are both for whoever gave more pilgrims a turn" {
  (his, verdict, last_word) = each(
    (7, "700. You win!", "I apologize for having been so much in your way."),
    (8, "800. You share the day.", "Level! Then neither of us need apologize."),
    (9, "900. Madhab Babu wins.", "I am mortified."),
  )
  game = played(everyone_at(5), [(8, :pull(:taladhwaja)), (his, :pull(:taladhwaja))])
  told = ending(game, :out).join(" ")
  expect told.contains("You gave 800 pilgrims a turn, and Madhab Babu gave {verdict}")
  expect told.contains("Madhab Babu: \"{last_word}")
}

test "the festival goes to the higher total, whoever did better going home" {
  (his, verdict, last_word) = each(
    (7, "1,400. You win the festival!", "I apologize for having been so much in your way."),
    (8, "1,500. You share the festival.", "Level! Then neither of us need apologize."),
    (9, "1,600. Madhab Babu wins the festival.", "I am mortified. Come next year, and give me"),
  )
  first = played(everyone_at(3), [(9, :pull(:darpadalana)), (7, :pull(:darpadalana))])
  second = played(everyone_at(3), [(6, :pull(:darpadalana)), (his, :pull(:darpadalana))])
  (out, home) = each((first, second), (second, first))
  told = ending(home, :home(out)).join(" ")
  expect told.contains("Over both journeys you gave 1,500, and he gave {verdict}")
  expect told.contains("is promised another chance next year.")
  expect told.contains("Madhab Babu: \"{last_word}")
}
