// Games that have to go just as they always have, word for word.
import server/scenarios { read_file, run_command, write_file }
import ../main { with_program }
import ./sittings { one_per_line, run_recorded }

pub const won_festival = """
  day 57 gentle; pull 1000 darpadalana; pull 1100 darpadalana; pull 900 nandighosha
  pull 600 taladhwaja; pull 1500 taladhwaja; pull 500 nandighosha; pull 300 darpadalana
  walk 2000 to 10; pull 2000 nandighosha; home; pull 1000 darpadalana; pull 900 taladhwaja
  pull 800 nandighosha; pull 700 darpadalana; pull 1500 darpadalana; pull 400 nandighosha
  pull 200 nandighosha; walk 600 to 5; pull 1100 nandighosha
  """

const lost_festival = """
  day 18 gentle; pull 1000 nandighosha; pull 800 taladhwaja; pull 1200 taladhwaja
  pull 700 nandighosha; pull 600 darpadalana; pull 1100 darpadalana; pull 200 nandighosha
  walk 1500 to 9; pull 1500 nandighosha; home; pull 1000 taladhwaja; pull 900 darpadalana
  pull 800 taladhwaja; pull 2000 taladhwaja; walk 1100 to 9; pull 1100 nandighosha; walk 700 to 3
  pull 700 darpadalana
  """

const shared_festival = """
  day 12 shrewd; pull 1000 nandighosha; pull 800 taladhwaja; walk 2000 to 10; pull 900 darpadalana
  pull 2000 taladhwaja; pull 600 nandighosha; pull 500 darpadalana; walk 1500 to 11; walk 300 to 5
  walk 1500 to 10; pull 1500 nandighosha; walk 1100 to 8; walk 1200 to 11; walk 1200 to 10
  pull 1100 darpadalana; walk 1200 to 11; home; pull 900 taladhwaja; pull 1200 taladhwaja
  pull 1000 darpadalana; pull 600 nandighosha; pull 800 nandighosha; pull 400 darpadalana
  walk 2000 to 11; walk 300 to 5; walk 2000 to 10; pull 300 nandighosha; pull 2000 nandighosha
  walk 1500 to 11; walk 500 to 4; walk 500 to 7; pull 1100 darpadalana; pull 1500 darpadalana
  """

test "his replies and hints are the ones that he has always given" with scenarios {
  set_time_limit(120s)
  (arguments, input, ending) = each(
    (
      "--day 7244 --rival gentle",
      "walk 600 to 3\n",
      "1,500 from Kolkata walk from post 0 to post 1, beside the ropes\nof Nandighosha.\n\n"
        + "Your move. Ready to pull: 600.",
    ),
    (
      "--day 12",
      "pull 800, t\nw 1,100, to 8\n",
      "600 from Dhenkanal take up a rope of Nandighosha. It needs 1,000\nmore.\n\n"
        + "Your move. Ready to pull: 300, 400, 600, 900, 1000.",
    ),
    (
      "--day 54 --rival masterly",
      "w 900 9\nw 600 3\nhint\n",
      "2,000 from Bhubaneswar walk from post 8 to post 7.\n\n"
        + "Your move. Ready to pull: 600, 800, 1000.\n"
        + `Madhab Babu lowers his voice. "In your place, I should pull 1000."`,
    ),
  )
  with_program(() => {
    expect run_command(arguments, input: input).stdout.contains("{ending}\nMadhab Babu bows")
  })
}

test "the first journey leads to the offer, and the offer to the journey home" with scenarios {
  typed = one_per_line("""
    home; pull 1000 darpadalana; pull 900 taladhwaja; pull 800 nandighosha; pull 500 darpadalana
    pull 1100 darpadalana; pull 300 nandighosha; walk 2000 to 6; pull 2000 nandighosha
    pull 1200 nandighosha; hint; pull 800; road; HOME; home; pull 1000 darpadalana; hint; quit
    """)
  with_program(() => {
    told = run_recorded("journey_home", "--day 58 --rival gentle", typed)
    for passage in [
      "\nThe chariots have to arrive first.\n",
      "is promised another chance on the journey home.\n",
      "lose properly.\"\n\n" + "Type 'home' for the journey home, or 'quit'.\n".repeat(3),
      "\n\nTHE JOURNEY HOME: day 58, against a gentle rival\n\n",
      " Both journeys: you 7,800, Madhab Babu 10,200\n",
      "\n\nThe chariots have been turned. You change places, and he moves first.\n\n",
      "\nThis is the journey home.\n",
    ] {
      expect told.contains(passage)
    }
  })
}

test "a kept festival is won, lost or shared on the totals, and then the program exits"
    with scenarios {
  set_time_limit(120s)
  (entries, arguments, typed, verdict, transcript) = each(
    (
      won_festival,
      "--keep puri.txt",
      "walk 1200 to 10\npull 1200 nandighosha\n",
      "you gave 15,700, and he gave 15,300. You\nwin the festival!\n",
      "festival_won",
    ),
    (
      lost_festival,
      "--keep puri.txt --day 18",
      "pull 1200 darpadalana\n",
      "you gave 14,800, and he gave 15,800. Madhab\nBabu wins the festival.\n",
      "festival_lost",
    ),
    (
      shared_festival,
      "--keep puri.txt",
      "",
      "you gave 18,200, and he gave 18,200. You\nshare the festival.\n",
      "festival_shared",
    ),
  )
  with_program(() => {
    write_file("puri.txt", one_per_line(entries))
    told = run_recorded(transcript, arguments, typed)
    expect told.contains(verdict) and not told.contains("bows")
    expect read_file("puri.txt") == one_per_line(entries) + typed
  })
}

test "each kind of refused move is explained, and play goes on" with scenarios {
  typed = one_per_line("""
    walk 2000 to 11; walk 2000 to 9; walk 900 to 1; walk 800 to 7; pull 2000 taladhwaja
    walk 300 to 5; walk 300 to 4; pull 800 taladhwaja; pull 400 nandighosha; walk 400 to 2
    pull 800 taladhwaja
    """)
  with_program(() => {
    _ = run_recorded("refused_moves", "--day 12 --rival gentle", typed)
  })
}

test "where two chariots' ropes lie, the player is asked which, until one is named" with scenarios {
  typed = one_per_line("""
    pull 1000 darpadalana; pull 800 nandighosha; pull 500; pull 500 x; PULL 500 to Nandi
    """)
  with_program(() => {
    told = run_recorded("two_ropes", "--day 1 --rival gentle", typed + "\n")
    expect told.contains("Your 500 from Koraput take up a rope of Nandighosha.")
  })
}

test "when the player has nobody left waiting he carries on, and only the player's move is saved"
    with scenarios {
  entries = one_per_line("""
    day 2466 gentle; pull 1000 nandighosha; pull 900 darpadalana; walk 2000 to 8
    pull 2000 darpadalana; pull 500 darpadalana; pull 400 taladhwaja; walk 800 to 5
    pull 800 nandighosha; walk 700 to 5; pull 700 nandighosha; walk 1500 to 9; walk 1200 to 1
    walk 1200 to 2; walk 1200 to 3; walk 1200 to 4; walk 1200 to 5; pull 1200 taladhwaja
    pull 1100 taladhwaja; pull 1500 taladhwaja; walk 300 to 5; walk 200 to 9; pull 200 nandighosha
    walk 600 to 3; walk 600 to 5; walk 600 to 7; walk 600 to 9; pull 600 nandighosha; walk 300 to 6
    walk 300 to 9
    """)
  with_program(() => {
    write_file("puri.txt", entries)
    told = run_recorded("he_carries_on", "--keep puri.txt", "pull 300 nandighosha\n")
    expect told.contains("\nYou have nobody left waiting, so he carries on.\n")
    expect read_file("puri.txt") == entries + "pull 300 nandighosha\n"
  })
}

test "help gives the rules and the commands" with scenarios {
  with_program(() => { _ = run_recorded("help", "--day 0", "?\n") })
}
