// What the player reads when a party loses its room or its way out. week.tests goes hour by hour.
import server/scenarios
import ./fixtures { at }
import ./main { play, with_game_installed }
import ./player { after, reply_to, two_wings, type_lines, wait_for_week }

// Opens a hotel with its door in the hall D3 and C3's vent shut, and books it for some weeks.
// Returns all that's printed from the last week's news on.
fn latest_news(seed: Int, rooms: Str, booking: Str, weeks: Int) -> Text {
  opening = "build hall d3\n{rooms}\ndoor d3\nvent c3 shut\nnext\n"
  output = play(opening + "{booking}\nnext\n".repeat(weeks), seed)
  output.split_text("The week turned out").get(weeks) else panic("the season ended too soon")
}

test "a party that's forced to move to a suite pays only what it offered" with scenarios {
  with_game_installed(() => {
    news = latest_news(28, "build bed c3\nbuild suite e3", "book 1 c3", 6)
    expect news.contains("! 10 March: Novak has to move from C3 to E3.\n")
    expect news.contains(" Novak, E3: ")
    expect news.contains("Takings 4,800 kr,")
  })
}

test "a party that's moved from a suite only pays the extra quarter for another" with scenarios {
  (rooms, takings) =
    each(("build suite c3 e3", "36,000"), ("build suite c3\nbuild bed e3", "28,800"))
  with_game_installed(() => {
    news = latest_news(28, rooms, "book 1 c3", 5)
    expect news.contains("! 4 March: Ito has to move from C3 to E3.\n")
    expect news.contains("Takings {takings} kr,")
  })
}

test "a party that loses its room after its seventh night pays, and reviews it" with scenarios {
  with_game_installed(() => {
    news = latest_news(25, "build bed c3", "book all", 5)
    expect news.contains("Takings 26,000 kr,")
    expect news.contains("! 8 March: Park has to leave C3, and checks out early.\n")
    expect news.contains("★★★★☆ Park, C3: \"So thin that it glows. Go now, while it's there.\"")
  })
}

test "a party that has had its seventh night isn't moved to a free room" with scenarios {
  with_game_installed(() => {
    news = latest_news(25, "build suite c3 e3", "book 1 c3", 5)
    expect news.contains("! 8 March: Walsh has to leave C3, and checks out early.\n")
    expect news.contains("★★★★★ Walsh, C3: ") and news.contains("Takings 18,750 kr,")
  })
}

test "a party that loses its room during its seventh night is refunded" with scenarios {
  with_game_installed(() => {
    news = latest_news(2, "build bed c3", "book all", 6)
    expect news.contains("! 15 March: Rossi has to leave C3, and is bused to town with a refund.\n")
    expect news.contains("★☆☆☆☆ Rossi, C3: ") and news.contains("Takings 0 kr,")
  })
}

test "the last room goes to a tour, or else to the best offer, or else to the lowest number" {
  (bookings, moved, bused, purse) = each(
    ("book 1 c2\nbook 9 a2", "Tour 9 has to move from A2", "Novak has to leave C2", -46_000),
    ("book 9 a2\nbook 1 c2", "Tour 9 has to move from A2", "Novak has to leave C2", -46_000),
    (
      "book 9 c2\nbook 6 a2\nbook 9 c2",
      "Tour 9 has to move from C2",
      "Silva has to leave A2",
      -46_000,
    ),
    ("book 2 a2\nbook 5 c2", "Haddad has to move from C2", "Ulrich has to leave A2", -127_600),
    ("book 8 a2\nbook 4 c2", "Park has to move from C2", "Okafor has to leave A2", -111_700),
  )
  var session = two_wings(10)
  type_lines(edit session, bookings.lines())
  expect reply_to(edit session, "next").contains(
    "! 9 April: {moved} to G2.\n! 9 April: {bused}, and is bused to town with a refund.\n"
  )
  expect session.game.kronor == purse
}

test "a party that only loses its way out doesn't say that its room has melted" {
  var session = after(["build hall d3", "build bed c3 e3", "door d3", "patch c3 e3 70", "next"], 12)
  wait_for_week(edit session, 9)
  _ = session.respond("book all")
  expect reply_to(edit session, "next")
    .contains("Gupta, C3: \"Our holiday is now a pond. So is my suitcase.\"")
  expect session.game.hotel.building.is_open(at("c3"))
}
