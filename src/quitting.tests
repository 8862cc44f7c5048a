// What `quit` prints, and what it costs.
import server/scenarios
import ./main { play, with_game_installed }
import ./player { overbooked, reply_to, type_lines }

// Returns all that `quit` prints after this input. A line that follows it mustn't be obeyed.
fn quit_after(input: Str, seed: Int = 7) -> Text {
  output = play("{input}quit\nplan\n", seed)
  expect output.ends_with("\nTo play this winter again: --seed {seed}\n\n")
  output.strip_prefix(play(input, seed)) else panic("a seed repeats its season")
}

test "quit has no score before the hotel opens, and nor has the end of input" with scenarios {
  with_game_installed(() => {
    expect play("sample\nquit\nplan\n") == play("sample\n") + "You leave the hotel to the sun.\n\n"
    expect play("sample\nnext\n").ends_with("Type agency.\n\n")
  })
}

test "quit says that it shows the score, and does so once the hotel is open" with scenarios {
  with_game_installed(() => {
    input = "sample\nnext\nquit now\n"
    expect play("help\n").contains("  walk away, pay for promises, and see your score\n")
    expect play(input)
      .ends_with("\nTry: quit   (walk away, pay for promises, and see your score)\n\n")
    closing = quit_after(input)
    expect closing.starts_with("══ You walked away on 1 February {"═".repeat(43)}\n")
    expect closing.contains("""
      Nobody ever slept in it. It was more of a sculpture.
      0 guest nights melted 0 liters of your hotel.
      You leave with 0 kr and 3.0 stars.
      Ice: 184,500 wall + 115,500 store + 0 water = 300,000 kg
      """)
  })
}

test "quit calls off this week's bookings, and no time passes" with scenarios {
  with_game_installed(() => {
    two_weeks = "sample\nnext\n" + "book all\nnext\n".repeat(2)
    closing = quit_after("{two_weeks}book all\n")
    expect closing == quit_after(two_weeks)
    expect closing.starts_with("══ You walked away on 15 February {"═".repeat(42)}\n")
    expect closing.contains("""
      Your last guests slept on the night of 14 February. April never came.
      245 guest nights melted 3,311 liters of your hotel.
      You leave with 179,925 kr and 3.9 stars.
      Ice: 181,189 wall + 115,500 store + 3,311 water = 300,000 kg
      """)
  })
}

test "quit shows this week's work on the building" with scenarios {
  with_game_installed(() => {
    closing = quit_after("sample\nnext\nbook all\nnext\nclose b3\nquarry f3\npatch c2 60\n", 3)
    expect closing.contains("*██^60 *30 ██^45 *30 ██^45 *30 ██*\n")
    expect closing.contains(
      "*██ B3     ██C3 hall ██D3 hall ██E3 hall ██\n3       ·   *██ closed ██"
    )
    expect closing.contains("""
      You leave with 86,425 kr and 3.5 stars.
      Ice: 173,835 wall + 126,000 store + 165 water = 300,000 kg
      """)
  })
}

test "quit keeps its own heading when the last bedroom has just been given up" with scenarios {
  with_game_installed(() => {
    closing =
      quit_after("build hall d2\nbuild bed d3\ndoor d2\nnext\nbook all\nnext\nclose d3\n", 5)
    expect closing.starts_with("══ You walked away on 8 February ═")
    expect closing.contains("\nYou leave with 19,600 kr and 3.1 stars.\n")
  })
}

test "quit in week 12 shows the score of eleven weeks" with scenarios {
  with_game_installed(() => {
    weeks = "book all\npatch all\nsnow all\nnext\n".repeat(11)
    closing = quit_after("sample\nnext\n{weeks}book all\n")
    expect closing.starts_with("══ You walked away on 19 April ═")
    expect closing.contains("""
      Your last guests slept on the night of 18 April. An ice hotel in late April!
      1,421 guest nights melted 65,010 liters of your hotel.
      You leave with 1,972,900 kr and 4.2 stars.
      Ice: 170,061 wall + 12,252 store + 117,687 water = 300,000 kg
      """)
  })
}

test "quit breaks this week's tours, booked or not, and later promises, and pays for releases" {
  var session = overbooked()
  left = session.game.kronor - 2 * 54_000 - 9_000 - 24_000 / 2
  type_lines(edit session, [
    "book all", "promise 11 1", "promise 12 1", "release 12 1", "promise 13 1", "undo",
  ])

  expect reply_to(edit session, "quit").contains(
    "\nPromises: 0 kept, 4 broken, 129,000 kr in damages.\nYou leave with {left.with_commas()} kr "
  )
}
