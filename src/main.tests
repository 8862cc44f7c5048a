// These tests run the real main on a simulated machine.
import server/scenarios { CommandResult, becomes_true, run_command, start_command }

pub fn with_game_installed(scene: fn()) { scenarios.run(main, autostart: false, scene) }

// Returns all that the installed game prints for this input.
pub fn play(input: [u8], seed: Int = 7) -> Text {
  result = run_command("--seed {seed}", input: input)
  expect result.exit_code == 0 and result.stderr == ""
  result.stdout
}

test "a season runs until the last room closes, and a seed repeats it" with scenarios {
  with_game_installed(() => {
    input = "sample\nnext\n" + "book all\nnext\n".repeat(20)
    output = play(input)
    expect output.count("The last room closed") == 1 and output.ends_with("--seed 7\n\n")
    expect output.contains("GUEST BOOK") and output.contains("DRIP REPORT")
    expect not output.contains("Promises:") and not output.contains("Rooms promised")
    expect play(input) == output
  })
}

test "closing every room ends the season, and so does quitting" with scenarios {
  with_game_installed(() => {
    expect play("sample\nnext\nclose all\nnext\n").contains("The last room closed on 1 February")
    expect play("quit\nhelp\n").ends_with("You leave the hotel to the sun.\n\n")
  })
}

test "a cold guest doesn't beg for a vent to be shut when it is" with scenarios {
  with_game_installed(() => {
    input = "build hall d2\nbuild bed d3\ndoor d2\nvent all shut\nnext\nbook 1\nnext\n"
    output = run_command("--seed 26", input: input).stdout
    expect output.contains("D3    shut  bright    -8°") and not output.contains("Shut the vent")
  })
}

test "nonsense is refused, and the game goes on" with scenarios {
  with_game_installed(() => {
    output = play(concat([[0xff, 0x1b, '\n'], "next\r\nsample"]))
    expect output.contains("That isn't a command.") and output.contains("You can't open without")
    expect output.contains("The architect's plan is up")
    expect run_command("--seed x").exit_code == 2
  })
}

test "each line is answered before the next is read" with scenarios {
  with_game_installed(() => {
    game = start_command("")
    expect becomes_true(1s, () => game.stdout().contains("To begin"))
    game.type_text("help\n")
    expect becomes_true(1s, () => game.stdout().contains("PLACES are"))
    game.close_input()
    expect game.wait_for_exit(1s) == 0
  })
}

test "the help and a whole season fit in 80 columns" with scenarios {
  with_game_installed(() => {
    output = play("help\nsample\nnext\n" + "book all\npatch all\nforecast\nnext\n".repeat(20))
    expect output.lines().filter(line => line.char_count() > 80) == []
  })
}

test "a room that's closed with its vent open melts no more than with it shut" with scenarios {
  vent = each("open", "shut")
  with_game_installed(() => {
    opening = "build hall d3\nbuild bed c3 e3\ndoor d3\nvent e3 shut\nnext\n"
    output = play("{opening}vent c3 {vent}\nclose c3\nbook all\nnext\nbook all\nnext\n")
    expect output.lines().filter(line => line.contains("liters of ice melted")) == [
      "1,254 liters of ice melted, 1,254 of them thanks to your guests.",
      "1,840 liters of ice melted, 1,809 of them thanks to your guests.",
    ]
  })
}

test "undoing a close brings the vent back as it was" with scenarios {
  with_game_installed(() => {
    opening = "build hall d3\nbuild bed c3 e3\ndoor d3\nnext\n"
    output = play("{opening}vent c3 open\nclose c3\nundo\nbook all\nnext\n")
    expect output.contains("\nC3    open   bright     2°      65 ")
    expect output.contains("\n219 liters of ice melted")
  })
}

test "the agency is announced once, when the hotel opens, and lists its prices" with scenarios {
  with_game_installed(() => {
    (first, some(second)) = play("sample\nnext\nagency\nplan\nnext\nagency\n").cut_text("══ Week 2")
      else panic("there's a second week")
    expect first.contains("""
      Then next.
      A tour agency wants rooms for the spring. Type agency.

      Week 10, from 5 April: 54,000 kr a room.
      Week 11, from 12 April: 90,000 kr a room.
      """)
    expect first.count("A tour agency") == 1 and not second.contains("A tour agency")
    expect second.ends_with("\nWeek 18, from 31 May: 480,000 kr a room.\n\n")
  })
}
