import ./player { after, bed_and_suite, converse, overbooked, reply_to, type_lines, wait_for_week }
import ./refusal { Refusal }

const wrong_week = "The agency only deals in later weeks, from 10 to 18."
const too_few_rooms = "You have too few rooms for that."
const if_it_ends = "If the season ends this week, promises for later weeks will cost"
const no_bedroom_left = "No bedroom is left, so next will end the season. You can still undo."

test "a room's price rises with the week, and falls as that week comes nearer" {
  expect quotes(1).map(quote => quote.price / 1_000) == [54, 90, 132, 180, 234, 294, 360, 432, 510]
  expect quotes(2).map(quote => quote.price / 1_000) == [48, 81, 120, 165, 216, 273, 336, 405, 480]
}

test "only later weeks are quoted" {
  expect quotes(9)[0] == Quote { week: 10, price: 6_000 }
  expect quotes(10)[0] == Quote { week: 11, price: 9_000 }
  expect quotes(17) == [Quote { week: 18, price: 30_000 }]
  expect quotes(each(18, 19)) fails Refusal { reason: wrong_week }
}

test "a week's promises are limited to the rooms that are fit to let, booked or not" {
  var session = after(["build hall d3", "build bed c3 e3", "door d3", "build bed a1"])
  expect session.respond("promise 9 1") == "Open the hotel first."
  expect reply_to(edit session, "promise 9 0").starts_with("Try: promise WEEK ROOMS ")
  type_lines(edit session, ["next", "book 1 c3"])
  converse(edit session, [
    ("promise 9 1", wrong_week),
    ("promise 19 9", wrong_week),
    ("promise -9223372036854775808 1", wrong_week),
    ("promise 13 3", too_few_rooms),
    ("promise 13 2", "Promised 2 for week 13, at 180,000 kr a room."),
    ("promise 13 1", too_few_rooms),
    ("promise 13 9223372036854775807", too_few_rooms),
    ("promise 10 1", "Promised 1 for week 10, at 54,000 kr a room."),
    ("close e3", "Closed E3 for good."),
    ("promise 10 1", too_few_rooms),
    ("promise 13 1", too_few_rooms),
  ])
  expect reply_to(edit session, "plan")
    .contains("-7°C.\nRooms promised: 1 for week 10, 2 for week 13.\n\n#")
}

test "undo takes a promise back" {
  var session = bed_and_suite()
  _ = session.respond("promise 13 2")
  expect reply_to(edit session, "undo").contains("-7°C.\n\n#")
  expect session == bed_and_suite()
}

test "tours join the enquiries at their own prices, and book all takes them first" {
  var session = bed_and_suite()
  for number in [8, 9] {
    wait_for_week(edit session, number, ["patch all 60"])
    _ = session.respond("promise 10 1")
  }

  _ = session.respond("promise 11 1")
  wait_for_week(edit session, 10, ["patch all 60"])
  plan = reply_to(edit session, "plan")
  expect plan.contains("\nRooms promised: 1 for week 11.\n")
  expect plan.lines().last_items(3) == [
    " 8  Okafor   family         4  1450 W  42,300 kr  not to freeze  -",
    " 9  Tour 9   family         4  1450 W  12,000 kr  not to freeze  -",
    "10  Tour 10  family         4  1450 W   6,000 kr  not to freeze  -",
  ]
  converse(edit session, [
    ("promise 10 1", wrong_week),
    ("release 10 1", wrong_week),
    ("book all", "Tour 9 (family) is booked into C3.\nTour 10 (family) is booked into E3."),
    ("book 10 c3", "C3 is already let to Tour 9."),
    ("cancel 10", "E3 is free again."),
    ("close d3", "Closed D3 for good.\nTour 9 can't stay in C3 now, so that booking is off."),
    ("book 10 e3", "E3 has no safe way out, so nobody may sleep there."),
  ])
}

test "a tour pays and reviews like any family, and keeps its promise" {
  var session = bed_and_suite()
  for number in [8, 9] {
    wait_for_week(edit session, number, ["patch all 60"])
    _ = session.respond("promise 10 1")
  }

  wait_for_week(edit session, 10, ["patch all 60"])
  type_lines(edit session, ["patch all 60", "book all"])
  news = reply_to(edit session, "next")
  expect news.contains("\n★★☆☆☆ Tour 10, E3: \"Every room has running water.\"\n")
  expect news.contains(
    "\nTakings 19,500 kr, upkeep 6,000 kr.\nPromises: 2 kept, 0 broken, 0 kr in damages.\n\n"
  )
  expect not reply_to(edit session, "next").contains("Promises:")
}

test "a tour that's never booked costs its price, and writes no review" {
  var session = overbooked()
  purse = session.game.kronor
  expect session.respond("book all") == "Tour 7 (family) is booked into E3."
  news = reply_to(edit session, "next")
  expect news.contains(
    "\nTakings 67,500 kr, upkeep 4,000 kr.\nPromises: 1 kept, 1 broken, 54,000 kr in damages.\n"
  )
  expect not news.contains("Tour 8") and session.game.kronor == purse + 67_500 - 4_000 - 54_000
}

test "a tour that checks out early has had its seven nights" {
  var session = after(["build hall d3", "build bed c3 e3", "door d3", "next", "promise 11 1"], 6)
  wait_for_week(edit session, 11, ["patch all 45"])
  type_lines(edit session, ["patch d3 e3 60", "book 9 c3"])
  news = reply_to(edit session, "next")
  expect news.contains("! 19 April: Tour 9 has to leave C3, and checks out early.\n")
  expect news.contains(
    "\nTakings 90,000 kr, upkeep 6,000 kr.\nPromises: 1 kept, 0 broken, 0 kr in damages.\n"
  )
}

test "bused tours are broken promises, and so are those that the thaw leaves no room for" {
  var session =
    after(["sample", "next", "promise 12 1", "promise 13 2", "promise 14 1", "promise 18 1"])
  var news = ""
  while not session.is_over() {
    type_lines(edit session, ["patch all", "snow all", "book all"])
    news = reply_to(edit session, "next")
  }

  expect news.contains("! 29 April: Tour 10 has to leave B3, and is bused to town with a refund.\n")
  expect news.contains(
    "\nTakings 0 kr, upkeep 22,000 kr.\nPromises: 0 kept, 2 broken, 360,000 kr in damages.\n"
  )
  expect news.contains(
    "\nPromises: 1 kept, 4 broken, 1,104,000 kr in damages.\nYou leave with 1,443,950 kr "
  )
}

test "giving up the last bedroom breaks this week's promises and the later ones" {
  var session = overbooked()
  purse = session.game.kronor
  way = each("close all", "quarry all", "build hall e3")
  type_lines(edit session, ["promise 11 1", "book all", way])
  news = reply_to(edit session, "next")
  expect news.starts_with("══ The last room closed")
  expect news.contains("\nPromises: 0 kept, 3 broken, 117,000 kr in damages.\nYou leave with ")
  expect session.game.kronor == purse - 2 * 54_000 - 9_000
}

test "a room can be promised for week 18, and then the agency has no week left" {
  var session = after(["build hall d2", "build bed d3", "door d2", "next"], 4)
  for number in 1..=17 {
    if number == 17 {
      converse(edit session, [
        ("agency", "Week 18, from 31 May: 30,000 kr a room."),
        ("promise 18 1", "Promised 1 for week 18, at 30,000 kr a room."),
      ])
    }

    type_lines(edit session, ["patch all 70", "snow all 20", "next"])
  }

  converse(edit session, [
    ("agency", wrong_week),
    ("book all", "Tour 7 (family) is booked into D3."),
  ])
  news = reply_to(edit session, "next")
  expect news.count("\nPromises: 0 kept, 1 broken, 30,000 kr in damages.\n") == 2
  expect news.contains("\nYou leave with -102,000 kr ")
}

test "release breaks the latest promises first, and half their price is paid when the week ends" {
  var session = bed_and_suite()
  type_lines(edit session, ["promise 13 1", "next"])
  converse(edit session, [
    ("promise 13 1", "Promised 1 for week 13, at 165,000 kr a room."),
    ("release 19 1", wrong_week),
    ("release 11 1", "You haven't promised that many."),
    ("release 13 3", "You haven't promised that many."),
    ("release 13 2", "Released 2 for week 13, for 172,500 kr in damages."),
  ])
  expect reply_to(edit session, "undo").contains("\nRooms promised: 2 for week 13.\n")
  expect session.respond("release 13 1") == "Released 1 for week 13, for 82,500 kr in damages."
  expect reply_to(edit session, "plan").contains("\nRooms promised: 1 for week 13.\n")
  expect session.game.kronor == -6_000
  expect reply_to(edit session, "next")
    .contains("\nPromises: 0 kept, 1 broken, 82,500 kr in damages.\n")
  expect not reply_to(edit session, "next").contains("Promises:")
  expect session.game.kronor == -82_500 - 3 * 6_000
}

test "a release in the season's last week is paid for once, at half price" {
  var session = bed_and_suite()
  type_lines(edit session, ["promise 10 2", "promise 18 1", "release 10 1", "quarry all"])

  expect reply_to(edit session, "next")
    .contains("\nPromises: 0 kept, 3 broken, 591,000 kr in damages.\nYou leave with -591,000 kr ")
}

test "a forecast counts the week's tours and releases, and settles none of them" {
  var session = overbooked()
  expect reply_to(edit session, "forecast")
    .ends_with("the week.\nPromises: 0 kept, 2 broken, 108,000 kr in damages.")
  expect session == overbooked()
  type_lines(edit session, ["book all", "promise 11 1"])
  expect reply_to(edit session, "forecast")
    .ends_with("\nPromises: 1 kept, 1 broken, 54,000 kr in damages.\n{if_it_ends} 9,000 kr.")
  _ = session.respond("release 11 1")
  expect reply_to(edit session, "forecast")
    .ends_with("\nPromises: 1 kept, 2 broken, 58,500 kr in damages.")
}

test "a forecast warns of promises for later weeks, even if every room lasts" {
  var session = bed_and_suite()
  expect reply_to(edit session, "forecast").ends_with("Every room lasts the week.")
  _ = session.respond("promise 13 1")
  expect reply_to(edit session, "forecast")
    .ends_with("Every room lasts the week.\n{if_it_ends} 180,000 kr.")
}

test "a forecast says what the season's end would cost, in time to release" {
  var session = after(["build hall d3", "build bed c3", "door d3", "next", "promise 18 1"])
  wait_for_week(edit session, 10)
  expect reply_to(edit session, "forecast").ends_with("\n{if_it_ends} 510,000 kr.")
  _ = session.respond("promise 12 1")
  expect reply_to(edit session, "forecast").ends_with("\n{if_it_ends} 534,000 kr.")
  _ = session.respond("release 18 1")
  expect reply_to(edit session, "forecast")
    .ends_with(" 255,000 kr in damages.\n{if_it_ends} 24,000 kr.")
  expect reply_to(edit session, "next").contains(" 279,000 kr in damages.\nYou leave with ")
}

test "an order that leaves no bedroom warns of what promises will cost, and a refusal doesn't" {
  var session = after(["sample", "next", "promise 13 6"])
  expect reply_to(edit session, "close all")
    .ends_with("\n{no_bedroom_left}\n{if_it_ends} 1,080,000 kr.")
  expect session.respond("forecast") == "There's no bedroom."
  expect reply_to(edit session, "release 13 2")
    .ends_with("\n{no_bedroom_left}\n{if_it_ends} 720,000 kr.")
  expect reply_to(edit session, "release 13 4").ends_with("\n{no_bedroom_left}")
}
