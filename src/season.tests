import ./fixtures { at, berg, drawn, melt_to, opened }
import ./guests { Kind }
import ./refusal { Refusal }

expect opened(drawn(["bh"])) fails Refusal { .. }

test "takings are the offers, a quarter more for a suite and the bar bills, less upkeep" {
  var season = opened(drawn(["brs", " S"]))
  season.hotel.check_in(berg(:couple), at("a1"))
  season.hotel.check_in(berg(:family, 2), at("c1"))
  report = season.run_week()
  expect report.checkouts.map(checkout => checkout.paid) == [10_000 + 2_100, 12_500 + 4_200]
  expect season.kronor == 28_800 - 4 * 2_000
  expect (season.week, season.today, season.guest_nights) == (2, 7, 42)
}

test "a party pays the extra quarter just when every room that it had was a suite" {
  kinds = "{each("b", "s")}{each("b", "s")}{each("b", "s")}"
  moves = each(0..=2)
  rooms = [at("a1"), at("b1"), at("c1")]

  // The hall behind A1 gives way first, and then B1's. The sturdier B1 is offered before C1.
  var site = drawn([kinds, "hhS"])
  melt_to(edit site, at("c1").roof(), 4_000)
  for i in 0..moves {
    melt_to(edit site, at(["a2", "b2"][i]).roof(), 2_020 + 150 * i)
  }

  var season = opened(site, week: 14)
  season.hotel.check_in(berg(:couple), at("c1"))  // A booking that's changed doesn't count.
  season.hotel.check_in(berg(:couple), at("a1"))
  checkout = season.run_week().checkouts[0]
  expect checkout.visit.room == rooms[moves]
  expect checkout.paid == if kinds[..moves + 1].has('b') { 10_000 } else { 12_500 }
}

test "a party that's bused to town pays nothing, and a critic's word goes furthest" {
  var site = drawn(["bN"])
  melt_to(edit site, at("a1").roof(), 2_100)
  var season = opened(site, week: 14)
  (kind, reputation) = each((Kind.couple, 28), (Kind.critic, 23))
  season.hotel.check_in(berg(kind), at("a1"))
  expect season.run_week().checkouts[0].paid == 0
  expect season.phase == :over and season.reputation == reputation
}

test "guests are blamed for what they melt, and an empty hotel's aren't" {
  var season = opened(drawn(["bN"]), week: 12)
  expect season.run_week().guest_liters == 0
  season.hotel.check_in(berg(:stag), at("a1"))
  expect season.run_week().guest_liters > 300
}

test "a forecast changes nothing, and a hotel that's left alone closes by June" {
  var season = opened(drawn(["bN"]), seed: each(0..5))
  expect season.forecast().before == season.hotel.building
  while season.phase == :running { _ = season.run_week() }
  expect 59 <= season.today < 120
}

test "enquiries are numbered from 1, and have different names" (seed: Int, reputation: Reputation) {
  var rng = random.new(seed)
  parties = guests.enquiries(13, reputation, edit rng)
  expect parties.size >= 2 and Set.of(parties.map(one => one.name)).size == parties.size
  for i, one in parties { expect one.number == i + 1 and one.offer > one.kind.rate }
}

test "six parties who had the same week each find their own words" {
  // In week 16 their rooms last until the final morning, and in week 19 they don't.
  (late_week, paid) = each((16, 10_000), (19, 0))
  var season = opened(drawn(["bbb", "hhE", "bbb"]), late_week)
  for i, room in season.hotel.free_rooms() { season.hotel.check_in(berg(:stag, i), room) }
  checkouts = season.run_week().checkouts
  expect checkouts.all(checkout => checkout.visit.has_left_hotel and checkout.paid == paid)
  expect Set.of(checkouts.map(checkout => checkout.review.comment)).size == 6
}
