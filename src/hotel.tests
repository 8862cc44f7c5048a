import ./fixtures { at, berg, drawn, melt_to }
import ./refusal { Refusal }

test "a party is only given a free bedroom with a way out" {
  var hotel = Hotel(drawn(["bbNs", "  b"]))
  expect hotel.free_rooms() == [at("b1"), at("d1"), at("c2")]
  hotel.check_in(berg(:couple), at("b1"))
  _ = hotel.alter((edit building) => building.refit(at("c2"), (edit room) => room.is_open = false))

  (name, reason) = each(
    ("a1", "A1 has no safe way out, so nobody may sleep there."),
    ("b1", "B1 is already let to Berg."),
    ("c1", "C1 has no beds."),
    ("c2", "C2 has closed for good."),
    ("g5", "There's no room at G5."),
  )
  expect hotel.check_in(berg(:couple, 2), at(name)) fails Refusal { reason }
}

test "a party that moves gives up its first room" {
  var hotel = Hotel(drawn(["bNb"]))
  hotel.check_in(berg(:couple), at("a1"))
  hotel.check_in(berg(:couple), at("c1"))
  expect hotel.free_rooms() == [at("a1")] and hotel.room_of(1) == at("c1")
}

test "when a hall gives way, only those who needed it have to leave" {
  var hotel = Hotel(drawn(["bhNb"]))
  hotel.check_in(berg(:couple), at("a1"))
  hotel.check_in(berg(:couple, 2), at("d1"))
  displaced = hotel.alter((edit building) => melt_to(edit building, at("b1").roof(), 1_999))
  expect displaced == [(at("a1"), berg(:couple))]
  expect hotel.stays.keys() == [at("d1")]
}

test "guests stay if there's another way out" {
  var hotel = Hotel(drawn(["NbhN"]))
  hotel.check_in(berg(:couple), at("b1"))
  expect hotel.alter((edit building) => building.quarry(at("a1"))).is_empty()
  expect hotel.stays.get(at("b1"))?.way_out == [at("b1"), at("c1"), at("d1")]
}

test "building across a door's path turns its guests out" {
  var hotel = Hotel(drawn(["bE"]))
  hotel.check_in(berg(:couple), at("a1"))
  expect hotel.alter((edit building) => building.build(at("g1"), :bar)).size == 1
}
