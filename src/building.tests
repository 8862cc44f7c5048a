import ./fixtures { at, drawn }
import ./refusal { Refusal }

test "neighbors share a wall" {
  expect drawn(["b"]).ice.built_kilograms() == 5 * 4_500
  expect drawn(["bb"]).ice.built_kilograms() == 9 * 4_500
  expect drawn(["b b"]).ice.built_kilograms() == 10 * 4_500
}

test "the harvest doesn't cover the plot" {
  expect drawn(["bbbbbbb", "bbbbbbb", "bbbbbbb"]) fails Refusal {
    reason: "There isn't enough ice in the store for E3.",
  }
}

test "quarrying a room leaves its neighbor whole" {
  var building = drawn(["bb"])
  building.pack_snow([at("a1"), at("b1")], 20)
  building.quarry(at("b1"))
  expect building.rooms.keys() == [at("a1")]
  expect building.ice.built == drawn(["b"]).ice.built
  expect building.snow.built_kilograms() == 4 * 20 * 50
}

test "snow never lies between two rooms" {
  var building = drawn(["b"])
  building.pack_snow([at("a1")], 30)
  expect building.snow_cm(at("a1").wall(:east)) == 30
  building.build(at("b1"), :hall)
  building.pack_snow([at("a1")], 40)
  expect building.snow_cm(at("a1").wall(:east)) == 0 and building.snow_cm(at("a1").roof()) == 40
}

test "a short store goes to the thinnest slabs first" {
  var building = drawn(["bbbbbbb", "bbbbbbb", "bbbb"])
  building.patch([at("a1")], 46)
  expect building.ice.store.kilograms == 11_500
  building.patch([at("a1"), at("g1")], 70)
  expect building.ice.store.kilograms == 0
  expect (at("a1").slabs()[..] + at("g1").slabs()[..]).all(slab => building.ice_cm(slab) == 57)
}

test "patching never shaves a wall" {
  var building = drawn(["b"])
  building.patch([at("a1")], 30)
  expect building == drawn(["b"])
}

test "a closed room can't be changed or reopened" {
  var building = drawn(["b"])
  building.refit(at("a1"), (edit room) => room.is_open = false)
  expect building.refit(at("a1"), (edit room) => room.is_open = true) fails Refusal {
    reason: "A1 has closed for good.",
  }
}
